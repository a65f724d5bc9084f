// The game's state. Nothing here waits or reads a clock. What other birds should hear is left in
// `news`, for the hub to deliver.

pub type Name = Text where is_name(it)

pub const max_name_size = 16

// Everyone sees a name, so it mustn't be able to pass for anything else.
fn is_name(text: Str) -> Bool {
  1 <= text.size <= max_name_size and text.bytes.all(byte => byte is 'a'..='z')
}

pub data News { to: Name, line: Text }

pub data Bird {}

pub type Colony { pub readonly birds: Map<Name, Bird> = Map(), news: List<News> = [] }

pub fn Colony.new() -> Colony { Colony {} }

// ## News

pub fn Colony.take_news(edit self) -> List<News> { replace(edit @news, []) }

pub fn Colony.tell_others(edit self, name: Name, line: Str) {
  for other in @birds.keys() {
    if other != name { @news.push(News { to: other, line }) }
  }
}

// ## Birds

// Returns false if a bird of that name is already here.
pub fn Colony.join(edit self, name: Name) -> Bool {
  if @birds.has(name) { return false }
  @birds[name] = Bird {}
  @tell_others(name, "{name} lands in the tree.")
  true
}

pub fn Colony.leave(edit self, name: Name) {
  @birds.swap_remove(name)
  @tell_others(name, "{name} flies off.")
}
