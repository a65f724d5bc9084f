// What birds should hear of a change. It waits here for the hub to deliver it.
part of colony

pub data News { to: Name, line: Text }

pub fn Colony.take_news(edit self) -> List<News> { replace(edit @news, []) }

// Does nothing if that bird is away.
fn Colony.tell(edit self, name: Str, line: Str) {
  if Name.of(name) is some(to) and @birds.has(to) { @news.push(News { to, line }) }
}

// Tells each weaver which of its strands are among these.
fn Colony.tell_weavers(edit self, strands: [Strand], except: Name?, what_happened: Str) {
  for weaver, theirs in strands.group_by(strand => strand.weaver) {
    if not (except is some(name) and name == weaver) {
      @tell(weaver, "{what_happened} your {numbers(theirs)}.")
    }
  }
}

fn Colony.tell_everyone(edit self, line: Str) {
  for name in @birds.keys() { @news.push(News { to: name, line }) }
}
