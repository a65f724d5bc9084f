// The game's state. Nothing here waits or reads a clock. What other birds should hear is left in
// `news`, for the hub to deliver.
import ./blade { Blade, Grass, Snag, Surroundings }
import ./picture { View }
import ./strand { Side, Strand, StrandId, numbers }
import ./tree { Direction, Square, Twig }
import ./weave { Weave, grip_to_stay }
import ./wind { Wind }

pub type Name = Text where is_name(it)

pub const max_name_size = 16

// Everyone sees a name, so it mustn't be able to pass for anything else.
fn is_name(text: Str) -> Bool {
  1 <= text.size <= max_name_size and text.bytes.all(byte => byte is 'a'..='z')
}

pub data News { to: Name, line: Text }

const first_perch = Square { row: 4, column: 8 }

pub data Bird {
  perch: Square = first_perch,
  view: View = View.around(first_perch),
  blade: Blade? = none,
  shown: Fall? = none,  // the latest pull that this bird was shown
}

// What pulling a strand would bring down with it.
pub data Fall { pulled: StrandId, others: List<Strand> }

pub data Forecast { wind: Wind, due: MonotonicTime }

pub type Refusal = no_blade | beak_is_full | no_such_strand | guarded_by(Text)

pub type Colony {
  pub now: MonotonicTime,  // the hub sets this before each change
  pub readonly birds: Map<Name, Bird> = Map(),
  pub readonly weave: Weave = Weave(),
  pub readonly forecast: Forecast? = none,
  last_id: StrandId = 0,
  news: List<News> = [],
}

pub fn Colony.new(now: MonotonicTime) -> Colony { Colony { now } }

// ## News

pub fn Colony.take_news(edit self) -> List<News> { replace(edit @news, []) }

// Does nothing if that bird is away.
fn Colony.tell(edit self, name: Str, line: Str) {
  if Name.of(name) is some(to) and @birds.has(to) { @news.push(News { to, line }) }
}

// Tells each weaver which of its strands are among these.
fn Colony.tell_weavers(edit self, strands: [Strand], except: Name?, what_happened: Str) {
  for weaver, theirs in strands.group_by(strand => strand.weaver) {
    if not (except is some(name) and name == weaver) {
      @tell(weaver, "{what_happened} your {numbers(theirs)}.")
    }
  }
}

fn Colony.tell_everyone(edit self, line: Str) {
  for name in @birds.keys() { @news.push(News { to: name, line }) }
}

pub fn Colony.tell_others(edit self, name: Name, line: Str) {
  for other in @birds.keys() {
    if other != name { @news.push(News { to: other, line }) }
  }
}

// ## Birds

// Returns false if a bird of that name is already here.
pub fn Colony.join(edit self, name: Name) -> Bool {
  if @birds.has(name) { return false }
  @birds[name] = Bird {}
  @tell_others(name, "{name} lands in the tree.")
  true
}

// The blade in its beak goes with it, and its strands stay.
pub fn Colony.leave(edit self, name: Name) {
  @birds.swap_remove(name)
  @tell_others(name, "{name} flies off.")
}

fn Colony.is_here(self, name: Str) -> Bool { Name.of(name) is some(bird) and @birds.has(bird) }

pub fn Colony.bird(self, name: Name) -> read Bird {
  @birds.get(name) else panic("only a bird that has joined can act")
}

fn Colony.bird_to_edit(edit self, name: Name) -> edit Bird {
  edit bird = @birds.get(name) else panic("only a bird that has joined can act")
  bird
}

pub fn Colony.fly(edit self, name: Name, to: Square) {
  edit bird = @bird_to_edit(name)
  bird.perch = to
  bird.view = View.around(to)
}

// ## Weaving

pub fn Colony.fetch(edit self, name: Name, grass: Grass) {
  blade = Blade(grass, @now)
  edit bird = @bird_to_edit(name)
  if bird.blade?.tip() is not none { fail Refusal.beak_is_full }
  bird.blade = blade
}

pub fn Colony.drop(edit self, name: Name) {
  if @bird_to_edit(name).blade.take() is none { fail Refusal.no_blade }
}

fn Colony.blade_of(self, name: Name) -> Blade { @bird(name).blade else fail Refusal.no_blade }

// The bird follows the tip of its blade. Its view stays still for as long as it can.
fn Colony.keep_blade(edit self, name: Name, blade: Blade) {
  edit bird = @bird_to_edit(name)
  bird.blade = blade
  bird.perch = blade.tip() else return
  if bird.perch.neighbors().any(next => not bird.view.has(next)) {
    bird.view = View.around(bird.perch)
  }
}

fn Colony.surroundings(self, name: Name) -> Surroundings {
  var held = Set<Square>()
  for other, bird in @birds {
    if other != name and bird.blade is some(blade) {
      for stitch in blade.stitches { held.add(stitch.square) }
    }
  }

  Surroundings { weave: @weave, held, now: @now }
}

pub fn Colony.start(edit self, name: Name, square: Square) {
  var blade = @blade_of(name)
  blade.start(square, @surroundings(name))
  @keep_blade(name, blade)
}

// With no direction, the blade goes straight on.
pub fn Colony.thread(edit self, name: Name, direction: Direction?, side: Side?) {
  var blade = @blade_of(name)
  blade.thread(direction else blade.straight_on(), side, @surroundings(name)) catch snag {
    if snag is :snaps(_) {
      blade.snap()
      @keep_blade(name, blade)
    }

    fail snag
  }

  @keep_blade(name, blade)
}

pub fn Colony.back(edit self, name: Name) {
  var blade = @blade_of(name)
  blade.back()
  @keep_blade(name, blade)
}

// What became of a blade that was let go.
pub data Release { strand: Strand, grip: Int, stays: Bool }

pub fn Colony.wrap(edit self, name: Name, direction: Direction?) -> Release {
  var blade = @blade_of(name)
  twig = blade.reach_twig(direction, @surroundings(name))
  @release(name, blade, twig)
}

pub fn Colony.let_go(edit self, name: Name) -> Release {
  blade = @blade_of(name)
  blade.check_is_threaded()
  @release(name, blade, none)
}

fn Colony.release(edit self, name: Name, blade: Blade, tip: Twig?) -> Release {
  @bird_to_edit(name).blade = none
  strand = blade.into_strand(@last_id + 1, name, tip)
  grip = @weave.grip(strand)
  if grip < grip_to_stay { return Release { strand, grip, stays: false } }

  crossed = @weave.strands.filter(other => other.meets(strand))
  if not @weave.add(strand) {
    panic("nothing can be woven into the squares of a held blade")
  }

  @last_id = strand.id
  @tell_weavers(crossed, except: name, "{name} weaves strand {strand.id} through")
  Release { strand, grip, stays: true }
}

// ## Pulling

// Works out what pulling a strand would do, and remembers that the bird was shown it.
pub fn Colony.tug(edit self, name: Name, id: StrandId) -> Fall {
  claim identical(@weave, old @weave)

  if not @weave.has(id) { fail Refusal.no_such_strand }
  fall = @fall_to(@weave.without(id), id)
  @bird_to_edit(name).shown = fall
  fall
}

fn Colony.fall_to(self, after: Weave, pulled: StrandId) -> Fall {
  Fall { pulled, others: @weave.lost_in(after).filter(strand => strand.id != pulled) }
}

pub type Pull = pulled(Fall) | warned(Fall)

// If anything else would fall, this is only a tug, unless the bird was last shown just that. A
// neighbor may have anchored to the strand since then.
pub fn Colony.pull(edit self, name: Name, id: StrandId) -> Pull {
  // **No surprises.** Any other strand that falls is one that the bird was shown, for this pull.
  claim every strand in old @weave.strands {
    @weave.has(strand.id) or strand.id == id or (old self).was_shown(name, id, strand)
  }

  // **My grass is mine,** while I'm here.
  claim every strand in old @weave.strands {
    if strand.id == id and strand.weaver != name and (old self).is_here(strand.weaver) {
      fails and identical(@weave, old @weave)
    }
  }

  claim if succeeds and result is :pulled(_) {
    not @weave.has(id)
  } else {
    identical(@weave, old @weave)
  }

  if @weave.strands.first_where(strand => strand.id == id and @is_guarded(strand, name))
      is some(strand) {
    fail Refusal.guarded_by(strand.weaver)
  }

  if not @weave.has(id) { fail Refusal.no_such_strand }
  after = @weave.without(id)
  fall = @fall_to(after, id)
  if not fall.others.is_empty() and @bird(name).shown != fall { return :warned(@tug(name, id)) }

  @tell_weavers(fall.others, except: name, "{name} pulls out strand {id}, which brings down")
  @weave = after
  :pulled(fall)
}

fn Colony.is_guarded(self, strand: Strand, from: Name) -> Bool {
  strand.weaver != from and @is_here(strand.weaver)
}

spec fn Colony.was_shown(self, name: Name, pulled: StrandId, strand: Strand) -> Bool {
  @birds.get(name) is some(bird)
    and bird.shown is some(fall)
    and fall.pulled == pulled
    and fall.others.has(strand)
}

// ## Wind

pub fn Colony.expect_wind(edit self, wind: Wind, after: Duration) {
  @forecast = Forecast { wind, due: @now + after }
}

// The strands that a wind would take at that time, if nobody weaves or pulls until then.
pub fn Colony.at_risk(self, wind: Wind, due: MonotonicTime) -> List<Strand> {
  @weave.lost_in(wind.blow(@weave, due))
}

pub fn Colony.warn_of(edit self, wind: Wind, after: Duration) {
  @tell_everyone("The leaves stir. A {wind.name} is {after.seconds()} seconds away.")
  @tell_weavers(@at_risk(wind, @now + after), except: none, "Type `wind` to see why it would take")
}

pub fn Colony.blow(edit self, wind: Wind) {
  after = wind.blow(@weave, @now)
  lost = @weave.lost_in(after)
  toll: Text = if lost.is_empty() {
    "Everything holds"
  } else {
    "It carries off {lost.size.with_noun("strand", "strands")}"
  }

  @tell_everyone("A {wind.name} sweeps through the thorns. {toll}.")
  @tell_weavers(lost, except: none, "The {wind.name} took")
  @weave = after
}
