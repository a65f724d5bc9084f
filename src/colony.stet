// The game's state. Nothing here waits or reads a clock. What other birds should hear is left in
// `news`, for the hub to deliver.
import bytes { Bytes }
import ./blade { Blade, Grass, Snag, Surroundings }
import ./picture { View }
import ./rings { Ring, is_closed, is_walled_in, share_of }
import ./strand {
  Side, Stitch, Strand, StrandId, all_lie_on, has_distinct_ids, is_unbroken, numbers,
}
import ./tree { Direction, Square, Twig }
import ./visitors { Complaint, Visitor }
import ./weave { Weave, can_hang, grip_on, grip_to_stay, is_listed_once }
import ./wind { Wind, warning_time }

pub type Name = Text where is_name(it)

pub const max_name_size = 16

// Everyone sees a name, so it mustn't be able to pass for anything else.
fn is_name(text: Str) -> Bool {
  1 <= text.size <= max_name_size and text.bytes.all(byte => byte is 'a'..='z')
}

pub data News { to: Name, line: Text }

const first_perch = Square { row: 4, column: 8 }

pub data Bird {
  perch: Square = first_perch,
  view: View = View.around(first_perch),
  blade: Blade? = none,
  facing: Direction? = none,  // the way to the crossing that it was just asked about
  // the latest pull that it was shown, Frozen so changes don't copy it
  shown: Frozen<Fall>? = none,
}

// The stitches of the blade in its beak, if any.
spec fn Bird.stitches(self) -> [Stitch] {
  if @blade is some(blade) { blade.stitches } else { [] }
}

spec fn Bird.holds(self, square: Square) -> Bool {
  any stitch in @stitches() { stitch.square == square }
}

// A visitor who has moved in. `builders` wove the strands that lined its room at the time.
pub data Lodger { visitor: Visitor, room: List<Square>, builders: List<Text> }

pub Lodger is Bytes

pub Lodger is Shown {
  fn text(self) -> Text { "the {@visitor.title} at {rings.middle(@room)}" }
}

// What pulling a strand would bring down with it, and whose ring it would open.
pub data Fall { pulled: StrandId, others: List<Strand>, homeless: List<Lodger> }

pub fn Fall.is_harmless(self) -> Bool { @others.is_empty() and @homeless.is_empty() }

// The strand may have been renewed since it was shown.
spec fn Fall.shows(self, strand: Strand) -> Bool {
  any other in @others { other.lies_like(strand) }
}

spec fn Fall.looks_like(self, other: Fall) -> Bool {
  @pulled == other.pulled
    and @homeless == other.homeless
    and @others.size == other.others.size
    and all_lie_on(@others, other.others)
}

// A preview doesn't show how old a strand is, so renewing one doesn't spoil it.
fn Fall.is_same_as(self, other: Fall) -> Bool {
  claim result == @looks_like(other)

  if @pulled != other.pulled or @homeless != other.homeless { return false }
  if @others.size != other.others.size { return false }
  for at, strand in @others {
    if not strand.is_same_as(other.others[at]) { return false }
  }

  true
}

pub data Forecast { wind: Wind, due: MonotonicTime }

pub fn Forecast.announcement(self, now: MonotonicTime) -> Text {
  "A {@wind.name} is {(@due - now).ms().ceil_div(1000).with_noun("second", "seconds")} away."
}

pub type Refusal =
  | no_blade
  | beak_is_full
  | no_such_strand
  | guarded_by(Text)
  | too_short_for(StrandId)
  | too_dry_for(StrandId)
  | dries_sooner_than(weaver: Text, id: StrandId)

pub type Colony {
  pub readonly now: MonotonicTime,    // the tree's own time, by which grass ages and winds are due
  pub readonly clock: MonotonicTime,  // what the real clock last read
  pub readonly birds: Map<Name, Bird> = Map(),
  pub readonly weave: Weave = Weave(),
  pub readonly lodgers: List<Lodger> = [],
  pub readonly forecast: Forecast? = none,
  warned_at: MonotonicTime? = none,  // by the clock, once its warning could be sent
  pub readonly last_id: StrandId = 0,
  news: List<News> = [],
}
  // **Every lodger lives in a closed ring,** and has it to itself.
  claim every lodger in @lodgers { is_walled_in(lodger.room, @weave.strands) }
  claim every square: Square { @lodgers.count(lodger => lodger.room.has(square)) <= 1 }

  // Only a visit brings a lodger, who stays for as long as its room is closed.
  claim every pub method except [sing, drop_in] {
    every lodger in @lodgers { (old @lodgers).has(lodger) }
  }

  claim every pub method {
    every lodger in old @lodgers {
      @lodgers.has(lodger) or not is_walled_in(lodger.room, @weave.strands)
    }
  }

  // **While I'm here, nobody with a smaller share than mine turns out my lodger by weaving.**
  claim every pub method except [pull, blow] {
    every lodger in old @lodgers {
      @lodgers.has(lodger)
        or (@weave.strands.get(old @weave.strands.size) is some(added)
          and (old self).may_weave_in(lodger, added.weaver))
    }
  }

  // **Every strand is in one piece,** from the twig at its tail to the twig at its tip.
  claim every strand in @weave.strands { strand.is_whole() }

  // **Nobody weaves through the blade in my beak.**
  claim every name, bird in @birds {
    every other_name, other in @birds {
      name == other_name or every mine in bird.stitches() { not other.holds(mine.square) }
    }
  }

  // A number names one strand.
  claim every strand in @weave.strands { strand.id <= @last_id }
  claim has_distinct_ids(@weave.strands)

  // **Only a pull or a wind takes a strand.** Their own claims say which. Only a renewal changes
  // one, and then just its age.
  claim every pub method except [pull, blow] { all_lie_on(old @weave.strands, @weave.strands) }
  claim every pub method except [pull, blow, renew] {
    (old @weave.strands).is_prefix_of(@weave.strands)
  }

  // **A crossing stays as its weaver chose it, and dry grass takes no bend or wrap.**
  claim every pub method {
    every name, bird in @birds {
      if bird.blade is some(blade) and (blade.tail is not none or blade.stitches.size > 0) {
        (old self).beak(name) is some(was) and blade.carries_on(was, @now)
      }
    }
  }

  // `renew` claims the same for itself.
  claim every pub method except [renew] {
    every strand in @weave.strands {
      (old @weave.strands).has(strand) or any name, bird in old @birds {
        name == strand.weaver and bird.blade is some(blade) and blade.becomes(strand, @now)
      }
    }
  }

  // **Only a fresh blade is greener,** even if the old one is drawn back off the tree.
  claim every pub method except [fetch] {
    every name, bird in @birds {
      if bird.blade is some(blade) {
        (old self).beak(name) is some(was) and blade.dries_at == was.dries_at
      }
    }
  }

  // **A bird is here from when it joins until it leaves,** so its strands stay guarded.
  claim every pub method except [join, leave] {
    every name: Name { @birds.has(name) == (old @birds).has(name) }
  }

  // **Grass never ages faster than the clock,** so a green blade gets all of its 20 minutes.
  claim every pub method { 0s <= @now - old @now <= @clock - old @clock }
  claim every pub method except [set_time] { @now == old @now and @clock == old @clock }

  // **The wind that was forecast is the next to blow,** and no grass dries while it's overdue.
  claim every pub method except [expect_wind, blow] { @forecast == old @forecast }
  claim if @forecast is some(next) { @now <= next.due }

  // **A wind is never due less than 30 seconds after its warning,** however late that is.
  claim every pub method except [expect_wind, start_countdown] { @warned_at == old @warned_at }
  claim if @warned_at is some(warning) { warning <= @clock }
  claim if @forecast is some(next) { next.due - @now >= 30s - (@clock - (@warned_at else @clock)) }

  // **Only a tug or a pull counts as a preview.**
  claim every pub method except [tug, pull] {
    every name, bird in @birds {
      bird.shown is none or ((old @birds).get(name) is some(was) and was.shown == bird.shown)
    }
  }

pub fn Colony.new(now: MonotonicTime) -> Colony { Colony { now, clock: now } }

// The colony with just these things in it, and every bird away. Returns none if it would break one
// of the claims on Colony or Weave.
pub fn Colony.rebuild(
  now: MonotonicTime,
  strands: [Strand],
  lodgers: [Lodger],
  last_id: StrandId,
  forecast: Forecast?,
) -> Colony? {
  claim if result is some(colony) {
    colony.now == now
      and colony.clock == now
      and colony.birds.is_empty()
      and colony.weave.strands == strands
      and colony.lodgers == lodgers
      and colony.last_id == last_id
      and colony.forecast == forecast
  }

  var weave = Weave()
  for strand in strands {
    if strand.id > last_id or weave.has(strand.id) { return none }
    if not strand.lies_whole() or not weave.add(strand) { return none }
  }

  for at, lodger in lodgers {
    is_taken = lodgers[..at].any(other => other.room.any(square => lodger.room.has(square)))
    if is_taken or not is_closed(lodger.room, weave) { return none }
  }

  if forecast is some(next) and next.due - now < warning_time { return none }
  Colony { now, clock: now, weave, lodgers, forecast, last_id }
}

// Whether they agree on all that outlasts a restart, apart from the time.
pub fn Colony.has_same_tree(self, other: Colony) -> Bool {
  @last_id == other.last_id
    and @forecast == other.forecast
    and @lodgers == other.lodgers
    and @weave.strands == other.weave.strands
}

// The hub calls this before each change.
pub fn Colony.set_time(edit self, clock: MonotonicTime) {
  require clock >= @clock
  claim @clock == clock

  // **Time stands still just while a wind or its warning is overdue,** and never makes that up.
  spec on_time = old @now + (clock - old @clock)
  claim @now
    == if @forecast is some(next) {
      min(on_time, if @warned_at is none { next.due - 30s } else { next.due })
    } else {
      on_time
    }

  passed = clock - @clock
  @now += if @forecast is none { passed } else { min(passed, @time_until_due()) }
  @clock = clock
}

// ## News

pub fn Colony.take_news(edit self) -> List<News> { replace(edit @news, []) }

// Does nothing if that bird is away.
fn Colony.tell(edit self, name: Str, line: Str) {
  if Name.of(name) is some(to) and @birds.has(to) { @news.push(News { to, line }) }
}

// Tells each weaver which of its strands are among these.
fn Colony.tell_weavers(edit self, strands: [Strand], except: Name?, what_happened: Str) {
  for weaver, theirs in strands.group_by(strand => strand.weaver) {
    if not (except is some(name) and name == weaver) {
      @tell(weaver, "{what_happened} your {numbers(theirs)}.")
    }
  }
}

fn Colony.tell_everyone(edit self, line: Str) {
  for name in @birds.keys() { @news.push(News { to: name, line }) }
}

// ## Birds

// Returns false if a bird of that name is already here.
pub fn Colony.join(edit self, name: Name) -> Bool {
  claim result == not (old @birds).has(name)
  claim @birds.has(name) and @leaves_others_alone(old self, name)
  claim result or identical(self, old self)

  if @birds.has(name) { return false }
  @birds[name] = Bird {}
  true
}

// The blade in its beak goes with it, and its strands stay.
pub fn Colony.leave(edit self, name: Name) {
  claim not @birds.has(name) and @leaves_others_alone(old self, name)

  @birds.swap_remove(name)
}

fn Colony.is_here(self, name: Str) -> Bool {
  claim result == any bird, _ in @birds { bird == name }

  Name.of(name) is some(bird) and @birds.has(bird)
}

pub fn Colony.bird(self, name: Name) -> read Bird {
  @birds.get(name) else panic("only a bird that has joined can act")
}

fn Colony.bird_to_edit(edit self, name: Name) -> edit Bird {
  edit bird = @birds.get(name) else panic("only a bird that has joined can act")
  bird
}

spec fn Colony.beak(self, name: Name) -> Blade? {
  if @birds.get(name) is some(bird) { bird.blade } else { none }
}

// Every bird but this one is just as it was.
pub spec fn Colony.leaves_others_alone(self, before: Colony, name: Name) -> Bool {
  every other: Name {
    other == name or @birds.get(other) == before.birds.get(other)
  }
}

pub fn Colony.fly(edit self, name: Name, to: Square) {
  edit bird = @bird_to_edit(name)
  bird.perch = to
  bird.view = View.around(to)
}

// ## Weaving

fn Colony.homeless_in(self, after: Weave) -> List<Lodger> {
  @lodgers.filter(lodger => not is_closed(lodger.room, after))
}

// Every strand that comes or goes does so through here, since it may turn a lodger out.
fn Colony.set_weave(edit self, after: Weave) {
  proved require has_distinct_ids(after.strands)
  proved require every strand in after.strands { strand.id <= @last_id and strand.is_whole() }
  claim identical(@weave, after) and identical(@birds, old @birds)
  claim @lodgers == (old @lodgers).filter(lodger => is_walled_in(lodger.room, after.strands))

  homeless = @homeless_in(after)
  @lodgers = @lodgers.filter(lodger => is_closed(lodger.room, after))
  @weave = after
  for lodger in homeless {
    @tell_everyone("Its home is disturbed, and {lodger} flies away.")
  }
}

pub fn Colony.fetch(edit self, name: Name, grass: Grass) {
  claim if succeeds {
    @beak(name) is some(blade) and blade.dries_at == @now + if grass is :green { 20m } else { 0s }
  }

  blade = Blade(grass, @now)
  edit bird = @bird_to_edit(name)
  if bird.blade?.tip() is not none { fail Refusal.beak_is_full }
  bird.blade = blade
  bird.facing = none
}

pub fn Colony.drop(edit self, name: Name) {
  if @bird_to_edit(name).blade.take() is none { fail Refusal.no_blade }
}

fn Colony.blade_of(self, name: Name) -> Blade { @bird(name).blade else fail Refusal.no_blade }

// The bird follows the tip of its blade.
fn Colony.keep_blade(edit self, name: Name, blade: Blade) {
  proved require every other_name, other in @birds {
    other_name == name or every stitch in blade.stitches { not other.holds(stitch.square) }
  }

  claim @leaves_others_alone(old self, name) and @beak(name) == blade

  edit bird = @bird_to_edit(name)
  bird.blade = blade
  bird.facing = none
  bird.perch = blade.tip() else return
  bird.view = bird.view.following(bird.perch)
}

// The squares of the blades that are still in beaks.
pub fn Colony.held(self, except: Name?) -> Set<Square> {
  claim every square: Square {
    result.has(square) == any name, bird in @birds { name != except and bird.holds(square) }
  }

  var held = Set<Square>()
  for name, bird in @birds {
    invariant every square: Square {
      held.has(square) == any done, theirs in @birds {
        not _rest.has(done) and done != except and theirs.holds(square)
      }
    }

    if name != except and bird.blade is some(blade) {
      spec before = held
      for at, stitch in blade.stitches {
        invariant every square: Square {
          held.has(square)
            == (before.has(square) or any done in blade.stitches[..at] { done.square == square })
        }

        held.add(stitch.square)
      }
    }
  }

  held
}

// The weaver is one of the room's builders, and none who's here has a larger share.
spec fn Colony.may_weave_in(self, lodger: Lodger, weaver: Text) -> Bool {
  lodger.builders.has(weaver) and every builder in lodger.builders {
    if @is_here(builder) {
      share_of(builder, lodger.room, @weave.strands)
        <= share_of(weaver, lodger.room, @weave.strands)
    }
  }
}

fn Colony.lets_in(self, lodger: Lodger, name: Name) -> Bool {
  proved require @birds.has(name)
  claim result == @may_weave_in(lodger, name)

  here = lodger.builders.filter(builder => @is_here(builder))
  mine = here.find(name) else return false
  shares = rings.shares(here, lodger.room, @weave)
  shares.all(share => share <= shares[mine])
}

// Whether a lodger lives at that square, and won't let this bird weave there.
fn Colony.keeps_out(self, name: Name, square: Square) -> Bool {
  proved require @birds.has(name)
  claim result
    == any lodger in @lodgers { lodger.room.has(square) and not @may_weave_in(lodger, name) }

  @lodgers.any(lodger => lodger.room.has(square) and not @lets_in(lodger, name))
}

// Shares are slow to count, so this only looks for a home at the square that the blade is entering.
fn Colony.surroundings(self, name: Name, entering: Square?) -> Surroundings {
  proved require @birds.has(name)
  claim result.now == @now and identical(result.weave, @weave)
  claim every other_name, other in @birds {
    other_name == name or every stitch in other.stitches() { result.held.has(stitch.square) }
  }

  claim if entering is some(square) { result.homes.has(square) == @keeps_out(name, square) }

  var homes = Set<Square>()
  if entering is some(square) and @keeps_out(name, square) { homes.add(square) }
  Surroundings { weave: @weave, held: @held(except: name), homes, now: @now }
}

pub fn Colony.start(edit self, name: Name, square: Square) {
  claim if succeeds { not (old self).keeps_out(name, square) }

  var blade = @blade_of(name)
  blade.start(square, @surroundings(name, entering: square))
  @keep_blade(name, blade)
}

// With no direction, the blade takes the crossing that the bird was asked about, or goes straight
// on.
pub fn Colony.thread(edit self, name: Name, direction: Direction?, side: Side?) {
  // **The weaver chooses** which strand is on top.
  claim if succeeds {
    @beak(name) is some(blade)
      and blade.stitches.last() is some(mine)
      and not (old self).keeps_out(name, mine.square)
      and every strand in @weave.strands {
        every theirs in strand.stitches {
          if theirs.square == mine.square {
            (side == :over and mine.height > theirs.height)
              or (side == :under and mine.height < theirs.height)
          }
        }
      }
  }

  var blade = @blade_of(name)
  way = direction else @bird(name).facing else blade.straight_on()
  blade.thread(way, side, @surroundings(name, entering: blade.tip()?.next(way))) catch snag {
    if snag is :must_choose(_) { @bird_to_edit(name).facing = way }
    if snag is :snaps(_) {
      blade.snap()
      @keep_blade(name, blade)
    }

    fail snag
  }

  @keep_blade(name, blade)
}

pub fn Colony.back(edit self, name: Name) {
  var blade = @blade_of(name)
  blade.back()
  @keep_blade(name, blade)
}

// What became of a blade that was let go.
pub data Release { strand: Strand, grip: Int, stays: Bool }

pub fn Colony.wrap(edit self, name: Name, direction: Direction?) -> Release {
  claim if fails { identical(self, old self) }

  var blade = @blade_of(name)
  twig = blade.reach_twig(direction, @surroundings(name, entering: none))
  @release(name, blade, twig)
}

pub fn Colony.let_go(edit self, name: Name) -> Release {
  claim if fails { identical(self, old self) }

  blade = @blade_of(name)
  blade.check_is_threaded()
  @release(name, blade, none)
}

fn Colony.release(edit self, name: Name, blade: Blade, tip: Twig?) -> Release {
  proved require blade.stitches.size > 0 and is_unbroken(blade.tail, blade.stitches, tip)
  proved require @birds.has(name)
  claim @leaves_others_alone(old self, name)
  claim @now == old @now

  // It's refused exactly if the blade lies in a room that this bird may not weave in.
  claim succeeds == every lodger in old @lodgers {
    (old self).may_weave_in(lodger, name)
      or every stitch in blade.stitches { not lodger.room.has(stitch.square) }
  }

  claim every lodger in old @lodgers {
    @lodgers.has(lodger) or (succeeds and result.stays and (old self).may_weave_in(lodger, name))
  }

  claim if fails { identical(self, old self) }
  claim if succeeds {
    @beak(name) is none
      and @lodgers == (old @lodgers).filter(lodger => is_walled_in(lodger.room, @weave.strands))
      and result.strand == blade.into_strand(old @last_id + 1, name, tip)
      and result.stays == (grip_on(result.strand, old @weave.strands) >= 2)
      and @weave.strands
        == if result.stays { old @weave.strands + [result.strand] } else { old @weave.strands }
  }

  // It may have got in before a builder came back, or before the shares changed.
  if blade.stitches.first_where(stitch => @keeps_out(name, stitch.square)) is some(stitch) {
    fail Snag.home(stitch.square)
  }

  @bird_to_edit(name).blade = none
  strand = blade.into_strand(@last_id + 1, name, tip)
  grip = @weave.grip(strand)
  if grip < grip_to_stay { return Release { strand, grip, stays: false } }

  crossed = @weave.strands.filter(other => other.meets(strand))
  var after = copy @weave
  if not after.add(strand) {
    panic("nothing can be woven into the squares of a held blade")
  }

  @last_id = strand.id
  @tell_weavers(crossed, except: name, "{name} weaves strand {strand.id} through")
  @set_weave(after)
  Release { strand, grip, stays: true }
}

// Uses up the blade to replace a strand's grass, and returns that strand. `id` is none if the bird
// named an empty square.
pub fn Colony.renew(edit self, name: Name, id: StrandId?) -> Strand {
  // **A refusal changes nothing.**
  claim if fails { identical(self, old self) }

  // **Renewing changes only that strand's age and my beak.**
  claim identical(self, Colony { ..old self, birds: @birds, weave: @weave })
  claim @leaves_others_alone(old self, name)
  claim @weave.strands.size == old @weave.strands.size
  claim if succeeds {
    (old @birds).get(name) is some(bird)
      and @birds.get(name) == Bird { ..bird, blade: none }
      and bird.blade is some(blade)
      and result.dries_at == blade.dries_at
      and result.id == id
      and every at, was in old @weave.strands {
        @weave.strands[at] == if was.id == id { result } else { was }
      }
  }

  // **My grass is mine,** while I'm here.
  claim every strand in old @weave.strands {
    if strand.weaver != name and (old self).is_here(strand.weaver) { @weave.strands.has(strand) }
  }

  // **Nobody else's renewal makes my strand dry sooner.**
  claim every at, was in old @weave.strands {
    was.weaver == name or was.dries_at <= max(@weave.strands[at].dries_at, @now)
  }

  // **Dry grass takes no bend or wrap.**
  claim every strand in @weave.strands {
    (old @weave.strands).has(strand) or @now < strand.dries_at or strand.suits_dry_grass()
  }

  // It's refused only for those, or for want of a strand, or of a free blade that's long enough.
  claim succeeds
    == ((old self).beak(name) is some(blade)
      and blade.tail is none
      and blade.stitches.is_empty()
      and any strand in old @weave.strands {
        strand.id == id
          and (strand.weaver == name or not (old self).is_here(strand.weaver))
          and blade.squares_left() >= strand.stitches.size
          and (@now < blade.dries_at or strand.suits_dry_grass())
          and (strand.weaver == name or strand.dries_at <= max(blade.dries_at, @now))
      })

  blade = @blade_of(name)
  if blade.tip() is not none { fail Snag.already_started }

  at = @weave.strands.find_where(strand => strand.id == id) else fail Refusal.no_such_strand
  strand = @weave.strands[at]
  if @is_guarded(strand, name) { fail Refusal.guarded_by(strand.weaver) }
  if blade.squares_left() < strand.stitches.size { fail Refusal.too_short_for(strand.id) }
  if blade.is_dry(@now) and not strand.is_straight_and_loose() {
    fail Refusal.too_dry_for(strand.id)
  }

  if strand.weaver != name and not strand.is_dry(@now) and blade.dries_at < strand.dries_at {
    fail Refusal.dries_sooner_than(strand.weaver, strand.id)
  }

  proof is_listed_once(@weave, at)
  @bird_to_edit(name).blade = none
  @weave.set_dries_at(at, blade.dries_at)
  @weave.strands[at]
}

// ## Pulling

// Works out what pulling a strand would do, and remembers that the bird was shown it.
pub fn Colony.tug(edit self, name: Name, id: StrandId) -> Fall {
  claim identical(@weave, old @weave) and identical(@lodgers, old @lodgers)
  claim succeeds == @weave.has(id)

  // **A preview lists all that would fall,** and nothing else.
  claim if succeeds {
    result.pulled == id and @is_told_by(result, @weave.without(id))
  }

  claim if succeeds { @shown_for(name, id) == result } else { identical(@birds, old @birds) }

  if not @weave.has(id) { fail Refusal.no_such_strand }
  fall = @fall_to(@weave.without(id), id)
  @bird_to_edit(name).shown = Frozen.of(fall)
  fall
}

// Whether a fall lists just what's lost when the weave becomes `after`.
spec fn Colony.is_told_by(self, fall: Fall, after: Weave) -> Bool {
  (every strand: Strand {
    fall.others.has(strand)
      == (@weave.strands.has(strand) and strand.id != fall.pulled and not after.strands.has(strand))
  })
    and every lodger: Lodger {
      fall.homeless.has(lodger) == (@lodgers.has(lodger) and not is_closed(lodger.room, after))
    }
}

fn Colony.fall_to(self, after: Weave, pulled: StrandId) -> Fall {
  proved require every strand in after.strands { @weave.strands.has(strand) }
  claim result.pulled == pulled and @is_told_by(result, after)

  others = @weave.lost_in(after).filter(strand => strand.id != pulled)
  Fall { pulled, others, homeless: @homeless_in(after) }
}

pub type Pull = pulled(Fall) | warned(Fall)

// If it would do any other harm, this is only a tug, unless the bird was last shown just that. A
// neighbor may have anchored to the strand since then.
pub fn Colony.pull(edit self, name: Name, id: StrandId) -> Pull {
  // **No surprises.** Any other strand that falls is one that the bird was shown, for this pull.
  // So is any lodger who has to leave.
  spec shown = (old self).shown_for(name, id)
  claim every strand in old @weave.strands {
    @weave.strands.has(strand) or strand.id == id or (shown is some(fall) and fall.shows(strand))
  }

  claim every lodger in old @lodgers {
    @lodgers.has(lodger) or (shown is some(fall) and fall.homeless.has(lodger))
  }

  // **Nothing falls without a cause.**
  claim every strand in old @weave.strands {
    strand.id == id or @weave.strands.has(strand) or not can_hang(strand, @weave.strands)
  }

  // **My grass is mine,** while I'm here.
  claim every strand in old @weave.strands {
    if strand.id == id and strand.weaver != name and (old self).is_here(strand.weaver) {
      fails and identical(@weave, old @weave)
    }
  }

  // It's refused only for that, or if there's no such strand.
  claim succeeds == any strand in old @weave.strands {
    strand.id == id and (strand.weaver == name or not (old self).is_here(strand.weaver))
  }

  claim if succeeds and result is :pulled(_) {
    not @weave.has(id) and @weave.strands == (old @weave).without(id).strands
  } else {
    identical(@weave, old @weave)
  }

  // A warning is a tug, and is never the same as the one before. Nothing else counts as one.
  claim if succeeds and result is :warned(fall) {
    @shown_for(name, id) == fall
      and not (shown is some(earlier) and earlier.looks_like(fall))
      and @is_told_by(fall, @weave.without(id))
  } else {
    identical(@birds, old @birds)
  }

  if @weave.strands.first_where(strand => strand.id == id and @is_guarded(strand, name))
      is some(strand) {
    fail Refusal.guarded_by(strand.weaver)
  }

  if not @weave.has(id) { fail Refusal.no_such_strand }
  after = @weave.without(id)
  fall = @fall_to(after, id)
  was_shown = @bird(name).shown is some(preview) and preview.is_same_as(fall)
  if not fall.is_harmless() and not was_shown { return :warned(@tug(name, id)) }

  @tell_weavers(fall.others, except: name, "{name} pulls out strand {id}, which brings down")
  @set_weave(after)
  :pulled(fall)
}

fn Colony.is_guarded(self, strand: Strand, from: Name) -> Bool {
  strand.weaver != from and @is_here(strand.weaver)
}

// At most one strand has gone, and no lodger, beyond what the bird had been shown `before`.
pub spec fn Colony.holds_no_surprise(self, before: Colony, name: Name) -> Bool {
  any pulled: StrandId {
    shown = before.shown_for(name, pulled)
    (every strand in before.weave.strands {
      @weave.strands.has(strand)
        or strand.id == pulled
        or (shown is some(fall) and fall.shows(strand))
    })
      and every lodger in before.lodgers {
        @lodgers.has(lodger) or (shown is some(fall) and fall.homeless.has(lodger))
      }
  }
}

spec fn Colony.shown_for(self, name: Name, pulled: StrandId) -> Fall? {
  if @birds.get(name) is some(bird) and bird.shown is some(fall) and fall.pulled == pulled {
    fall.value
  } else {
    none
  }
}

// ## Wind

pub fn Colony.expect_wind(edit self, wind: Wind, after: Duration) {
  require warning_time <= after <= MonotonicTime.distant_future() - @now
  claim @warned_at is none

  @forecast = Forecast { wind, due: @now + after }
  @warned_at = none
}

fn Colony.next_wind(self) -> Forecast { @forecast else panic("a wind is forecast before it comes") }

// How long it is until the next wind's warning, or after that, until the wind itself.
pub fn Colony.time_until_due(self) -> Duration {
  calm = @next_wind().due - @now
  if @warned_at is none { calm - warning_time } else { calm }
}

// The strands that the next wind would take, if nobody weaves, renews or pulls until then.
pub fn Colony.at_risk(self) -> List<Strand> {
  // **The forecast is what the wind will take,** since `blow` leaves this same weave.
  claim @forecast is some(next) and every strand: Strand {
    result.has(strand)
      == (@weave.strands.has(strand) and not next.wind.blow(@weave, next.due).strands.has(strand))
  }

  Forecast { wind, due } = @next_wind()
  @weave.lost_in(wind.blow(@weave, due))
}

pub fn Colony.warn_of_wind(edit self) {
  next = @next_wind()
  @tell_everyone("The leaves stir. {next.announcement(@now)}")
  @tell_weavers(@at_risk(), except: none, "Type `wind` to see why it would take")
}

// The warning is overdue until this is called, since it may have to wait for the disk.
pub fn Colony.start_countdown(edit self) {
  require @warned_at is none
  claim @warned_at == @clock

  @warned_at = @clock
}

pub fn Colony.blow(edit self) {
  require @forecast?.due == @now

  // **No wind blows less than 30 seconds after its warning.**
  claim @warned_at is some(warning) and @clock - warning >= 30s

  // **The wind leaves just the sound work,** and takes just what was forecast, however late it is.
  claim old @forecast is some(next)
    and next.wind.leaves(@weave.strands, old @weave.strands, next.due)
    and @weave.strands == next.wind.blow(old @weave, next.due).strands
    and every strand in @weave.strands { grip_on(strand, @weave.strands) >= next.wind.force }

  claim @forecast is none

  Forecast { wind, due } = @next_wind()
  @forecast = none
  after = wind.blow(@weave, due)
  lost = @weave.lost_in(after)
  toll: Text = if lost.is_empty() {
    "Everything holds"
  } else {
    "It carries off {lost.size.with_noun("strand", "strands")}"
  }

  @tell_everyone("A {wind.name} sweeps through the thorns. {toll}.")
  @tell_weavers(lost, except: none, "The {wind.name} took")
  @set_weave(after)
}

// ## Visitors

fn Colony.builders_of(self, room: [Square]) -> List<Text> {
  Set.of(rings.lining(room, @weave).map(strand => strand.weaver)).keys().sorted()
}

fn Colony.lodger_in(self, ring: Ring) -> read Lodger? {
  @lodgers.first_where(lodger => lodger.room.any(square => ring.room.has(square)))
}

// This visitor has moved into the room if it's pleased, and the lodgers are otherwise as before.
spec fn Colony.has_lodged(
  self,
  visitor: Visitor,
  room: [Square],
  is_pleased: Bool,
  before: [Lodger],
) -> Bool {
  if not is_pleased { return @lodgers == before }
  @lodgers.last() is some(last)
    and last.visitor == visitor
    and last.room == room
    and @lodgers == before + [last]
}

// The visitor moves in if it has no complaints.
fn Colony.visit(edit self, visitor: Visitor, ring: Ring) -> List<Complaint> {
  proved require every lodger in @lodgers {
    every square in lodger.room { not ring.room.has(square) }
  }

  claim result == visitor.inspect(ring, old @weave, (old self).held(except: none), old @now)
  claim @has_lodged(visitor, ring.room, result.is_empty(), old @lodgers)

  complaints = visitor.inspect(ring, @weave, @held(except: none), @now)
  if not complaints.is_empty() { return complaints }

  if not is_closed(ring.room, @weave) { panic("the ring was found in this weave") }
  builders = @builders_of(ring.room)
  @lodgers.push(Lodger { visitor, room: ring.room, builders })
  @tell_everyone(
    "A {visitor.title} moves in at {rings.middle(ring.room)}, in the ring woven by {builders.join(" and ")}!"
  )
  complaints
}

pub type Answer = no_ring | taken_by(Lodger) | verdict(List<Text>)

// Calls a visitor to the nearest ring that the bird can see.
pub fn Colony.sing(edit self, name: Name, visitor: Visitor) -> Answer {
  // **The visitor who was called** gives its verdict on a ring as it is now, and moves in exactly
  // if it has no complaint.
  spec held = (old self).held(except: none)
  claim if result is :verdict(lines) {
    any ring in rings.find(old @weave) {
      complaints = visitor.inspect(ring, old @weave, held, old @now)
      lines == visitor.verdict(ring, complaints)
        and @has_lodged(visitor, ring.room, complaints.is_empty(), old @lodgers)
    }
  } else {
    @lodgers == old @lodgers
  }

  // A song is answered exactly if there's a ring in view.
  claim (result is :no_ring) == every ring in rings.find(old @weave) {
    every square in ring.room { not (old self).bird(name).view.has(square) }
  }

  claim if result is :taken_by(lodger) { @lodgers.has(lodger) }

  bird = @bird(name)
  in_view = rings.find(@weave).filter(ring => ring.room.any(square => bird.view.has(square)))
  ring = in_view.min_by(ring => (ring.distance(bird.perch), @lodger_in(ring) is not none))
    else return :no_ring
  if @lodger_in(ring) is some(lodger) { return :taken_by(lodger) }
  :verdict(visitor.verdict(ring, @visit(visitor, ring)))
}

// A visitor comes unasked to one of the empty rings, which `luck` picks, and tells its builders.
pub fn Colony.drop_in(edit self, visitor: Visitor, luck: Size) {
  spec held = (old self).held(except: none)
  claim @lodgers == old @lodgers or any ring in rings.find(old @weave) {
    visitor.inspect(ring, old @weave, held, old @now).is_empty()
      and @has_lodged(visitor, ring.room, true, old @lodgers)
  }

  vacant = rings.find(@weave).filter(ring => @lodger_in(ring) is none)
  if vacant.is_empty() { return }

  ring = vacant[luck % vacant.size]
  verdict = visitor.verdict(ring, @visit(visitor, ring))
  for builder in @builders_of(ring.room) {
    for line in verdict { @tell(builder, line) }
  }
}
