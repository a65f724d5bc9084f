// The blade in a bird's beak, which is threaded one square at a time. It holds nothing up until
// it's let go, and becomes a strand.
import ./strand { Course, Side, Stitch, Strand, StrandId, follows, is_unbroken, keeps_to_fresh_air }
import ./tree { Direction, Square, Twig }
import ./weave { Weave }

pub const time_to_dry = 20m

// Straw is dry from the start, and makes up for that in length.
pub table Grass | length: Int | stays_green: Duration {
  green         | 24          | time_to_dry
  straw         | 34          | 0s
}

pub type Blade {
  length: Int,  // in squares of open air
  pub readonly dries_at: MonotonicTime,
  pub readonly tail: Twig? = none,
  pub readonly stitches: List<Stitch> = [],
}
  claim is_unbroken(@tail, @stitches, none) and keeps_to_fresh_air(@stitches)

// Why a step can't be taken.
pub type Snag =
  | not_started
  | already_started
  | used_up
  | edge
  | twig(Square)
  | own_blade(Square)
  | neighbors_blade(Square)
  | not_empty(Square)
  | must_choose(Square)
  | nothing_to_cross(Square)
  | no_room(Square)
  | bend_on_crossing(Square)
  | snaps(Square)
  | too_dry_to_wrap
  | no_heading
  | no_twig
  | several_twigs
  | not_threaded

// What was threaded keeps its squares and heights, unless it's drawn back. If the grass is dry, it
// has no wrap or bend that it didn't have before.
pub spec fn Blade.carries_on(self, before: Blade, now: MonotonicTime) -> Bool {
  kept = min(@stitches.size, before.stitches.size)
  @dries_at == before.dries_at
    and follows(@stitches[..kept], before.stitches[..kept])
    and if now >= @dries_at {
      (@tail is none or @tail == before.tail) and every at, stitch in @stitches {
        if stitch.course is :bent { at < kept and before.stitches[at].course is :bent }
      }
    }
}

// The strand lies just as the blade did. Only green grass can turn its tip to a twig.
pub spec fn Blade.becomes(self, strand: Strand, now: MonotonicTime) -> Bool {
  strand.dries_at == @dries_at
    and strand.tail == @tail
    and follows(strand.stitches, @stitches)
    and if now >= @dries_at { strand.tip is none and strand.stitches == @stitches }
}

pub fn Blade.new(grass: Grass, now: MonotonicTime) -> Blade {
  Blade { length: grass.length, dries_at: now + grass.stays_green }
}

pub fn Blade.is_dry(self, now: MonotonicTime) -> Bool { now >= @dries_at }

pub fn Blade.squares_left(self) -> Int { @length - @stitches.size }

// Where the end in the beak has got to. It's none until the blade is started.
pub fn Blade.tip(self) -> Square? {
  if @stitches.last() is some(stitch) { stitch.square } else { @tail }
}

// The direction of the last step.
pub fn Blade.heading(self) -> Direction? {
  last = try @stitches.last()
  previous: Square = if @stitches.size > 1 {
    @stitches[@stitches.size - 2].square
  } else {
    try @tail
  }

  previous.direction_to(last.square)
}

pub fn Blade.straight_on(self) -> Direction {
  if @tip() is none { fail Snag.not_started }
  @heading() else fail Snag.no_heading
}

// A strand has at least one square of open air.
pub fn Blade.check_is_threaded(self) {
  if @tip() is none { fail Snag.not_started }
  if @stitches.is_empty() { fail Snag.not_threaded }
}

table course_toward(direction: Direction) -> Course {
  :up or :down    => :upright
  :left or :right => :across
}

// What a blade has to reckon with.
pub data Surroundings {
  weave: read Weave,
  held: Set<Square>,  // by the other birds' blades
  now: MonotonicTime,
}

// Wraps the tail around a twig, or leaves it loose on an empty square.
pub fn Blade.start(edit self, square: Square, around: Surroundings) {
  claim if around.now >= @dries_at { @tail == old @tail }
  claim if succeeds { square.is_twig() or not around.held.has(square) }
  claim if succeeds {
    every stitch in @stitches { not around.held.has(stitch.square) }
  }

  if @tip() is not none { fail Snag.already_started }
  if Twig.of(square) is some(twig) {
    if @is_dry(around.now) { fail Snag.too_dry_to_wrap }
    @tail = twig
    return
  }

  if around.held.has(square) { fail Snag.neighbors_blade(square) }
  if not around.weave.stitches_at(square).is_empty() { fail Snag.not_empty(square) }
  @stitches.push(Stitch { square, course: :across, height: 0 })  // The first step sets its course.
}

// The square that a blade's tip is about to enter, and the way there.
pub data Aim { direction: Direction, square: Square }

spec fn Blade.can_enter(self, aim: Aim, around: Surroundings) -> Bool {
  @tip()?.next(aim.direction) == aim.square
    and not aim.square.is_twig()
    and @squares_left() > 0
    and not around.held.has(aim.square)
    and every stitch in @stitches { stitch.square != aim.square }
}

// Finds the next square for `thread`, if the blade can get there.
pub fn Blade.aim(self, direction: Direction, around: Surroundings) -> Aim {
  claim if succeeds { result.direction == direction and @can_enter(result, around) }

  tip = @tip() else fail Snag.not_started
  square = tip.next(direction) else fail Snag.edge
  if square.is_twig() { fail Snag.twig(square) }
  if @squares_left() <= 0 { fail Snag.used_up }
  if @stitches.any(stitch => stitch.square == square) { fail Snag.own_blade(square) }
  if around.held.has(square) { fail Snag.neighbors_blade(square) }
  Aim { direction, square }
}

// Moves the tip one square. `side` has to be given exactly when there's a strand to cross.
pub fn Blade.thread(edit self, aim: Aim, side: Side?, around: Surroundings) {
  proved require @can_enter(aim, around)

  // **The weaver chooses** which strand is on top.
  claim if succeeds {
    @stitches.last() is some(mine)
      and mine.square == aim.square
      and not around.held.has(mine.square)
      and every theirs in around.weave.stitches_at(mine.square) {
        mine.crosses(theirs)
          and (side == :over) == (mine.height > theirs.height)
          and (side == :under) == (mine.height < theirs.height)
      }
  }

  claim if fails {
    self == old self
  } else {
    follows(old @stitches, @stitches[..@stitches.size - 1])
  }

  // **Dry grass never bends.**
  claim if succeeds and around.now >= @dries_at {
    (old self).heading() is none or (old self).heading() == aim.direction
  }

  claim if around.now >= @dries_at {
    every at, stitch in @stitches {
      if stitch.course is :bent {
        at < old @stitches.size and (old @stitches)[at].course is :bent
      }
    }
  }

  stitch = stitch_at(aim.square, course_toward(aim.direction), side, around.weave)
  @turn(aim.direction, around)
  @stitches.push(stitch)
}

fn stitch_at(square: Square, course: Course, side: Side?, weave: Weave) -> Stitch {
  match weave.stitches_at(square) {
    [] => {
      if side is not none { fail Snag.nothing_to_cross(square) }
      Stitch { square, course, height: 0 }
    }
    [other] if other.course is not :bent and other.course != course => {
      chosen = side else fail Snag.must_choose(square)
      Stitch { square, course, height: other.height + if chosen is :over { 1 } else { -1 } }
    }
    else => fail Snag.no_room(square)
  }
}

// Shapes the last stitch so that it leaves in this direction.
fn Blade.turn(edit self, direction: Direction, around: Surroundings) {
  is_bend = @heading() is some(heading) and heading != direction
  is_dry = @is_dry(around.now)
  if @stitches.is_empty() { return }

  edit last = @stitches[@stitches.size - 1]
  if is_bend and not around.weave.stitches_at(last.square).is_empty() {
    fail Snag.bend_on_crossing(last.square)
  }

  if is_bend and is_dry { fail Snag.snaps(last.square) }
  last.course = if is_bend { :bent } else { course_toward(direction) }
}

// Turns the tip to a twig beside it, and returns that twig for `into_strand`. With no direction,
// it's the twig ahead, or else the only one in reach.
pub fn Blade.reach_twig(edit self, direction: Direction?, around: Surroundings) -> Twig {
  claim if around.now >= @dries_at { fails }
  claim if succeeds { is_unbroken(@tail, @stitches, result) }

  @check_is_threaded()
  if @is_dry(around.now) { fail Snag.too_dry_to_wrap }
  tip = @stitches[@stitches.size - 1].square

  var twigs = List<(Direction, Twig)>()
  for way in Direction.all {
    if way.opposite() == @heading() or (direction is some(asked) and asked != way) { continue }
    if tip.next(way) is some(square) and Twig.of(square) is some(twig) { twigs.push((way, twig)) }
  }

  if twigs.any(((way, _)) => way == @heading()) { twigs.retain(((way, _)) => way == @heading()) }
  if twigs.size > 1 { fail Snag.several_twigs }
  (way, twig) = twigs.first() else fail Snag.no_twig
  @turn(way, around)
  twig
}

// Draws the tip back by one square, and at last off the tree.
pub fn Blade.back(edit self) {
  if @tip() is none { fail Snag.not_started }
  if @stitches.pop() is none { @tail = none }
  if @heading() is some(heading) {
    @stitches[@stitches.size - 1].course = course_toward(heading)
  }
}

// Loses all that hasn't been threaded yet.
pub fn Blade.snap(edit self) { @length = @stitches.size }

pub fn Blade.into_strand(self, id: StrandId, weaver: Str, tip: Twig?) -> Strand {
  Strand { id, weaver, dries_at: @dries_at, tail: @tail, stitches: @stitches, tip }
}
