// A blade of grass that has been woven. A strand lies as it is until it falls. Only its age can be
// changed, by renewing it.
import ./tree { Square, Twig, are_side_by_side }

pub type StrandId = Int

// How a strand passes through a square.
pub type Course = across | upright | bent

pub type Side = over | under

// A strand's passage through one square of open air. At a crossing the higher stitch is on top, so
// neither strand has to change when the other comes or goes.
pub data Stitch { square: Square, course: Course, height: Int }

// Two stitches may share a square only as a crossing: at right angles, with one of them on top.
pub fn Stitch.crosses(self, other: Stitch) -> Bool {
  @course is not :bent
    and other.course is not :bent
    and @course != other.course
    and @height != other.height
}

pub data Strand {
  id: StrandId,
  weaver: Text,
  dries_at: MonotonicTime,
  tail: Twig?,             // the twig that its first end is wrapped around
  stitches: List<Stitch>,  // from tail to tip
  tip: Twig?,              // the twig that its other end is wrapped around
}

pub fn Strand.is_dry(self, now: MonotonicTime) -> Bool { now >= @dries_at }

pub fn Strand.wraps(self) -> Int {
  (if @tail is none { 0 } else { 1 }) + (if @tip is none { 0 } else { 1 })
}

// They differ in age at most, as a strand does before and after it's renewed.
pub spec fn Strand.lies_like_spec(self, other: Strand) -> Bool {
  @id == other.id
    and @weaver == other.weaver
    and @tail == other.tail
    and @stitches == other.stitches
    and @tip == other.tip
}

// Each strand of `before` is in its place in `after`, at any age, and more may follow.
pub spec fn all_lie_on(before: [Strand], after: [Strand]) -> Bool {
  before.size <= after.size and every at in 0..before.size { after[at].lies_like_spec(before[at]) }
}

pub fn Strand.lies_like(self, other: Strand) -> Bool {
  claim result == @lies_like_spec(other)

  Strand { ..self, dries_at: other.dries_at } == other
}

pub spec fn Strand.suits_dry_grass_spec(self) -> Bool {
  @tail is none and @tip is none and every stitch in @stitches { stitch.course is not :bent }
}

pub fn Strand.suits_dry_grass(self) -> Bool {
  claim result == @suits_dry_grass_spec()

  @wraps() == 0 and @stitches.all(stitch => stitch.course is not :bent)
}

pub fn Strand.has(self, square: Square) -> Bool { @stitches.any(stitch => stitch.square == square) }

pub fn Strand.meets(self, other: Strand) -> Bool {
  @stitches.any(stitch => other.has(stitch.square))
}

// The square is beside this stitch, and in line with it unless it's bent.
pub spec fn Stitch.runs_to_spec(self, square: Square) -> Bool {
  are_side_by_side(@square, square) and match @course {
    :across => square.row == @square.row
    :upright => square.column == @square.column
    :bent => true
  }
}

// Each stitch runs to the next, and each wrapped end runs to its twig.
pub spec fn is_unbroken(tail: Twig?, stitches: [Stitch], tip: Twig?) -> Bool {
  if stitches.size == 0 { return tip is none }
  if tail is some(twig) and not stitches[0].runs_to_spec(twig) { return false }
  if tip is some(twig) and not stitches[stitches.size - 1].runs_to_spec(twig) { return false }
  every at in 1..stitches.size {
    stitches[at - 1].runs_to_spec(stitches[at].square)
      and stitches[at].runs_to_spec(stitches[at - 1].square)
  }
}

// It never passes through a twig, or through one square twice.
pub spec fn keeps_to_fresh_air(stitches: [Stitch]) -> Bool {
  every at, stitch in stitches {
    not stitch.square.is_twig()
      and every earlier in 0..at { stitches[earlier].square != stitch.square }
  }
}

// They pass through the same squares at the same heights, so each crossing is on the same side.
pub spec fn follows(a: [Stitch], b: [Stitch]) -> Bool {
  a.size == b.size and every at in 0..a.size {
    a[at].square == b[at].square and a[at].height == b[at].height
  }
}

// A real piece of grass could lie like this.
pub spec fn Strand.is_whole_spec(self) -> Bool {
  @stitches.size > 0 and is_unbroken(@tail, @stitches, @tip) and keeps_to_fresh_air(@stitches)
}

// For a strand that wasn't threaded by a blade.
pub fn Strand.is_whole(self) -> Bool {
  claim result == @is_whole_spec()

  first = @stitches.first() else return false
  if @tail is some(twig) and not first.runs_to(twig) { return false }
  if @tip is some(twig) and not @stitches[@stitches.size - 1].runs_to(twig) { return false }
  for at, stitch in @stitches {
    if stitch.square.is_twig() { return false }
    if @stitches[..at].any(earlier => earlier.square == stitch.square) { return false }
    previous = @stitches.get(at - 1) else continue
    if not previous.runs_to(stitch.square) or not stitch.runs_to(previous.square) { return false }
  }

  true
}

fn Stitch.runs_to(self, square: Square) -> Bool {
  claim result == @runs_to_spec(square)

  way = @square.direction_to(square) else return false
  @course is :bent or (@course is :across) == (way is :left | :right)
}

pub spec fn has_distinct_ids(strands: [Strand]) -> Bool {
  every one in strands {
    every other in strands { one.id != other.id or one == other }
  }
}

// The squares from one end to the other, with the twigs.
pub fn path_of(tail: Twig?, stitches: [Stitch], tip: Twig?) -> List<Square> {
  var path = stitches.map(stitch => stitch.square)
  if tail is some(twig) { path.insert(0, twig) }
  if tip is some(twig) { path.push(twig) }
  path
}

// Returns "strand 3", or "strands 3, 5".
pub fn numbers(strands: [Strand]) -> Text {
  ids = strands.map(strand => strand.id).sorted().map(id => "{id}")
  "{if ids.size == 1 { "strand" } else { "strands" }} {ids.join(", ")}"
}
