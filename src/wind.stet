// What the wind does to the weave.
import ./strand { Strand }
import ./weave {
  Weave, are_among, grip_grows, grip_on, group_is_hung, hang, hangs_in_order, is_crossing_in,
}

// The time from one wind to the next.
pub const shortest_calm = 3m
pub const longest_calm = 5m

pub const warning_time = 30s

// A strand needs `force` of grip. If it's dry, it may run no more than `dry_span` squares without
// a crossing.
pub table Wind | force: Int | dry_span: Int {
  breeze       | 3          | 10
  gust         | 4          | 7
  gale         | 5          | 4
}

pub type Weakness = slides(grip: Int) | snaps(span: Int)

// The strand has no crossing from its stitch `from` up to its stitch `to`.
spec fn is_bare(strand: Strand, from: Int, to: Int, strands: [Strand]) -> Bool {
  0 <= from <= to <= strand.stitches.size
    and every at in from..to { not is_crossing_in(strand.stitches[at].square, strands) }
}

spec fn runs_bare_for(length: Int, strand: Strand, strands: [Strand]) -> Bool {
  any from in 0..=strand.stitches.size { is_bare(strand, from, from + length, strands) }
}

pub spec fn Wind.spares(self, strand: Strand, strands: [Strand], now: MonotonicTime) -> Bool {
  grip_on(strand, strands) >= @force
    and (now < strand.dries_at or not runs_bare_for(@dry_span + 1, strand, strands))
}

// These strands could hang and take this wind by themselves, with nothing else in the tree.
pub spec fn Wind.finds_sound(self, group: [Strand], now: MonotonicTime) -> Bool {
  hangs_in_order(group) and every strand in group { @spares(strand, group, now) }
}

// `after` is the sound work in `before`: all of it, and nothing else.
pub spec fn Wind.leaves(self, after: [Strand], before: [Strand], now: MonotonicTime) -> Bool {
  are_among(after, before) and @finds_sound(after, now) and every group: List<Strand> {
    if are_among(group, before) and @finds_sound(group, now) { are_among(group, after) }
  }
}

// Returns none if the strand can take this wind, so long as its neighbors do.
pub fn Wind.weakness(self, strand: Strand, weave: Weave, now: MonotonicTime) -> Weakness? {
  claim (result is none) == @spares(strand, weave.strands, now)

  grip = weave.grip(strand)
  if grip < @force { return :slides(grip) }
  if not strand.is_dry(now) { return none }

  span = longest_bare_span(strand, weave)
  if span > @dry_span { :snaps(span) } else { none }
}

fn longest_bare_span(strand: Strand, weave: Weave) -> Int {
  claim runs_bare_for(result, strand, weave.strands)
  claim every from in 0..=strand.stitches.size {
    every to in 0..=strand.stitches.size {
      if is_bare(strand, from, to, weave.strands) { to - from <= result }
    }
  }

  var longest = 0, span = 0
  for at, stitch in strand.stitches {
    invariant is_bare(strand, at - span, at, weave.strands) and span <= longest
    invariant span == at or is_crossing_in(strand.stitches[at - span - 1].square, weave.strands)

    span = if weave.is_crossing(stitch.square) { 0 } else { span + 1 }
    longest = max(longest, span)
  }

  longest
}

// Returns what's left afterward. Each strand that goes loosens those that it crossed, so a careless
// weave slides apart until only sound work remains.
pub fn Wind.blow(self, weave: Weave, now: MonotonicTime) -> Weave {
  // **The wind leaves nothing loose, and takes only what's unsound,** however the sound work is
  // tangled up with the rest.
  claim @leaves(result.strands, weave.strands, now)

  // **It takes nothing from a tree that's green and tight throughout.**
  claim if every strand in weave.strands {
    now < strand.dries_at and grip_on(strand, weave.strands) >= @force
  } {
    result.strands == weave.strands
  }

  var left = copy weave
  while left.strands.any(strand => @weakness(strand, left, now) is not none) {
    invariant every group: List<Strand> {
      if are_among(group, weave.strands) and @finds_sound(group, now) {
        are_among(group, left.strands)
      }
    }

    rest = hang(left.strands.filter(strand => @weakness(strand, left, now) is none))
    prove every group: List<Strand> {
      if are_among(group, left.strands) and @finds_sound(group, now) {
        are_among(group, rest.strands)
      }
    } by {
      prove every strand in group { @spares(strand, left.strands, now) } by {
        neighbors_only_help(self, strand, group, left, now)
      }

      group_is_hung(left, group, rest.strands)
    }

    left = rest
  }

  left
}

proof fn neighbors_only_help(
  wind: Wind,
  strand: Strand,
  group: [Strand],
  weave: Weave,
  now: MonotonicTime,
) {
  require group.has(strand), are_among(group, weave.strands), wind.spares(strand, group, now)
  claim wind.spares(strand, weave.strands, now)

  grip_grows(weave, strand, group, weave.strands)
}
