// What the wind does to the weave.
import ./strand { Strand }
import ./weave { Weave, grip_on, hang }

// A strand needs `force` of grip. If it's dry, it may run no more than `dry_span` squares without
// a crossing.
pub table Wind | force: Int | dry_span: Int {
  breeze       | 3          | 10
  gust         | 4          | 7
  gale         | 5          | 4
}

pub type Weakness = slides(grip: Int) | snaps(span: Int)

// Returns none if the strand can take this wind, so long as its neighbors do.
pub fn Wind.weakness(self, strand: Strand, weave: Weave, now: MonotonicTime) -> Weakness? {
  grip = weave.grip(strand)
  if grip < @force { return :slides(grip) }
  if not strand.is_dry(now) { return none }

  span = longest_bare_span(strand, weave)
  if span > @dry_span { :snaps(span) } else { none }
}

fn longest_bare_span(strand: Strand, weave: Weave) -> Int {
  var longest = 0, span = 0
  for stitch in strand.stitches {
    span = if weave.is_crossing(stitch.square) { 0 } else { span + 1 }
    longest = max(longest, span)
  }

  longest
}

// Returns what's left afterward. Each strand that goes loosens those that it crossed, so a careless
// weave slides apart until only sound work remains.
pub fn Wind.blow(self, weave: Weave, now: MonotonicTime) -> Weave {
  // **The wind leaves nothing loose,** and adds nothing.
  claim every strand in result.strands { grip_on(strand, result.strands) >= @force }
  claim every strand in result.strands { weave.strands.has(strand) }

  // **It takes nothing from a tree that's green and tight throughout.**
  claim if every strand in weave.strands {
    now < strand.dries_at and grip_on(strand, weave.strands) >= @force
  } {
    result.strands == weave.strands
  }

  var left = copy weave
  while left.strands.any(strand => @weakness(strand, left, now) is not none) {
    left = hang(left.strands.filter(strand => @weakness(strand, left, now) is none))
  }

  left
}
