// Why the strands of a tree can only help each other. The wind's proof rests on this.
part of weave

// Three stitches never share a square.
proof fn stitches_cross(weave: Weave, a: Stitch, b: Stitch) {
  require is_part_of(a, weave.strands), is_part_of(b, weave.strands), a.square == b.square
  claim a == b or is_clean_crossing(a, b)
}

proof fn side_stays(weave: Weave, mine: Stitch, few: [Strand], many: [Strand]) {
  require is_part_of(mine, weave.strands), are_among(few, many), are_among(many, weave.strands)
  claim side_on(mine, few) is none or side_on(mine, few) == side_on(mine, many)

  prove every a: Stitch {
    every b: Stitch {
      if is_part_of(a, weave.strands) and is_part_of(b, weave.strands) and a.square == b.square {
        a == b or is_clean_crossing(a, b)
      }
    }
  } by {
    stitches_cross(weave, a, b)
  }
}

spec fn sides_on(stitches: [Stitch], holders: [Strand]) -> [Side] {
  stitches.filter_map(stitch => side_on(stitch, holders))
}

// Adding crossings never takes away a change between over and under.
proof fn changes_grow(stitches: [Stitch], few: [Strand], many: [Strand]) {
  require every mine in stitches {
    side_on(mine, few) is none or side_on(mine, few) == side_on(mine, many)
  }

  spec less = sides_on(stitches, few)
  spec more = sides_on(stitches, many)
  claim less.size <= more.size
  claim changes_in(less) <= changes_in(more)
  claim if less.size > 0 and less[less.size - 1] != more[more.size - 1] {
    changes_in(less) < changes_in(more)
  }

  decreases stitches.size

  if stitches.size > 0 { changes_grow(stitches[..stitches.size - 1], few, many) }
}

pub proof fn grip_grows(weave: Weave, strand: Strand, few: [Strand], many: [Strand]) {
  require weave.strands.has(strand), are_among(few, many), are_among(many, weave.strands)
  claim grip_on(strand, few) <= grip_on(strand, many)

  prove every mine in strand.stitches {
    side_on(mine, few) is none or side_on(mine, few) == side_on(mine, many)
  } by {
    side_stays(weave, mine, few, many)
  }

  changes_grow(strand.stitches, few, many)
}

proof fn fits_back(weave: Weave, strand: Strand, left: [Strand]) {
  require weave.strands.has(strand), are_among(left, weave.strands), not left.has(strand)
  claim fits_among(strand, left)
}

// When strands are hung again, a group that can hang by itself is all put back.
pub proof fn group_is_hung(weave: Weave, group: [Strand], left: [Strand]) {
  require hangs_in_order(group), are_among(group, weave.strands), are_among(left, weave.strands)
  require every strand in group { left.has(strand) or not can_hang(strand, left) }
  claim are_among(group, left)
  decreases group.size

  if group.last() is some(last) {
    earlier = group[..group.size - 1]
    group_is_hung(weave, earlier, left)
    grip_grows(weave, last, earlier, left)
    if not left.has(last) { fits_back(weave, last, left) }
  }
}

// Strands hang in the same order at any age.
proof fn age_is_no_support(before: [Strand], after: [Strand]) {
  require before.size == after.size, all_lie_on(before, after), hangs_in_order(before)
  claim hangs_in_order(after)

  prove every at in 0..after.size { grip_on(after[at], after[..at]) >= 2 } by {
    sides_ignore_age(after[at].stitches, before[..at], after[..at])
  }
}

proof fn sides_ignore_age(stitches: [Stitch], before: [Strand], after: [Strand]) {
  require before.size == after.size, all_lie_on(before, after)
  claim sides_on(stitches, before) == sides_on(stitches, after)
  decreases stitches.size

  if stitches.last() is some(last) {
    sides_ignore_age(stitches[..stitches.size - 1], before, after)
  }
}

// A strand can't cross itself, so it's only listed once.
pub proof fn is_listed_once(weave: Weave, at: Int) {
  require 0 <= at < weave.strands.size, weave.strands[at].stitches.size > 0
  claim every other in 0..weave.strands.size {
    other == at or weave.strands[other] != weave.strands[at]
  }
}
