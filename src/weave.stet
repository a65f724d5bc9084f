// The grass that hangs in the tree, and what holds it up. `Weave.add` is the only way in, so when
// some strands go, the rest are hung again from the twigs outward.
part proofs/weave

import ./strand { Side, Stitch, Strand, StrandId, all_lie_on, keeps_to_fresh_air }
import ./tree { Square }

const grip_of_wrap = 2
pub const grip_to_stay = 2

pub type Weave {
  pub readonly strands: List<Strand> = [],  // each is held up by those before it
  index: Index = Index {},
}
  // **Crossings.** Two strands meet only at right angles, with exactly one of them on top.
  claim every later in 0..@strands.size { fits_among(@strands[later], @strands[..later]) }
  claim every strand in @strands { keeps_to_fresh_air(strand.stitches) }

  // **Support.** Each strand has enough grip on the twigs and on the strands before it alone.
  claim hangs_in_order(@strands)

  claim every stitch: Stitch { @index.has(stitch) == is_part_of(stitch, @strands) }

// The strands' stitches, by square.
type Index { squares: Map<Square, List<Stitch>> = Map() }
  claim every square, here in @squares {
    every at, stitch in here { stitch.square == square and not here[..at].has(stitch) }
  }

spec fn Index.has(self, stitch: Stitch) -> Bool {
  @squares.get(stitch.square) is some(here) and here.has(stitch)
}

fn Index.add(edit self, added: Stitch) {
  proved require not @has(added)
  claim every stitch: Stitch { @has(stitch) == (stitch == added or (old self).has(stitch)) }

  @squares.get_or_insert(added.square, []).push(added)
}

fn Index.add_all(edit self, added: [Stitch]) {
  proved require keeps_to_fresh_air(added) and every stitch in added { not @has(stitch) }
  claim every stitch: Stitch {
    @has(stitch) == (added.has(stitch) or (old self).has(stitch))
  }

  for next in added { @add(next) }
}

pub spec fn is_part_of(stitch: Stitch, strands: [Strand]) -> Bool {
  any strand in strands { strand.stitches.has(stitch) }
}

pub spec fn fits_among(strand: Strand, others: [Strand]) -> Bool {
  every mine in strand.stitches {
    every other in others {
      every theirs in other.stitches {
        if mine.square == theirs.square { is_clean_crossing(mine, theirs) }
      }
    }
  }
}

spec fn is_clean_crossing(a: Stitch, b: Stitch) -> Bool {
  ((a.course is :across and b.course is :upright) or (a.course is :upright and b.course is :across))
    and (a.height > b.height) != (b.height > a.height)
}

spec fn is_below(a: Stitch, b: Stitch) -> Bool { a.square == b.square and a.height < b.height }

spec fn side_on(mine: Stitch, holders: [Strand]) -> Side? {
  if any holder in holders {
    any theirs in holder.stitches { is_below(mine, theirs) }
  } {
    :under
  } else if any holder in holders {
    any theirs in holder.stitches { is_below(theirs, mine) }
  } {
    :over
  } else {
    none
  }
}

spec fn changes_in(sides: [Side]) -> Int {
  claim result >= 0

  if sides.size < 2 { return 0 }
  last = sides.size - 1
  changes_in(sides[..last]) + if sides[last] == sides[last - 1] { 0 } else { 1 }
}

pub spec fn grip_on(strand: Strand, holders: [Strand]) -> Int {
  (if strand.tail is none { 0 } else { 2 })
    + (if strand.tip is none { 0 } else { 2 })
    + changes_in(strand.stitches.filter_map(stitch => side_on(stitch, holders)))
}

// Each has the grip to stay, from the twigs and from those before it alone.
pub spec fn hangs_in_order(strands: [Strand]) -> Bool {
  every at in 0..strands.size { grip_on(strands[at], strands[..at]) >= 2 }
}

pub spec fn is_crossing_in(square: Square, strands: [Strand]) -> Bool {
  any a: Stitch {
    any b: Stitch {
      a != b
        and a.square == square
        and b.square == square
        and is_part_of(a, strands)
        and is_part_of(b, strands)
    }
  }
}

pub spec fn are_among(some_of: [Strand], strands: [Strand]) -> Bool {
  every strand in some_of { strands.has(strand) }
}

pub spec fn can_hang(strand: Strand, holders: [Strand]) -> Bool {
  grip_on(strand, holders) >= 2 and fits_among(strand, holders)
}

pub fn Weave.new() -> Weave { Weave {} }

pub fn Weave.stitches_at(self, square: Square) -> [Stitch] {
  claim every stitch: Stitch {
    result.has(stitch) == (stitch.square == square and is_part_of(stitch, @strands))
  }

  @index.squares.get(square) else []
}

pub fn Weave.is_crossing(self, square: Square) -> Bool {
  claim result == is_crossing_in(square, @strands)

  @stitches_at(square).size > 1
}

pub fn Weave.has(self, id: StrandId) -> Bool {
  claim result == any strand in @strands { strand.id == id }

  @strands.any(strand => strand.id == id)
}

pub fn Weave.top_at(self, square: Square) -> read Strand? {
  top = try @stitches_at(square).max_by(stitch => stitch.height)
  @strands.first_where(strand => strand.stitches.has(top))
}

// Returns none if the stitch crosses nothing.
fn Weave.side_of(self, stitch: Stitch) -> Side? {
  claim result == side_on(stitch, @strands)

  here = @stitches_at(stitch.square)
  if here.any(other => other.height > stitch.height) { return :under }
  if here.any(other => other.height < stitch.height) { return :over }
  none
}

// The grip that a strand has here, or would have: 2 for each wrap, and 1 for each change between
// over and under.
pub fn Weave.grip(self, strand: Strand) -> Int {
  claim result == grip_on(strand, @strands)

  grip_of_wrap * strand.wraps() + changes(strand.stitches.filter_map(stitch => @side_of(stitch)))
}

fn changes(sides: [Side]) -> Int {
  claim result == changes_in(sides)

  var count = 0
  for at in 1..sides.size {
    if sides[at] != sides[at - 1] { count += 1 }
  }

  count
}

fn Weave.has_room_for(self, strand: Strand) -> Bool {
  claim result == fits_among(strand, @strands)

  strand.stitches.all(stitch => @stitches_at(stitch.square).all(other => stitch.crosses(other)))
}

// Hangs a strand in the tree. Returns false if it lacks the grip to stay, or runs into another
// strand without crossing it.
pub fn Weave.add(edit self, strand: Strand) -> Bool {
  proved require keeps_to_fresh_air(strand.stitches)
  claim result == can_hang(strand, old @strands)
  claim @strands == if result { old @strands + [strand] } else { old @strands }

  if @grip(strand) < grip_to_stay or not @has_room_for(strand) { return false }
  @index.add_all(strand.stitches)
  @strands.push(strand)
  true
}

// Nothing has to be hung again, since age has no bearing on what holds a strand up.
pub fn Weave.set_dries_at(edit self, at: Int, dries_at: MonotonicTime) {
  proved require 0 <= at < @strands.size
  claim @strands.size == old @strands.size and all_lie_on(old @strands, @strands)
  claim @strands[at].dries_at == dries_at
  claim every other in 0..@strands.size { other == at or @strands[other] == (old @strands)[other] }

  spec before = @strands
  @strands[at].dries_at = dries_at
  proof age_is_no_support(before, @strands)
}

// Hangs as many of these strands as will stay up. One only counts as support once it's up itself,
// so loose strands can't hold each other.
pub fn hang(strands: [Strand]) -> Weave {
  proved require every strand in strands { keeps_to_fresh_air(strand.stitches) }
  claim every strand in result.strands { strands.has(strand) }

  // **Nothing falls without a cause.** A strand is left out only if it can't hang from the rest.
  claim every strand in strands {
    result.strands.has(strand) or not can_hang(strand, result.strands)
  }

  var weave = Weave(), waiting = copy strands
  loop {
    invariant every strand in waiting { strands.has(strand) }
    invariant every strand in strands { weave.strands.has(strand) or waiting.has(strand) }

    loose = weave.add_each(waiting)
    if loose.size == waiting.size { return weave }
    waiting = loose
  }
}

// Tries each strand once, and returns those that didn't stay.
fn Weave.add_each(edit self, strands: [Strand]) -> List<Strand> {
  proved require every strand in strands { keeps_to_fresh_air(strand.stitches) }
  claim every strand in @strands { (old @strands).has(strand) or strands.has(strand) }
  claim every strand in old @strands { @strands.has(strand) }
  claim every strand in result { strands.has(strand) }
  claim every strand in strands { @strands.has(strand) or result.has(strand) }
  claim if result.size == strands.size {
    every strand in result { not can_hang(strand, @strands) }
  }

  var loose = List<Strand>()
  for at, next in strands {
    invariant if loose.size == at {
      every strand in loose { not can_hang(strand, @strands) }
    }

    if not @add(next) { loose.push(next) }
  }

  loose
}

// What's left once a strand is pulled out.
pub fn Weave.without(self, id: StrandId) -> Weave {
  claim every strand in result.strands { strand.id != id and @strands.has(strand) }
  claim every strand in @strands {
    strand.id == id or result.strands.has(strand) or not can_hang(strand, result.strands)
  }

  hang(@strands.filter(strand => strand.id != id))
}

// The strands that are here and not in `after`, oldest first.
pub fn Weave.lost_in(self, after: Weave) -> List<Strand> {
  claim every strand: Strand {
    result.has(strand) == (@strands.has(strand) and not after.has(strand.id))
  }

  @strands.filter(strand => not after.has(strand.id)).sorted_by(strand => strand.id)
}

// **Every strand leads back to a twig,** through strands that it crosses, that those cross, and so
// on.
pub proof fn every_strand_leads_to_a_twig(weave: Weave) {
  claim every at in 0..weave.strands.size { leads_to_twig(weave.strands, at) }
}

pub spec fn leads_to_twig(strands: [Strand], at: Int) -> Bool {
  decreases at

  0 <= at < strands.size
    and (strands[at].tail is not none or strands[at].tip is not none or any earlier in 0..at {
      touches(strands[at], strands[earlier]) and leads_to_twig(strands, earlier)
    })
}

// **Nothing hangs in midair.** Take any group of strands that has no wrap and touches no strand
// outside it. However well they're woven together, none of them is in the tree.
pub proof fn no_group_holds_itself_up(weave: Weave, group: [Strand]) {
  require is_adrift(group, weave.strands)
  claim every strand in weave.strands { not group.has(strand) }

  none_among_first(weave, group, weave.strands.size)
}

proof fn none_among_first(weave: Weave, group: [Strand], count: Int) {
  require 0 <= count <= weave.strands.size, is_adrift(group, weave.strands)
  claim every at in 0..count { not group.has(weave.strands[at]) }
  decreases count

  if count > 0 { none_among_first(weave, group, count - 1) }
}

pub spec fn is_adrift(group: [Strand], strands: [Strand]) -> Bool {
  every member in group {
    member.tail is none and member.tip is none and every other in strands {
      if touches(member, other) { group.has(other) }
    }
  }
}

pub spec fn touches(a: Strand, b: Strand) -> Bool {
  any mine in a.stitches {
    any theirs in b.stitches { mine.square == theirs.square }
  }
}
