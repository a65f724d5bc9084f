// The grass that hangs in the tree, and what holds it up. `Weave.add` is the only way in, so when
// some strands go, the rest are hung again from the twigs outward.
import ./strand { Stitch, Strand, StrandId }
import ./tree { Square }

pub const grip_of_wrap = 2
pub const grip_to_stay = 2

type Side = over | under

pub type Weave {
  pub readonly strands: List<Strand> = [],  // each is held up by those before it
  stitches: Map<Square, List<Stitch>> = Map(),
}

pub fn Weave.new() -> Weave { Weave {} }

pub fn Weave.stitches_at(self, square: Square) -> [Stitch] { @stitches.get(square) else [] }

pub fn Weave.has(self, id: StrandId) -> Bool { @strands.any(strand => strand.id == id) }

// Returns none if the stitch crosses nothing.
fn Weave.side_of(self, stitch: Stitch) -> Side? {
  here = @stitches_at(stitch.square)
  if here.any(other => other.height > stitch.height) { return :under }
  if here.any(other => other.height < stitch.height) { return :over }
  none
}

// The grip that a strand has here, or would have: 2 for each wrap, and 1 for each change between
// over and under.
pub fn Weave.grip(self, strand: Strand) -> Int {
  grip_of_wrap * strand.wraps() + changes(strand.stitches.filter_map(stitch => @side_of(stitch)))
}

fn changes(sides: [Side]) -> Int {
  var count = 0
  for at in 1..sides.size {
    if sides[at] != sides[at - 1] { count += 1 }
  }

  count
}

fn Weave.has_room_for(self, strand: Strand) -> Bool {
  strand.stitches.all(stitch => @stitches_at(stitch.square).all(other => stitch.crosses(other)))
}

// Hangs a strand in the tree. Returns false if it lacks the grip to stay, or runs into another
// strand without crossing it.
pub fn Weave.add(edit self, strand: Strand) -> Bool {
  if @grip(strand) < grip_to_stay or not @has_room_for(strand) { return false }
  for stitch in strand.stitches { @stitches.get_or_insert(stitch.square, []).push(stitch) }
  @strands.push(strand)
  true
}

// Hangs as many of these strands as will stay up. One only counts as support once it's up itself,
// so loose strands can't hold each other.
pub fn hang(strands: [Strand]) -> Weave {
  var weave = Weave(), waiting = copy strands
  loop {
    var loose = List<Strand>()
    for strand in waiting {
      if not weave.add(strand) { loose.push(strand) }
    }

    if loose.size == waiting.size { return weave }
    waiting = loose
  }
}

// What's left once a strand is pulled out.
pub fn Weave.without(self, id: StrandId) -> Weave {
  hang(@strands.filter(strand => strand.id != id))
}

// The strands that are here and not in `after`, oldest first.
pub fn Weave.lost_in(self, after: Weave) -> List<Strand> {
  @strands.filter(strand => not after.has(strand.id)).sorted_by(strand => strand.id)
}
