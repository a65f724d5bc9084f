// Finds the rings in the weave, and measures their walls. A ring is a room of empty squares that
// grass and twigs close in on every side, with space for a bird.
import ./strand { Strand }
import ./tree { Direction, Square, are_side_by_side, columns, rows }
import ./weave { Weave, is_crossing_in, touches }

// A wall's crossings count if they're this close to the room. That reaches the outer strand of a
// double wall, whose binding has to turn on the inside.
const wall_depth = 3

// The room's squares are in reading order. `thin_spots` is where one square of grass is all that
// keeps out the open air.
pub data Ring { room: List<Square>, thin_spots: List<Square> }

spec fn is_filled(square: Square, strands: [Strand]) -> Bool {
  square.is_twig() or any strand in strands {
    any stitch in strand.stitches { stitch.square == square }
  }
}

// The room is empty and clear of the grid's edge, and all that's beside it is twig or grass.
pub spec fn is_walled_in(room: [Square], strands: [Strand]) -> Bool {
  every square in room {
    not is_filled(square, strands)
      and 0 < square.row < rows - 1
      and 0 < square.column < columns - 1
      and every next: Square {
        if are_side_by_side(square, next) { room.has(next) or is_filled(next, strands) }
      }
  }
}

// No air gets to the room, since it lies within some closed space, which may be wider.
pub spec fn is_sheltered(room: [Square], strands: [Strand]) -> Bool {
  any space: List<Square> { encloses(space, room, strands) }
}

spec fn encloses(space: [Square], room: [Square], strands: [Strand]) -> Bool {
  is_walled_in(space, strands) and every square in room { space.has(square) }
}

fn is_empty(square: Square, weave: Weave) -> Bool {
  claim result == not is_filled(square, weave.strands)

  not square.is_twig() and weave.stitches_at(square).is_empty()
}

// Whether the room is still empty, and still has no way out.
pub fn is_closed(room: [Square], weave: Weave) -> Bool {
  claim result == is_walled_in(room, weave.strands)

  room.all(
    square => is_empty(square, weave) and Direction.all.all(way => {
      square.next(way) is some(next) and (not is_empty(next, weave) or room.has(next))
    })
  )
}

// Whether an empty room has a way out to the open air.
pub fn lets_air_in(room: [Square], weave: Weave) -> Bool {
  claim result == not is_sheltered(room, weave.strands)

  not is_closed(space_around(room, weave).keys(), weave)
}

pub fn find(weave: Weave) -> List<Ring> {
  var seen = Set<Square>(), open_air = Set<Square>(), rooms = List<List<Square>>()
  for row in 0..rows {
    for column in 0..columns {
      square = Square { row, column }
      if not is_empty(square, weave) or seen.has(square) { continue }
      space = space_around([square], weave)
      seen.add_all(space)
      if space.any(part => part.neighbors().size < 4) {
        open_air.add_all(space)
      } else if fits_a_bird(space) {
        rooms.push(space.keys().sorted_by(part => (part.row, part.column)))
      }
    }
  }

  rooms.map(room => Ring {
    room,
    thin_spots: rim(room).filter(square => {
      square.neighbors().size < 4 or square.neighbors().any(next => open_air.has(next))
    }),
  })
}

spec fn has_spread(square: Square, space: Set<Square>, strands: [Strand]) -> Bool {
  every next: Square {
    if are_side_by_side(square, next) { space.has(next) or is_filled(next, strands) }
  }
}

spec fn keeps_within_walls(space: Set<Square>, starts: [Square], strands: [Strand]) -> Bool {
  every closed: List<Square> {
    if encloses(closed, starts, strands) {
      every square in space { closed.has(square) }
    }
  }
}

// All the empty squares that can be reached from some empty ones.
fn space_around(starts: [Square], weave: Weave) -> Set<Square> {
  // It spreads until grass or twigs stop it, and no further.
  claim every square in starts { result.has(square) }
  claim every square in result { has_spread(square, result, weave.strands) }
  claim keeps_within_walls(result, starts, weave.strands)

  var space = Set.of(starts), frontier = copy starts
  while frontier.pop() is some(square) {
    invariant every part in frontier { space.has(part) }
    invariant every part in space { frontier.has(part) or has_spread(part, space, weave.strands) }
    invariant keeps_within_walls(space, starts, weave.strands)

    neighbors = square.neighbors()
    for at, next in neighbors {
      invariant keeps_within_walls(space, starts, weave.strands)
      invariant every done in neighbors[..at] { space.has(done) or is_filled(done, weave.strands) }
      invariant every part in space {
        part == square or frontier.has(part) or has_spread(part, space, weave.strands)
      }

      if is_empty(next, weave) and space.add(next) { frontier.push(next) }
    }
  }

  space
}

// A bird needs two squares by two. Anything narrower is just a gap in the weave.
fn fits_a_bird(space: Set<Square>) -> Bool {
  space.any(corner => [(0, 1), (1, 0), (1, 1)].all(((down, right)) => {
    Square.at(corner.row + down, corner.column + right) is some(square) and space.has(square)
  }))
}

spec fn is_beside(square: Square, room: [Square]) -> Bool {
  any inside in room { are_side_by_side(inside, square) }
}

// The squares of grass that line a closed room, in reading order.
fn rim(room: [Square]) -> List<Square> {
  claim every square: Square {
    result.has(square)
      == (is_beside(square, room) and not room.has(square) and not square.is_twig())
  }

  claim every square in result { result.count_of(square) == 1 }

  inside = Set.of(room)
  around = Set.of(room.flat_map(square => square.neighbors()))
  prove every part in room {
    every next in part.neighbors() { around.has(next) }
  }

  prove every square: Square { around.has(square) == is_beside(square, room) }
  squares = around.filter(square => not inside.has(square) and not square.is_twig()).keys()
  prove every square in squares { squares.count_of(square) == 1 }
  squares.sorted_by(square => (square.row, square.column))
}

spec fn lines(strand: Strand, room: [Square]) -> Bool {
  any stitch in strand.stitches { is_beside(stitch.square, room) }
}

// The strands that line a closed room.
pub fn lining(room: [Square], weave: Weave) -> List<Strand> { strands_on(Set.of(rim(room)), weave) }

// How many of the squares that line a closed room this weaver's strands lie on, on top or beneath.
pub spec fn share_of(weaver: Str, room: [Square], strands: [Strand]) -> Int {
  rim(room).count(square => has_woven(weaver, square, strands))
}

pub fn shares(weavers: [Text], room: [Square], weave: Weave) -> List<Int> {
  claim result.size == weavers.size
  claim every at, weaver in weavers { result[at] == share_of(weaver, room, weave.strands) }

  squares = rim(room)
  liners = strands_on(Set.of(squares), weave)
  var counts = List<Int>()
  for at, weaver in weavers {
    invariant counts.size == at
    invariant every done in 0..at { counts[done] == share_of(weavers[done], room, weave.strands) }

    proof count_same(
      squares,
      square => has_woven(weaver, square, liners),
      square => has_woven(weaver, square, weave.strands),
    )
    counts.push(squares.count(square => has_woven(weaver, square, liners)))
  }

  counts
}

fn has_woven(weaver: Str, square: Square, strands: [Strand]) -> Bool {
  claim result == any strand in strands {
    strand.weaver == weaver and any stitch in strand.stitches { stitch.square == square }
  }

  strands.any(strand => strand.weaver == weaver and strand.has(square))
}

// The strands that lie on any of these squares, on top or beneath.
fn strands_on(squares: Set<Square>, weave: Weave) -> List<Strand> {
  claim every strand: Strand {
    result.has(strand)
      == (weave.strands.has(strand)
        and any stitch in strand.stitches { squares.has(stitch.square) })
  }

  weave.strands.filter(strand => strand.stitches.any(stitch => squares.has(stitch.square)))
}

fn squares_of(strands: [Strand]) -> Set<Square> {
  claim every square: Square {
    result.has(square) == any strand in strands { strand.has(square) }
  }

  Set.of(strands.flat_map(strand => strand.stitches.map(stitch => stitch.square)))
}

// The square that a room is known by, where a lodger sits.
pub fn middle(room: [Square]) -> Square {
  row = room.sum(square => Int(square.row)) / room.size
  column = room.sum(square => Int(square.column)) / room.size
  room.min_by(square => (square.row - row).abs() + (square.column - column).abs())
    else panic("a room has squares")
}

pub fn Ring.distance(self, from: Square) -> Int {
  claim every square in @room { result <= square.distance(from) }
  claim any square in @room { result == square.distance(from) }

  @room.map(square => square.distance(from)).min() else panic("a room has squares")
}

// It lines the room, or crosses a strand that does.
spec fn is_wall_strand(strand: Strand, room: [Square], strands: [Strand]) -> Bool {
  lines(strand, room) or any liner in strands { lines(liner, room) and touches(strand, liner) }
}

fn wall_strands(room: [Square], weave: Weave) -> List<Strand> {
  claim if is_walled_in(room, weave.strands) {
    every strand: Strand {
      result.has(strand)
        == (weave.strands.has(strand) and is_wall_strand(strand, room, weave.strands))
    }
  }

  liners = lining(room, weave)
  lined = squares_of(liners)
  prove every liner in liners {
    every stitch in liner.stitches { lined.has(stitch.square) }
  }

  walls = strands_on(lined, weave)
  prove every liner in liners { walls.has(liner) }
  prove every liner in liners {
    every strand in weave.strands {
      if touches(strand, liner) { walls.has(strand) }
    }
  }

  walls
}

spec fn is_near(square: Square, room: [Square]) -> Bool {
  any inside in room {
    -3 <= inside.row - square.row <= 3 and -3 <= inside.column - square.column <= 3
  }
}

spec fn is_wall_crossing(square: Square, room: [Square], strands: [Strand]) -> Bool {
  is_crossing_in(square, strands)
    and is_near(square, room)
    and any strand in strands { strand.has(square) and is_wall_strand(strand, room, strands) }
}

pub fn Ring.crossings(self, weave: Weave) -> Int {
  // **A ring is judged by its own walls.** Each crossing in them counts once, and no other does.
  claim if is_walled_in(@room, weave.strands) {
    any counted: Set<Square> {
      result == counted.size and every square: Square {
        counted.has(square) == is_wall_crossing(square, @room, weave.strands)
      }
    }
  }

  walls = squares_of(wall_strands(@room, weave))
  prove if is_walled_in(@room, weave.strands) {
    every square: Square {
      walls.has(square) == any strand in weave.strands {
        strand.has(square) and is_wall_strand(strand, @room, weave.strands)
      }
    }
  }

  counted = walls.filter(square => weave.is_crossing(square) and @distance(square) <= wall_depth)
  prove every square: Square {
    counted.has(square)
      == (walls.has(square) and is_crossing_in(square, weave.strands) and is_near(square, @room))
  }

  prove if is_walled_in(@room, weave.strands) {
    every square: Square {
      counted.has(square) == is_wall_crossing(square, @room, weave.strands)
    }
  }

  counted.size
}

// How many of the squares that line the room are green on top, and how many are dry.
pub fn Ring.green_and_dry(self, weave: Weave, now: MonotonicTime) -> (Int, Int) {
  tops = rim(@room).map(square => weave.top_at(square) else panic("a ring's rim is grass"))
  dry = tops.count(strand => strand.is_dry(now))
  (tops.size - dry, dry)
}
