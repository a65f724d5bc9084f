import random
import ./cloth { dawn, ids }
import ./nests { left_wall, ring, woven }
import ./strand { Stitch }
import ./survey { Survey, survey }
import ./tree { Twig }
import ./weave { hang }

fn names(squares: [Square]) -> Text { squares.map(square => "{square}").join(" ") }

test "the bare tree has no ring, and nor does one with a gap or no space for a bird" {
  line = each("fetch start b4 s 5 e 6 n 3 done", "fetch start b4 s 5 e 2 n 4 wrap")
  expect find(Weave()).is_empty() and find(woven([line]).weave).is_empty()
}

test "the edge of the grid isn't a wall" {
  expect find(woven(["fetch start b4 s 4 w 3 done"]).weave).is_empty()
}

test "a bare ring is thin all round, but for its twig" {
  weave = woven([ring]).weave
  [found] = find(weave) else panic("not one ring")
  expect found.room.size == 20 and "{middle(found.room)}" == "d7"
  expect found.thin_spots.size == 13 and found.crossings(weave) == 0
  expect found.green_and_dry(weave, dawn) == (13, 0)
  expect found.green_and_dry(weave, dawn + 20m) == (0, 13)
}

test "a woven wall adds crossings, takes room and keeps out the air" {
  weave = woven([ring, left_wall]).weave
  [found] = find(weave) else panic("not one ring")
  expect found.room.size == 16 and found.crossings(weave) == 4
  expect names(found.thin_spots) == "c10 d10 e10 f10 g6 g7 g8 g9"
  expect lining(found.room, weave).size == 2
  expect is_closed(found.room, weave) and not is_closed(found.room, weave.without(1))
}

test "a wall between two rings isn't thin" {
  found = find(woven([ring, "fetch start b13 s 5 w 2 done"]).weave)
  expect found.map(each_ring => each_ring.room.size) == [20, 8]
  expect names(found[1].thin_spots) == "c13 d13 e13 f13 g11 g12"
}

test "a wall on the edge of the grid is thin" {
  [found] = find(woven(["fetch start b1 s 3 e 3 n 2 wrap"]).weave) else panic("not one ring")
  expect names(found.thin_spots) == "c1 c4 d1 d4 e2 e3"
}

test "a crossing counts if it's on a wall strand, and within 3 squares of the room" {
  (warp, weft, count) = each(
    ("fetch start b12 s 2 done", "fetch start b13 s w o done", 0),
    ("fetch start b13 s 2 done", "fetch start b14 s w o done", 0),
    // These wefts go on to cross the ring at c10.
    ("fetch start b12 s 2 done", "fetch start b13 s w o w w u done", 2),
    ("fetch start b13 s 2 done", "fetch start b14 s w o w 2 w u done", 1),
  )
  weave = woven([ring, warp, weft]).weave
  expect find(weave)[0].crossings(weave) == count
}

test "a strand that crosses the lining is a wall strand, however far away it crosses" {
  // The room is c5 to d6. Strand 3 crosses its floor at e14, and comes back to cross 4 at f9.
  weave = woven([
    "fetch start b4 s 3 e 12 n 2 wrap",
    "fetch start b7 s 2 s o done",
    "fetch start b14 s 2 s o s w 6 done",
    "fetch start k9 n 4 n o done",
  ]).weave
  expect find(weave)[0].crossings(weave) == 2
}

type Tuft = Int where 0 <= it < 30

// The model lets the air in from the edges of the grid, until it gets no further.
test "the rooms are the places that fit a bird and that the air can't reach" (
  gaps: List<Tuft>,
  tufts: List<Tuft>,
) {
  // A patch of 5 by 6 under a branch has a border with some gaps, and some tufts inside.
  var grass = List<Square>()
  for at in 0..30 {
    is_border = at % 6 == 0 or at % 6 == 5 or at >= 24
    if tufts.first_items(5).has(at) or (is_border and not gaps.first_items(2).has(at)) {
      grass.push(Square { row: 2 + at / 6, column: 2 + at % 6 })
    }
  }

  stitches = grass.map(square => Stitch { square, course: :across, height: 0 })
  tail = Twig.of(Square { row: 1, column: 2 })
  weave = hang([Strand { id: 1, weaver: "ann", dries_at: dawn, tail, stitches, tip: none }])

  var air = Set<(Int, Int)>(), size = -1
  while air.size != size {
    size = air.size
    for row in 2..=7 {
      for column in 1..=8 {
        is_reached = row == 7
          or column == 1
          or column == 8
          or [(0, 1), (1, 0), (0, -1), (-1, 0)].any(((y, x)) => air.has((row + y, column + x)))
        if is_reached and not grass.has(Square { row, column }) { air.add((row, column)) }
      }
    }
  }

  rooms = find(weave).map(found => found.room)
  expect rooms.all(room => is_closed(room, weave))
  for row in 2..6 {
    for column in 2..7 {
      block = [(0, 0), (0, 1), (1, 0), (1, 1)].map(((y, x)) => Square {
        row: row + y,
        column: column + x,
      })

      if block.any(square => grass.has(square)) { continue }
      expect rooms.count(room => room.has(block[0])) == if air.has((row, column)) { 0 } else { 1 }
    }
  }
}

// Lays straight strands, green and dry, in a patch of 12 by 12 that's often at an edge. They're
// cut wherever they meet a twig, and each is given a wrap so that it stays up.
fn criss_cross(edit luck: random.Rng) -> Weave {
  top = (luck.below(17) - 4).clamp(0, rows - 12)
  left = (luck.below(41) - 8).clamp(0, columns - 12)
  var weave = Weave()
  for id in 0..4 + luck.below(16) {
    is_across = id % 2 == 0
    line = if id < 4 { 11 * (id / 2) } else { luck.below(12) }  // The first four are its border.
    var stitches = List<Stitch>()
    for along in luck.below(3)..12 - luck.below(3) {
      (row, column) = if is_across { (line, along) } else { (along, line) }
      square = Square { row: top + row, column: left + column }
      if square.is_twig() { continue }
      height = if is_across { 2 * luck.below(2) - 1 } else { 0 }
      stitches.push(Stitch { square, course: if is_across { :across } else { :upright }, height })
    }

    dries_at = if luck.chance(0.5) { dawn } else { dawn + 20m }
    tail = Twig.of(Square { row: 1, column: 2 })
    _ = weave.add(Strand { id, weaver: "ann", dries_at, tail, stitches, tip: none })
  }

  weave
}

fn measure(weave: Weave) -> List<Survey> {
  find(weave).map(found => {
    (green, dry) = found.green_and_dry(weave, dawn)
    Survey {
      room: found.room,
      thin_spots: found.thin_spots,
      crossings: found.crossings(weave),
      green,
      dry,
      lining: ids(lining(found.room, weave)),
    }
  })
}

test "rings anywhere in the tree are found and measured as the model says" {
  set_time_limit(120s)
  var luck = random.new(1), measured = List<Survey>()
  for _ in 0..400 {
    weave = criss_cross(edit luck)
    expected = survey(weave.strands, dawn)
    expect measure(weave) == expected
    measured.append(expected)
  }

  // The weaves had enough rings to mean something, and walls on each edge of the grid.
  spots = measured.flat_map(it => it.thin_spots)
  expect measured.size > 100 and measured.any(it => it.thin_spots.is_empty())
  expect [0, 19].all(row => spots.any(spot => spot.row == row))
  expect [0, 35].all(column => spots.any(spot => spot.column == column))
}
