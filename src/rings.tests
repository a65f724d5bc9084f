import ./cloth { dawn }
import ./nests { left_wall, ring, woven }
import ./strand { Stitch }
import ./tree { Twig }
import ./weave { hang }

fn names(squares: [Square]) -> Text { squares.map(square => "{square}").join(" ") }

test "the bare tree has no ring, and nor does one with a gap or no space for a bird" {
  line = each("fetch start b4 s 5 e 6 n 3 done", "fetch start b4 s 5 e 2 n 4 wrap")
  expect find(Weave()).is_empty() and find(woven([line]).weave).is_empty()
}

test "the edge of the grid isn't a wall" {
  expect find(woven(["fetch start b4 s 4 w 3 done"]).weave).is_empty()
}

test "a bare ring is thin all round, but for its twig" {
  weave = woven([ring]).weave
  [found] = find(weave) else panic("not one ring")
  expect found.room.size == 20 and "{middle(found.room)}" == "d7"
  expect found.thin_spots.size == 13 and found.crossings(weave) == 0
  expect found.green_and_dry(weave, dawn) == (13, 0)
  expect found.green_and_dry(weave, dawn + 20m) == (0, 13)
}

test "a woven wall adds crossings, takes room and keeps out the air" {
  weave = woven([ring, left_wall]).weave
  [found] = find(weave) else panic("not one ring")
  expect found.room.size == 16 and found.crossings(weave) == 4
  expect names(found.thin_spots) == "c10 d10 e10 f10 g6 g7 g8 g9"
  expect lining(found.room, weave).size == 2
  expect is_closed(found.room, weave) and not is_closed(found.room, weave.without(1))
}

test "a wall between two rings isn't thin" {
  found = find(woven([ring, "fetch start b13 s 5 w 2 done"]).weave)
  expect found.map(each_ring => each_ring.room.size) == [20, 8]
  expect names(found[1].thin_spots) == "c13 d13 e13 f13 g11 g12"
}

type Tuft = Int where 0 <= it < 30

// The model lets the air in from the edges of the grid, until it gets no further.
test "the rooms are the places that fit a bird and that the air can't reach" (
  gaps: List<Tuft>,
  tufts: List<Tuft>,
) {
  // A patch of 5 by 6 under a branch has a border with some gaps, and some tufts inside.
  var grass = List<Square>()
  for at in 0..30 {
    is_border = at % 6 == 0 or at % 6 == 5 or at >= 24
    if tufts.first_items(5).has(at) or (is_border and not gaps.first_items(2).has(at)) {
      grass.push(Square { row: 2 + at / 6, column: 2 + at % 6 })
    }
  }

  stitches = grass.map(square => Stitch { square, course: :across, height: 0 })
  tail = Twig.of(Square { row: 1, column: 2 })
  weave = hang([Strand { id: 1, weaver: "ann", dries_at: dawn, tail, stitches, tip: none }])

  var air = Set<(Int, Int)>(), size = -1
  while air.size != size {
    size = air.size
    for row in 2..=7 {
      for column in 1..=8 {
        is_reached = row == 7
          or column == 1
          or column == 8
          or [(0, 1), (1, 0), (0, -1), (-1, 0)].any(((y, x)) => air.has((row + y, column + x)))
        if is_reached and not grass.has(Square { row, column }) { air.add((row, column)) }
      }
    }
  }

  rooms = find(weave).map(found => found.room)
  expect rooms.all(room => is_closed(room, weave))
  for row in 2..6 {
    for column in 2..7 {
      block = [(0, 0), (0, 1), (1, 0), (1, 1)].map(((y, x)) => Square {
        row: row + y,
        column: column + x,
      })

      if block.any(square => grass.has(square)) { continue }
      expect rooms.count(room => room.has(block[0])) == if air.has((row, column)) { 0 } else { 1 }
    }
  }
}
