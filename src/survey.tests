// For tests: a slow model of the rings in a weave and their measures. It's written from the rules
// in README.md and NOTES.md, and calls nothing in rings.stet or weave.stet.
import ./strand { Strand }
import ./tree { Square }

// Squares are in reading order, and so are the rooms.
pub data Survey {
  room: List<Square>,
  thin_spots: List<Square>,
  crossings: Int,
  green: Int,
  dry: Int,
  lining: List<Int>,
}

const grid = List.filled_by(20 * 36, at => Square { row: at / 36, column: at % 36 })

fn place(square: Square) -> Int { square.row * 36 + square.column }

fn is_on_edge(square: Square) -> Bool { square.row is 0 | 19 or square.column is 0 | 35 }

fn is_beside(a: Square, b: Square) -> Bool {
  (a.row - b.row).abs() + (a.column - b.column).abs() == 1
}

// Numbers each empty square by the first square that it's joined to. The others get none.
fn spaces(layers: [List<Layer>]) -> List<Int?> {
  var labels = grid.map(square => {
    if square.is_twig() or not layers[place(square)].is_empty() {
      none
    } else {
      some(place(square))
    }
  })

  loop {
    before = copy labels
    for at in 0..grid.size {
      if at % 36 > 0 { join(edit labels, at, at - 1) }
      if at >= 36 { join(edit labels, at, at - 36) }
    }

    if labels == before { return labels }
  }
}

fn join(edit labels: List<Int?>, a: Int, b: Int) {
  if labels[a] is some(one) and labels[b] is some(other) {
    labels[a] = min(one, other)
    labels[b] = min(one, other)
  }
}

data Layer { id: Int, height: Int, is_dry: Bool }

pub fn survey(strands: [Strand], now: MonotonicTime) -> List<Survey> {
  var layers = List.filled(grid.size, List<Layer>())
  for strand in strands {
    for stitch in strand.stitches {
      layer = Layer { id: strand.id, height: stitch.height, is_dry: now >= strand.dries_at }
      layers[place(stitch.square)].push(layer)
    }
  }

  labels = spaces(layers)
  open =
    Set.of(grid.filter(square => is_on_edge(square)).filter_map(square => labels[place(square)]))
  air = grid.filter(square => labels[place(square)] is some(label) and open.has(label))
  grass = grid.filter(square => not layers[place(square)].is_empty())

  var surveys = List<Survey>()
  for label in 0..grid.size {
    if labels[label] != label or open.has(label) { continue }
    room = grid.filter(square => labels[place(square)] == label)
    if not room.any(corner => [1, 36, 37].all(step => labels[place(corner) + step] == label)) {
      continue
    }

    wall = grass.filter(square => room.any(inside => is_beside(square, inside)))
    tops = wall.filter_map(square => layers[place(square)].sorted_by(layer => layer.height).last())
    lining = Set.of(wall.flat_map(square => layers[place(square)].map(layer => layer.id)))
    var wall_strands = copy lining
    for here in layers {
      if here.any(layer => lining.has(layer.id)) { wall_strands.extend(here.map(it => it.id)) }
    }

    surveys.push(Survey {
      room,
      thin_spots: wall.filter(square => is_on_edge(square) or air.any(it => is_beside(square, it))),
      crossings: grass.count(square => {
        layers[place(square)] is [one, other]
          and (wall_strands.has(one.id) or wall_strands.has(other.id))
          and room.any(inside => {
            (inside.row - square.row).abs() <= 3 and (inside.column - square.column).abs() <= 3
          })
      }),
      green: tops.count(top => not top.is_dry),
      dry: tops.count(top => top.is_dry),
      lining: lining.keys().sorted(),
    })
  }

  surveys
}
