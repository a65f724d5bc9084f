// For tests: straight strands on a small loom, and a slow model of what stays up. The model is
// written from the rules in README.md, and calls nothing in weave.stet.
import ./strand { Stitch, Strand }
import ./tree { Square, Twig }

const loom_size = 4

pub const dawn = MonotonicTime.distant_past()

pub fn at(name: Str) -> Square { Square.parse(name) else panic("no such square") }

pub type Ends = loose | one_wrap | two_wraps

// A strand that runs right across the loom. `is_over` is only read for a weft.
pub data Thread { ends: Ends, is_over: [Bool; loom_size] = [false; loom_size] }

pub data Loom { warps: [Thread; loom_size], wefts: [Thread; loom_size] }

// The warps are strands 0 to 3, and the wefts 4 to 7.
pub fn Loom.strands(self) -> List<Strand> {
  var strands = List<Strand>()
  for column, warp in @warps {
    stitches = List.filled_by(loom_size, row => {
      Stitch { square: loom_square(row, column), course: :upright, height: 0 }
    })

    strands.push(strand_of(strands.size, warp.ends, stitches))
  }

  for row, weft in @wefts {
    stitches = List.filled_by(loom_size, column => {
      height = if weft.is_over[column] { 1 } else { -1 }
      Stitch { square: loom_square(row, column), course: :across, height }
    })

    strands.push(strand_of(strands.size, weft.ends, stitches))
  }

  strands
}

fn loom_square(row: Int, column: Int) -> Square { Square { row: row + 2, column: column + 2 } }

fn strand_of(id: Int, ends: Ends, stitches: List<Stitch>) -> Strand {
  twig = Twig.of(Square { row: 1, column: 2 })
  Strand {
    id,
    weaver: "ann",
    dries_at: dawn + 20m,
    tail: if ends is :loose { none } else { twig },
    stitches,
    tip: if ends is :two_wraps { twig } else { none },
  }
}

// Over one and under the next, with the warps' ends as given and the wefts loose.
pub fn plain_weave(warp_ends: [Ends; loom_size]) -> Loom {
  odd = Thread { ends: :loose, is_over: [true, false, true, false] }
  even = Thread { ends: :loose, is_over: [false, true, false, true] }
  var warps = [Thread { ends: :loose }; loom_size]
  for column, ends in warp_ends { warps[column].ends = ends }

  Loom { warps, wefts: [odd, even, odd, even] }
}

pub fn ids(strands: [Strand]) -> List<Int> { strands.map(strand => strand.id).sorted() }

pub fn model_grip(strand: Strand, holders: [Strand]) -> Int {
  var pattern = ""
  for stitch in strand.stitches {
    for holder in holders {
      if holder.id == strand.id { continue }
      other = holder.stitches.first_where(other => other.square == stitch.square) else continue
      pattern.add(if stitch.height > other.height { "o" } else { "u" })
    }
  }

  2 * [strand.tail, strand.tip].count(end => end is not none)
    + pattern.count("ou")
    + pattern.count("uo")
}

pub fn model_standing(strands: [Strand]) -> List<Strand> {
  var standing = List<Strand>()
  loop {
    next = strands.filter(strand => model_grip(strand, standing) >= 2)
    if next.size == standing.size { return standing }
    standing = next
  }
}
