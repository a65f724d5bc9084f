import ./cloth { Loom, Thread, dawn, ids, model_grip, model_standing, plain_weave }
import ./strand { Stitch }
import ./tree { Square, Twig }

fn bare_row(from: Int, length: Int) -> List<Stitch> {
  List.filled_by(length, at => {
    Stitch { square: Square { row: 2, column: from + at }, course: :across, height: 0 }
  })
}

test "a tight weave takes a breeze, and slides apart in a gust that finds its loose wefts" {
  weave = hang(plain_weave([:one_wrap; 4]).strands())
  expect Wind.breeze.blow(weave, dawn).strands.size == 8
  expect Wind.gust.blow(weave, dawn).strands.is_empty()
}

test "a long bare strand holds while it's green, and snaps once it's dry" {
  twig = Twig.of(Square { row: 1, column: 2 })
  length = each(7, 8)
  stitches = bare_row(0, length)
  weave =
    hang([Strand { id: 1, weaver: "ann", dries_at: dawn + 1m, tail: twig, stitches, tip: twig }])
  expect Wind.gust.blow(weave, dawn).has(1)
  expect Wind.gust.blow(weave, dawn + 1m).has(1) == (length == 7)
  expect Wind.breeze.blow(weave, dawn + 1m).has(1)
}

// The proofs hold for any numbers in the table, so these two tests have those of README.md.
test "a breeze asks for 3 grip, a gust 4 and a gale 5" {
  (wind, needed) = each((Wind.breeze, 3), (Wind.gust, 4), (Wind.gale, 5))
  (grip, is_over) = each(
    (2, [true, true, true, true]),
    (3, [true, true, false, false]),
    (4, [true, false, false, true]),
    (5, [true, false, true, false]),
  )
  var loom = plain_weave([:one_wrap; 4])
  loom.wefts[0] = Thread { ends: :one_wrap, is_over }
  strands = loom.strands()
  expect wind.weakness(strands[4], hang(strands), dawn)
    == if grip < needed { Weakness.slides(grip) } else { none }
}

test "a breeze snaps more than 10 dry squares in a row, a gust 7 and a gale 4" {
  (wind, limit) = each((Wind.breeze, 10), (Wind.gust, 7), (Wind.gale, 4))
  span = each(1..=11)

  // A tight weft has two bare squares before the loom, and `span` after it.
  var strands = plain_weave([:one_wrap; 4]).strands()
  edit weft = strands[4]
  weft.tail = Twig.of(Square { row: 1, column: 0 })
  weft.stitches = bare_row(0, 2) + weft.stitches + bare_row(6, span)
  weave = hang(strands)
  expect wind.weakness(strands[4], weave, dawn + 20m - 1ms) is none
  expect wind.weakness(strands[4], weave, dawn + 20m)
    == if span > limit { Weakness.snaps(span) } else { none }
}

test "the wind spares just the strands of the groups that could take it alone" (
  loom: Loom,
  wind: Wind,
) {
  weave = hang(loom.strands())
  var spared = Set<Int>()
  for choice in 0..1 << weave.strands.size {
    var group = List<Strand>()
    for at, strand in weave.strands {
      if ((choice >> at) & 1) == 1 { group.push(strand) }
    }

    is_tight = group.all(strand => model_grip(strand, group) >= wind.force)
    if is_tight and model_standing(group).size == group.size { spared.extend(ids(group)) }
  }

  expect ids(wind.blow(weave, dawn).strands) == spared.keys().sorted()
}
