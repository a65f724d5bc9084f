import ./cloth { Loom, dawn, ids, model_grip, model_standing, plain_weave }
import ./strand { Stitch }
import ./tree { Square, Twig }

test "a tight weave takes a breeze, and slides apart in a gust that finds its loose wefts" {
  weave = hang(plain_weave([:one_wrap; 4]).strands())
  expect Wind.breeze.blow(weave, dawn).strands.size == 8
  expect Wind.gust.blow(weave, dawn).strands.is_empty()
}

test "a long bare strand holds while it's green, and snaps once it's dry" {
  twig = Twig.of(Square { row: 1, column: 2 })
  length = each(7, 8)
  stitches = List.filled_by(length, column => {
    Stitch { square: Square { row: 2, column }, course: :across, height: 0 }
  })

  weave =
    hang([Strand { id: 1, weaver: "ann", dries_at: dawn + 1m, tail: twig, stitches, tip: twig }])
  expect Wind.gust.blow(weave, dawn).has(1)
  expect Wind.gust.blow(weave, dawn + 1m).has(1) == (length == 7)
  expect Wind.breeze.blow(weave, dawn + 1m).has(1)
}

test "the wind spares just the strands of the groups that could take it alone" (
  loom: Loom,
  wind: Wind,
) {
  weave = hang(loom.strands())
  var spared = Set<Int>()
  for choice in 0..1 << weave.strands.size {
    var group = List<Strand>()
    for at, strand in weave.strands {
      if ((choice >> at) & 1) == 1 { group.push(strand) }
    }

    is_tight = group.all(strand => model_grip(strand, group) >= wind.force)
    if is_tight and model_standing(group).size == group.size { spared.extend(ids(group)) }
  }

  expect ids(wind.blow(weave, dawn).strands) == spared.keys().sorted()
}
