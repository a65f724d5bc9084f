// The colony proves what a preview holds. These tests read what a player is really sent.
import ./cloth { model_standing }
import ./nests { play, woven }

type Player = ann | bo
data Weft { weaver: Player, is_over: [Bool; 4] }

// Ann's strands 1 to 4 hang from b3 to b6, and the wefts cross them from row c down.
fn with_wefts(wefts: [Weft]) -> Colony {
  var colony = woven([])
  for column in 3..=6 {
    _ = play(edit colony, "ann", "fetch start b{column} s 5 done")
  }

  for at, weft in wefts {
    sides = weft.is_over.map(is_over => if is_over { "o" } else { "u" }).join(" ")
    line = "fetch start {"cdefg"[at..at + 1]}2 e {sides} done"
    _ = play(edit colony, Name(weft.weaver.name), line)
  }

  colony
}

// Reads "ann's strands 5, 7 and bo's strand 6", after `opening`, as "ann 5", "ann 7" and "bo 6".
fn named_after(opening: Str, reply: Str) -> List<Text> {
  list = reply.cut_text(opening).1 else return []
  var named = List<Text>(), weaver = ""
  for word in list.cut('.').0.words() {
    if word.strip_suffix("'s") is some(name) { weaver = name }
    if word.trim_suffix(",").to_int() is some(id) { named.push("{weaver} {id}") }
  }

  named.sorted()
}

test "a preview names every strand that then falls, and so does the pull" (wefts: [Weft; 5]) {
  var colony = with_wefts(wefts)
  id = each(1..=4)
  rest = colony.weave.strands.filter(strand => strand.id != id)
  standing = model_standing(rest)
  falling =
    rest.filter(strand => not standing.has(strand)).map(it => "{it.weaver} {it.id}").sorted()

  if not falling.is_empty() {
    first = play(edit colony, "ann", "{each("tug", "pull")} {id}")
    expect named_after("would bring down ", first) == falling
  }

  expect named_after("down goes ", play(edit colony, "ann", "pull {id}")) == falling
  expect colony.weave.strands == standing
}

test "a preview names several strands of several weavers, and marks them all" {
  weavers = [Player.bo, :ann, :bo, :ann]
  var colony =
    with_wefts(weavers.map(weaver => Weft { weaver, is_over: [true, false, true, true] }))
  lines = play(edit colony, "ann", "tug 2").lines().map(line => "{line}")
  expect lines.last()
    == "Pulling strand 2 would bring down bo's strands 5, 7 and ann's strands 6, 8."
  for row in ["c", "d", "e", "f"] {
    expect lines.any(line => line.starts_with("{row}  .   xxxxxxxxxxxxxxxxx   ."))
  }

  expect lines.any(line => line.starts_with("g  .   .   |   x   |   |   ."))
}

test "a long list of strands is named in full" {
  var colony = woven([])
  for column in 3..=5 {
    _ = play(edit colony, "ann", "fetch start k{column} s 9 done")
  }

  for row in "lmnopqrst".chars {
    _ = play(edit colony, "bo", "fetch start {row}2 e o u o done")
  }

  expect play(edit colony, "ann", "tug 2")
    .ends_with("would bring down bo's strands 4, 5, 6, 7, 8, 9, 10, 11, 12.")
}

test "a preview of what's out of sight shows the whole tree" {
  var colony = with_wefts([Weft { weaver: :bo, is_over: [true, false, true, true] }])
  _ = play(edit colony, "ann", each("look t36", "look c11"))
  preview = play(edit colony, "ann", "tug 2")
  expect preview.contains("\nc  . xxxxxxxxx . ") and preview.contains("\nt  . . .")
}

test "a preview names every lodger who would be turned out" {
  // The second ring leans on the right side of the first.
  var colony = woven([
    nests.ring,
    nests.left_wall,
    "fetch start b15 s 5 w 4 done",
    "fetch start b16 s w o w s e u e s w o w s e u e done",
  ])
  for line in ["look d7", "sing finch", "look d12", "sing finch"] {
    _ = play(edit colony, "ann", line)
  }

  expect play(edit colony, "ann", "pull 1").ends_with("""
    Nothing else would fall with strand 1.
    It would turn out the red-headed finch at d7.
    It would turn out the red-headed finch at d12.
    To go ahead, `pull 1` again.
    """)
  expect play(edit colony, "ann", "pull 1").ends_with("You pull out strand 1.")
  expect colony.lodgers.is_empty()
}
