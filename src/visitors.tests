import ./cloth { dawn }
import ./colony { Colony }
import ./nests { fine_nest, left_wall, right_wall, ring, woven }

fn complaints(visitor: Visitor, lines: [Text], age: Duration = 0s) -> List<Complaint> {
  weave = woven(lines.map(line => line[..])).weave
  visitor.inspect(rings.find(weave)[0], weave, Set(), dawn + age)
}

test "nobody wants a bare ring" (visitor: Visitor) {
  expect complaints(visitor, [ring]).has(:barely_woven(0))
}

test "a finch wants one woven wall, and a lovebird two" {
  expect complaints(:finch, [ring, left_wall]) == []
  expect complaints(:lovebird, [ring, left_wall]) is [:barely_woven(4), :thin(_)]
  expect complaints(:lovebird, [ring, left_wall, right_wall]) == []
}

test "a hen wants a fine nest, and only while it's green" {
  expect complaints(:hen, [ring]) is [:cavernous(20), :barely_woven(0), :thin(_), :flimsy]
  expect complaints(:hen, fine_nest) == []
  expect complaints(:hen, fine_nest, 20m).has(:too_dry)
}

test "a falcon wants a large nest, and only once it's dry" {
  large: List<Text> = [
    "fetch start b4 s 5 e 8 n 4 wrap",
    "fetch start b3 s 6 e 10 n 5 wrap",
    "fetch start b2 s e o u e s w o u w s e o u done",
    "fetch start b14 s w o u w s e o u e s w o u done",
    "fetch start i7 n o u n e s o u s e n o u n done",
  ]
  expect complaints(:falcon, large) == [:too_green]
  expect complaints(:falcon, large, 20m) == []
  expect complaints(:falcon, fine_nest, 20m) is [:cramped(_)]
}

test "nobody moves in on a blade that's being woven" {
  weave = woven([ring, left_wall]).weave
  found = rings.find(weave)[0]
  expect Visitor.finch.inspect(found, weave, Set.of([found.room[5]]), dawn) == [:unfinished]
}

// The proofs hold for any numbers in the table, so this has those of README.md.
test "each visitor wants what README.md says" {
  expect Visitor.all.map(visitor => "{visitor.name}: {visitor.wishes()}") == [
    "finch: room 4-20, 4+ crossings, up to 8 thin spots, breeze-proof",
    "lovebird: room 8-16, 8+ crossings, up to 3 thin spots, gust-proof",
    "hen: room 4-12, 16+ crossings, no thin spots, gale-proof, green",
    "falcon: room 16-36, 16+ crossings, no thin spots, gust-proof, dry",
  ]
}

test "a finch takes the smallest ring there is" {
  lines: List<Text> = [
    "fetch start b4 s 3 e 5 n 2 wrap",
    "fetch start b3 s e o e s w u w done",
    "fetch start b10 s w o w s e u e done",
  ]
  expect complaints(:finch, lines) == []
  expect complaints(:lovebird, lines).has(:cramped(4))
}

test "a visitor puts every complaint into words" {
  found = rings.find(woven([ring]).weave)[0]
  faults: List<Complaint> = [
    :cramped(6),
    :cavernous(20),
    :barely_woven(1),
    :thin(found.thin_spots[..4]),
    :flimsy,
    :loosely_lined,
    :too_dry,
    :too_green,
    :unfinished,
  ]
  expect Visitor.lovebird.verdict(found, faults).join("\n") == """
    A rosy-faced lovebird tugs at the ring round d7, and flies off.
      "I couldn't turn round in 6 squares. I need 8."
      "I'd be cold in 20 squares. I want 16 at most."
      "The walls have 1 crossing. I trust no fewer than 8."
      "Daylight shows through at c4 c10 d4 d10. I can bear 3 such spots."
      "A gust would tear this ring open."
      "A gust would strip grass from the lining, though no air would get in."
      "The lining has gone brown. I want at least half of it green."
      "The lining is still damp. I want at least half of it dry."
      "Someone's still weaving in there."
    """
  expect Visitor.hen.verdict(found, [:thin(found.thin_spots[..1])])[1]
    == `  "Daylight shows through at c4. A snake could get in."`
  expect Visitor.hen.verdict(found, []).join("\n") == """
    A weaver hen tugs at the ring round d7, and settles in.
      "20 snug squares, and walls that will stand a gale. I'll take it."
    """
}

test "a loose tuft inside a sound ring isn't said to tear it open" {
  var colony = woven([ring, left_wall, "fetch start b8 s done"])
  expect nests.play(edit colony, "ann", "sing finch").ends_with("""
    and flies off.
      "A breeze would strip grass from the lining, though no air would get in."
    """)

  nests.blow(edit colony, :breeze)
  expect nests.play(edit colony, "ann", "sing finch").contains("and settles in.")
}

// ## Which crossings are in a ring's walls

// What a hen says of the crossings in the ring nearest to a square.
fn hen_on_walls(edit colony: Colony, square: Str) -> Text {
  _ = nests.play(edit colony, "ann", "look {square}")
  reply = nests.play(edit colony, "ann", "sing hen")
  (reply.cut_text("The walls have ").1 else panic("she didn't mention the walls")).cut('.').0
}

// A bare ring under the lower branch, and bo's mat on top of that branch.
fn ring_below_mat() -> Colony {
  var colony = woven(["fetch start k4 s 3 e 4 n 2 wrap"])
  for line in [
    "fetch start b5 s 8 wrap",
    "fetch start b6 s 8 wrap",
    "fetch start b7 s 8 wrap",
    "fetch start j4 e o u o done",
    "fetch start i4 e u o u done",
  ] {
    expect nests.play(edit colony, "bo", line).contains("holds, with grip")
  }

  _ = colony.take_news()
  colony
}

test "a finch gives a bare ring no credit for a mat across the branch" {
  var colony = ring_below_mat()
  _ = nests.play(edit colony, "ann", "look l6")
  expect nests.play(edit colony, "ann", "sing finch").ends_with("""
    and flies off.
      "The walls have 0 crossings. I trust no fewer than 4."
    """)
  expect colony.lodgers.is_empty()
}

test "a finch who drops in gives it no credit either" {
  var colony = ring_below_mat()
  colony.drop_in(:finch, 1)
  expect colony.take_news().map(news => news.line) == [
    "A red-headed finch tugs at the ring round l6, and flies off.",
    `  "The walls have 0 crossings. I trust no fewer than 4."`,
  ]
  expect colony.lodgers.is_empty()
}

// Ann hangs three loops, one inside another, and then weaves these lines.
fn three_loops(bindings: [Str]) -> Colony {
  var colony = woven([
    "fetch start b4 s 3 e 4 n 2 wrap",
    "fetch start b3 s 4 e 6 n 3 wrap",
    "fetch start b2 s 5 e 8 n 4 wrap",
  ])
  for line in bindings {
    expect nests.play(edit colony, "ann", line).contains("holds, with grip")
  }

  colony
}

test "outer loops count only while a strand binds them to the room" {
  var colony = three_loops(["fetch start k5 n 3 o u done", "fetch start k7 n 3 u o done"])
  expect hen_on_walls(edit colony, "c6") == "0 crossings"

  expect nests.play(edit colony, "ann", "fetch start k6 n 3 o u o done").contains("Strand 6 holds")
  expect hen_on_walls(edit colony, "c6") == "7 crossings"

  expect nests.play(edit colony, "ann", "pull 6").contains("You pull out strand 6")
  expect hen_on_walls(edit colony, "c6") == "0 crossings"
}

test "the walls reach one step from the lining, and no further" {
  var colony = three_loops([
    "fetch start k5 n 3 o u done",
    "fetch start k6 n 3 u o done",
    "fetch start b7 s 2 o u done",
  ])
  expect hen_on_walls(edit colony, "c5") == "4 crossings"
}

test "a double wall counts in full" {
  var colony = woven(fine_nest.map(line => line[..]))
  expect rings.find(colony.weave).map(found => found.crossings(colony.weave)) == [18]
  _ = nests.play(edit colony, "ann", "look d7")
  expect nests.play(edit colony, "ann", "sing hen").contains("and settles in.")
}
