import ./cloth { dawn }
import ./nests { fine_nest, left_wall, right_wall, ring, woven }

fn complaints(visitor: Visitor, lines: [Text], age: Duration = 0s) -> List<Complaint> {
  weave = woven(lines.map(line => line[..])).weave
  visitor.inspect(rings.find(weave)[0], weave, Set(), dawn + age)
}

test "nobody wants a bare ring" (visitor: Visitor) {
  expect complaints(visitor, [ring]).has(:barely_woven(0))
}

test "a finch wants one woven wall, and a lovebird two" {
  expect complaints(:finch, [ring, left_wall]) == []
  expect complaints(:lovebird, [ring, left_wall]) is [:barely_woven(4), :thin(_)]
  expect complaints(:lovebird, [ring, left_wall, right_wall]) == []
}

test "a hen wants a fine nest, and only while it's green" {
  expect complaints(:hen, [ring]) is [:cavernous(20), :barely_woven(0), :thin(_), :flimsy]
  expect complaints(:hen, fine_nest) == []
  expect complaints(:hen, fine_nest, 20m).has(:too_dry)
}

test "a falcon wants a large nest, and only once it's dry" {
  large: List<Text> = [
    "fetch start b4 s 5 e 8 n 4 wrap",
    "fetch start b3 s 6 e 10 n 5 wrap",
    "fetch start b2 s e o u e s w o u w s e o u done",
    "fetch start b14 s w o u w s e o u e s w o u done",
    "fetch start i7 n o u n e s o u s e n o u n done",
  ]
  expect complaints(:falcon, large) == [:too_green]
  expect complaints(:falcon, large, 20m) == []
  expect complaints(:falcon, fine_nest, 20m) is [:cramped(_)]
}

test "nobody moves in on a blade that's being woven" {
  weave = woven([ring, left_wall]).weave
  found = rings.find(weave)[0]
  expect Visitor.finch.inspect(found, weave, Set.of([found.room[5]]), dawn) == [:unfinished]
}

// The proofs hold for any numbers in the table, so this has those of README.md.
test "each visitor wants what README.md says" {
  expect Visitor.all.map(visitor => "{visitor.name}: {visitor.wishes()}") == [
    "finch: room 4-20, 4+ crossings, up to 8 thin spots, breeze-proof",
    "lovebird: room 8-16, 8+ crossings, up to 3 thin spots, gust-proof",
    "hen: room 4-12, 16+ crossings, no thin spots, gale-proof, green",
    "falcon: room 16-36, 16+ crossings, no thin spots, gust-proof, dry",
  ]
}

test "a finch takes the smallest ring there is" {
  lines: List<Text> = [
    "fetch start b4 s 3 e 5 n 2 wrap",
    "fetch start b3 s e o e s w u w done",
    "fetch start b10 s w o w s e u e done",
  ]
  expect complaints(:finch, lines) == []
  expect complaints(:lovebird, lines).has(:cramped(4))
}

test "a visitor puts every complaint into words" {
  found = rings.find(woven([ring]).weave)[0]
  faults: List<Complaint> = [
    :cramped(6),
    :cavernous(20),
    :barely_woven(1),
    :thin(found.thin_spots[..4]),
    :flimsy,
    :loosely_lined,
    :too_dry,
    :too_green,
    :unfinished,
  ]
  expect Visitor.lovebird.verdict(found, faults).join("\n") == """
    A rosy-faced lovebird tugs at the ring round d7, and flies off.
      "I couldn't turn round in 6 squares. I need 8."
      "I'd be cold in 20 squares. I want 16 at most."
      "The walls have 1 crossing. I trust no fewer than 8."
      "Daylight shows through at c4 c10 d4 d10. I can bear 3 such spots."
      "A gust would tear this ring open."
      "A gust would strip grass from the lining, though no air would get in."
      "The lining has gone brown. I want at least half of it green."
      "The lining is still damp. I want at least half of it dry."
      "Someone's still weaving in there."
    """
  expect Visitor.hen.verdict(found, [:thin(found.thin_spots[..1])])[1]
    == `  "Daylight shows through at c4. A snake could get in."`
  expect Visitor.hen.verdict(found, []).join("\n") == """
    A weaver hen tugs at the ring round d7, and settles in.
      "20 snug squares, and walls that will stand a gale. I'll take it."
    """
}

test "a loose tuft inside a sound ring isn't said to tear it open" {
  var colony = woven([ring, left_wall, "fetch start b8 s done"])
  expect nests.play(edit colony, "ann", "sing finch").ends_with("""
    and flies off.
      "A breeze would strip grass from the lining, though no air would get in."
    """)

  nests.blow(edit colony, :breeze)
  expect nests.play(edit colony, "ann", "sing finch").contains("and settles in.")
}
