import ./cloth { dawn }
import ./nests { fine_nest, left_wall, right_wall, ring, woven }

fn complaints(visitor: Visitor, lines: [Text], age: Duration = 0s) -> List<Complaint> {
  weave = woven(lines.map(line => line[..])).weave
  visitor.inspect(rings.find(weave)[0], weave, Set(), dawn + age)
}

test "nobody wants a bare ring" (visitor: Visitor) {
  expect complaints(visitor, [ring]).has(:barely_woven(0))
}

test "a finch wants one woven wall, and a lovebird two" {
  expect complaints(:finch, [ring, left_wall]) == []
  expect complaints(:lovebird, [ring, left_wall]) is [:barely_woven(4), :thin(_)]
  expect complaints(:lovebird, [ring, left_wall, right_wall]) == []
}

test "a hen wants a fine nest, and only while it's green" {
  expect complaints(:hen, [ring]) is [:cavernous(20), :barely_woven(0), :thin(_), :flimsy]
  expect complaints(:hen, fine_nest) == []
  expect complaints(:hen, fine_nest, 20m).has(:too_dry)
}

test "a falcon wants a large nest, and only once it's dry" {
  large: List<Text> = [
    "fetch start b4 s 5 e 8 n 4 wrap",
    "fetch start b3 s 6 e 10 n 5 wrap",
    "fetch start b2 s e o u e s w o u w s e o u done",
    "fetch start b14 s w o u w s e o u e s w o u done",
    "fetch start i7 n o u n e s o u s e n o u n done",
  ]
  expect complaints(:falcon, large) == [:too_green]
  expect complaints(:falcon, large, 20m) == []
  expect complaints(:falcon, fine_nest, 20m) is [:cramped(_)]
}

test "nobody moves in on a blade that's being woven" {
  weave = woven([ring, left_wall]).weave
  found = rings.find(weave)[0]
  expect Visitor.finch.inspect(found, weave, Set.of([found.room[5]]), dawn) == [:unfinished]
}
