import ./colony { Bird }
import ./nests

test "each newcomer's first nest wins a finch, until the tree is busy" {
  var colony = nests.woven([])
  for count in 1..=sites.size {
    advice = first_steps(colony)
    for line in advice.lines()[1..] { _ = nests.play(edit colony, "bo", line) }
    expect colony.lodgers.size == count
  }

  expect first_steps(colony).starts_with("The tree is busy.")
}

// ## Coming back

fn come_back(edit colony: Colony, name: Name) -> Text {
  colony.leave(name)
  expect colony.join(name)
  greet(edit colony, name)
}

test "a bird hears of its own strands, and of the lodgers it built for, as they moved in" {
  var colony = nests.woven([nests.ring, nests.left_wall, nests.far_ring])
  for line in [nests.far_wall, "sing finch", "look d7"] { _ = nests.play(edit colony, "bo", line) }

  expect nests.play(edit colony, "bo", "sing finch").contains("settles in")
  expect come_back(edit colony, "ann") == """
    Still up: your strands 1, 2, 3.
    The red-headed finch at d27 is still at home.
    The red-headed finch at d7 is still at home.
    """
  expect come_back(edit colony, "bo")
    == "Still up: your strand 4.\nThe red-headed finch at d27 is still at home."
}

test "a bird starts where its highest-numbered strand begins, on a twig or in the air" {
  (last, square) = each(("fetch start k5 n 2 done", "k5"), (nests.mat[3], "d23"))
  var colony = nests.woven([nests.mat[0], nests.mat[1], nests.mat[2], last])
  expect come_back(edit colony, "ann") == "Still up: your strands 1, 2, 3, 4."

  _ = nests.play(edit colony, "bo", "look {square}")
  expect colony.bird("ann") == colony.bird("bo")
}

test "a bird with no strands is offered a first nest" {
  var colony = nests.woven([nests.ring])
  expect come_back(edit colony, "bo").contains("fetch start b24")
  expect colony.bird("bo") == Bird {}
}

expect commands.lines().all(line => line.size <= 80)
