import ./nests

test "each newcomer's first nest wins a finch, until the tree is busy" {
  var colony = nests.woven([])
  for count in 1..=sites.size {
    advice = first_steps(colony)
    for line in advice.lines()[1..] { _ = nests.play(edit colony, "bo", line) }
    expect colony.lodgers.size == count
  }

  expect first_steps(colony).starts_with("The tree is busy.")
}

expect commands.lines().all(line => line.size <= 80)
