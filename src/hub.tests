import ./nests

fn is_kept_after(act: pure fn(edit Colony) uses nothing) -> Bool {
  set_kept(snapshot().1)
  change(act)
  is_kept(latest_mark())
}

test "only a change to what's kept has to wait for the disk"
    with Shared = new(Colony(Clock.monotonic()), has_data_folder: true) {
  expect is_kept_after(colony => _ = colony.join("ann"))
  for (line, is_passing) in [
    (nests.ring, false),
    ("fetch start b3 s", true),
    ("drop", true),
    ("sing finch", true),
    (nests.left_wall, false),
    ("sing finch", false),
    ("fetch renew 9", true),
    ("pull 2", true),
    ("pull 2", false),
  ] {
    expect is_kept_after(colony => _ = nests.play(edit colony, "ann", line)) == is_passing
  }

  _ = tasks.sleep(1s)
  expect not is_kept_after(colony => _ = nests.play(edit colony, "ann", "fetch renew 1"))
  expect not is_kept_after(colony => colony.expect_wind(:breeze, 30s))
  expect is_kept_after(colony => colony.warn_of_wind())
  expect is_kept_after(colony => colony.start_countdown())
  _ = tasks.sleep(30s)
  expect not is_kept_after(colony => colony.blow())
}

test "nobody is shown a time that's more than 30 seconds past what's kept"
    with Shared = new(Colony(Clock.monotonic()), has_data_folder: true) {
  _ = tasks.sleep(29s)
  change(_ => {})
  expect is_kept(latest_mark())

  _ = tasks.sleep(2s)
  change(_ => {})
  expect not is_kept(latest_mark())
}
