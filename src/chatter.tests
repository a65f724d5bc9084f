import ./cloth { dawn }

fn Allowances.spend_all(edit self, address: Addr, now: MonotonicTime) -> Int {
  var pieces = 0
  while @spend(address, now) { pieces += 1 }
  pieces
}

test "an allowance refills at one piece a second, up to 30" {
  (pause, pieces) = each((0s, 0), (1s - 1us, 0), (1s, 1), (30s - 1us, 29), (30s, 30), (24h, 30))
  var allowances = Allowances()
  expect allowances.spend_all(:v4(1), dawn) == 30
  expect allowances.spend_all(:v4(1), dawn + pause) == pieces
}

test "only the addresses of the last minute are remembered" {
  var allowances = Allowances()
  for second in 0..600 {
    expect allowances.spend_all(:v6(0, u64(second)), dawn + second * 1s) == 30
    expect allowances.refills.size() <= 60
  }

  expect allowances.spend(:v4(1), dawn + 1h) and allowances.refills.size() == 1
}
