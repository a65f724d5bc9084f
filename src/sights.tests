import ./cloth { dawn }
import ./nests { play, woven }

test "`wind` shows a green strand that will be dry by then, and not one that dries just after" {
  var colony = woven([nests.ring])
  colony.set_time(dawn + 17m)
  colony.expect_wind(:gust, 3m - 1ms)
  expect forecast(colony, "ann").ends_with("It would take nothing of yours.")

  colony.expect_wind(:gust, 3m)
  expect forecast(colony, "ann").ends_with("""
    A gust is 180 seconds away. A strand will need 4 grip.
    Strand 1 would snap. It's dry by then, with 15 bare squares in a row.
    """)
  expect forecast(colony, "bo").ends_with("It would take nothing of yours.")
}

test "`wind` gives a reason for each strand, even one that goes only because its neighbors do" {
  var colony =
    woven(["fetch start b3 s 3 done", "fetch start b4 s 3 done", "fetch start b2 s e o u e done"])
  _ = play(edit colony, "bo", "fetch start b8 s done")
  colony.expect_wind(:breeze, 3m)
  expect forecast(colony, "ann").ends_with("""
    A breeze is 180 seconds away. A strand will need 3 grip.
    Strand 1 would slide out. It has grip 2.
    Strand 2 would slide out. It has grip 2.
    Strand 3 would go with the strands that it relies on.
    """)
}
