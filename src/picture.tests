import ./blade { Surroundings }
import ./cloth { dawn, plain_weave }
import ./weave { Weave }

fn sample() -> Picture {
  var picture = Picture(), blade = Blade(:green, dawn)
  for strand in plain_weave([:loose; 4]).strands() { picture.add_strand(strand, :green) }

  empty = Weave()
  around = Surroundings { weave: empty, held: Set(), now: dawn }
  blade.start(Square { row: 1, column: 8 }, around)
  for way in [Direction.down, :down, :right, :right, :up, :right] {
    blade.thread(blade.aim(way, around), none, around)
  }

  picture.add_blade(blade)
  picture
}

test "a close-up shows which strand is on top, and the tip of a blade" {
  expect sample().close_up(View.around(Square { row: 0, column: 0 })).lines()[..8].join("\n") == """
       1   2   3   4   5   6   7   8   9  10  11  12  13  14  15  16  17
    a  .   .   .   #   .   .   .   .   .   #   .   .   .   .   #   .   .
                   #                       #                   #
    b  ################################@################################
                                       !                               #
    c  .   .   ----|-------|   .   .   !   .   /==(=)  .   .   .   .   #
               |   |   |   |           !       !                       #
    d  .   .   |-------|----   .   .   \\=======/   .   .   .   .   .   ##
    """
}

test "the whole tree fits a terminal" {
  lines = sample().whole().lines().map(line => "{line}")
  expect lines.size == 22 and lines.all(line => line.size < 80)
  expect lines[4].starts_with("c  . . --|---| . . ! . /== . . . . # . . #")
}

test "a close-up holds the square that it's around, even at the edge" (middle: Square) {
  expect View.around(middle).has(middle)
  expect sample().close_up(View.around(middle)).lines().size == 18
}

test "a view that follows a square shows all round it, and scrolls by one at most" (
  middle: Square,
  square: Square,
) {
  before = View.around(middle)
  after = before.following(square)
  expect square.neighbors().all(next => after.has(next))
  expect sample().close_up(after).lines().size == 18
  if before.has(square) {
    expect (after.top - before.top).abs() <= 1 and (after.left - before.left).abs() <= 1
  }
}
