import ./cloth { at, dawn, plain_weave }
import ./weave { hang }

// Strands hang from c3 to f3, and so on to column 6.
const warps = hang(plain_weave([:one_wrap; 4]).strands()[..4])

fn open(now: MonotonicTime = dawn) -> Surroundings {
  Surroundings { weave: warps, held: Set(), now }
}

fn Blade.step(edit self, direction: Direction, side: Side?, around: Surroundings) {
  @thread(@aim(direction, around), side, around)
}

fn started(square: Str, directions: [Direction] = []) -> Blade {
  var blade = Blade(:green, dawn)
  blade.start(at(square), open())
  for direction in directions { blade.step(direction, none, open()) }
  blade
}

test "a crossing needs a choice, and alternating ones give grip" {
  var blade = started("d2")
  expect blade.step(:right, none, open()) fails :must_choose(_)
  expect blade.step(:down, :over, open()) fails :nothing_to_cross(_)
  for side in [Side.over, :under, :under, :over] { blade.step(:right, side, open()) }
  expect blade.stitches.map(stitch => stitch.height) == [0, 1, -1, -1, 1]
  expect warps.grip(blade.into_strand(9, "bo", none)) == 2
}

test "a blade doesn't bend on a crossing, or run along a strand" {
  var blade = started("c2")
  blade.step(:right, :over, open())
  expect blade.reach_twig(:up, open()) fails :bend_on_crossing(_)

  var below = started("g3")
  expect below.step(:up, :over, open()) fails :no_room(_)
  expect started("c3") fails :not_empty(_)
}

test "a blade keeps off itself, the twigs, the edge and a neighbor's blade" {
  expect started("d10", [:right, :down, :left, :up]) fails :own_blade(_)
  expect started("c10", [:up]) fails :twig(_)
  expect started("d1", [:left]) fails :edge

  crowded = Surroundings { ..open(), held: Set.of([at("d11")]) }
  var blade = started("d10"), other = Blade(:green, dawn)
  expect blade.step(:right, none, crowded) fails :neighbors_blade(_)
  expect other.start(at("d11"), crowded) fails :neighbors_blade(_)
}

test "a blade runs out, and can still be wrapped" {
  var blade = started("q1", List.filled(16, Direction.right) + List.filled(2, Direction.up))
  for way in [Direction.left, :up, :up, :up, :right] { blade.step(way, none, open()) }
  expect blade.squares_left() == 0
  expect blade.step(:down, none, open()) fails :used_up
  expect blade.reach_twig(none, open()) == at("l18")
}

test "a wrap goes to the twig ahead, or the only one, and never straight back" {
  var ahead = started("c15", [:right]), beside = started("c10", [:right]), corner = started("c16")
  expect ahead.reach_twig(none, open()) == at("c17")
  expect beside.reach_twig(none, open()) == at("b11")
  expect beside.stitches[1].course == :bent
  expect corner.reach_twig(none, open()) fails :several_twigs
  expect corner.reach_twig(:up, open()) == at("b16")

  var hanging = started("b10", [:down]), tail_only = started("b10")
  expect hanging.reach_twig(each(none, Direction.up), open()) fails :no_twig
  expect tail_only.reach_twig(none, open()) fails :not_threaded
}

test "going back undoes each step" (directions: List<Direction>) {
  var blade = started("b12", [:down, :down]), earlier = List<Blade>()
  for direction in directions {
    before = copy blade
    blade.step(direction, none, open()) catch _ { continue }
    earlier.push(before)
  }

  for before in reverse earlier {
    blade.back()
    expect blade == before
  }

  for _ in 0..3 { blade.back() }
  expect blade == Blade(:green, dawn)
  expect blade.back() fails :not_started
}

test "a blade that dries in the beak goes only straight on" {
  var blade = started("d10", [:right])
  blade.step(:up, none, open(dawn + 20m - 1ms))
  later = open(dawn + 20m)
  expect blade.reach_twig(:up, later) fails :too_dry_to_wrap
  expect blade.step(:right, none, later) fails :snaps(_)
}

test "straw can't be wrapped, but holds by its crossings" {
  var straw = Blade(:straw, dawn)
  expect straw.start(at("b10"), open()) fails :too_dry_to_wrap
  straw.start(at("d2"), open())
  for side in [Side.over, :under, :over] { straw.step(:right, side, open()) }
  expect warps.grip(straw.into_strand(9, "bo", none)) == 2 and straw.squares_left() == 30
}
