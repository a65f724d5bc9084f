// Two birds play at random in one corner of a nest, and the rules are checked after every move.
import random
import ./blade { Grass }
import ./cloth { ids, model_standing }
import ./nests
import ./protocol { Step }
import ./snapshot { Snapshot }
import ./strand { Side, Stitch, Strand, path_of }
import ./tree { Direction, Square }
import ./wind { Wind }
import ./rings

type Player = ann | bo
data Spot { row: Int, column: Int } where 1 <= row <= 7 and 1 <= column <= 6

type Move =
  | begin(Grass, Spot)
  | thread(Direction, Side)
  | back
  | finish
  | swap_blade(Grass)
  | renew(Spot)
  | tug(Spot)
  | pull(Spot)
  | sing(Visitor)
  | rejoin
  | blow(Wind)
  | dry_out

fn Spot.square(self) -> Square { Square { row: @row, column: @column } }

fn step(edit colony: Colony, name: Name, steps: List<Step>) {
  _ = run(edit colony, name, :steps(steps))
}

fn make_move(edit colony: Colony, name: Name, move: Move) {
  match move {
    :begin(grass, spot) => step(edit colony, name, [:fetch(grass), :start(spot.square())])
    :thread(way, side) => {
      // Each of these is refused unless it suits the square.
      step(edit colony, name, [:thread(way, none)])
      step(edit colony, name, [:thread(way, side)])
    }
    :back => step(edit colony, name, [:back])
    :finish => {
      step(edit colony, name, [:wrap(none)])
      step(edit colony, name, [:done])
    }
    :swap_blade(grass) => {
      step(edit colony, name, [:drop])
      colony.set_time(colony.clock + 1s)  // so that a renewal makes a difference
      step(edit colony, name, [:fetch(grass)])
    }
    :renew(spot) => step(edit colony, name, [:renew(:on_top_at(spot.square()))])
    :tug(spot) => _ = run(edit colony, name, :tug(:on_top_at(spot.square())))
    :pull(spot) => _ = run(edit colony, name, :pull(:on_top_at(spot.square())))
    :sing(visitor) => _ = run(edit colony, name, :sing(visitor))
    :rejoin => {
      colony.leave(name)
      expect colony.join(name)
    }
    :blow(wind) => {
      colony.expect_wind(wind, 30s)
      forecast = colony.at_risk()
      before = copy colony.weave
      nests.await_wind(edit colony)
      colony.blow()
      expect before.lost_in(colony.weave) == forecast
    }
    :dry_out => colony.set_time(colony.clock + 20m)
  }
}

// The strands as they should be once this bird has asked to renew the one on top at a square.
fn model_renewal(colony: Colony, name: Name, square: Square) -> List<Strand> {
  var strands = copy colony.weave.strands
  blade = colony.bird(name).blade else return strands
  if blade.tail is not none or not blade.stitches.is_empty() { return strands }

  var top: (Int, Int)? = none
  for at, strand in strands {
    stitch = strand.stitches.first_where(stitch => stitch.square == square) else continue
    if not (top is some((_, height)) and height > stitch.height) { top = (at, stitch.height) }
  }

  (at, _) = top else return strands
  Strand { weaver, dries_at, tail, stitches, tip, .. } = strands[at]
  is_worse = blade.is_dry(colony.now) or blade.dries_at < dries_at
  if weaver != name and colony.now < dries_at and is_worse { return strands }

  ways = Set.of(every_step(path_of(tail, stitches, tip)))
  needs_green = tail is not none or tip is not none or ways.size > 1
  if (weaver == name or not colony.birds.keys().any(bird => bird == weaver))
      and blade.squares_left() >= stitches.size
      and (colony.now < blade.dries_at or not needs_green) {
    strands[at].dries_at = blade.dries_at
  }

  strands
}

fn make_checked_move(edit colony: Colony, name: Name, move: Move) {
  before = copy colony.weave.strands
  lodgers = copy colony.lodgers
  renewed = if move is :renew(spot) { model_renewal(colony, name, spot.square()) } else { none }
  make_move(edit colony, name, move)
  check_rules(colony)
  if colony.weave.strands != before or move is :sing(_) | :dry_out { check_restart(colony) }
  if renewed is some(strands) {
    expect colony.weave.strands == strands and colony.lodgers == lodgers
  } else if move is not :pull(_) | :blow(_) {
    expect colony.weave.strands.first_items(before.size) == before
  }
}

fn check_rules(colony: Colony) {
  strands = colony.weave.strands
  expect ids(model_standing(strands)) == ids(strands)
  expect Set.of(ids(strands)).size == strands.size

  // A strand is unbroken, never meets itself, and is bent just where it turns.
  for strand in strands {
    path = path_of(strand.tail, strand.stitches, strand.tip)
    expect every_step(path).size == path.size - 1
    expect Set.of(strand.stitches.map(stitch => stitch.square)).size == strand.stitches.size
    ways = every_step(path)
    turns = List.filled_by(ways.size - 1, at => ways[at] != ways[at + 1]).count(is_turn => is_turn)
    expect strand.stitches.count(stitch => stitch.course is :bent) == turns
  }

  // Blades count here too, and two of them never meet.
  held = colony.birds.values().flat_map(bird => bird.blade?.stitches else List<Stitch>())
  expect Set.of(held.map(stitch => stitch.square)).size == held.size
  for square, here in (strands.flat_map(strand => strand.stitches) + held).group_by(
    it => it.square
  ) {
    expect not square.is_twig() and here.size <= 2
    if here is [one, other] {
      expect one.height != other.height and one.course != other.course
      expect one.course is not :bent and other.course is not :bent
    }
  }

  rooms = rings.find(colony.weave).map(ring => ring.room)
  for lodger in colony.lodgers {
    expect rooms.has(lodger.room) and colony.lodgers.count(other => other.room == lodger.room) == 1
  }
}

// Whatever a game leaves can be restored, and is kept the same way again.
fn check_restart(colony: Colony) {
  kept = Snapshot.of(colony)
  expect kept.restore(colony.now + 24h) is some(back) and Snapshot.of(back) == kept
}

fn every_step(path: [Square]) -> List<Direction> {
  List.filled_by(path.size - 1, at => path[at].direction_to(path[at + 1])).filter_map(way => way)
}

test "the rules hold whatever two birds do" (moves: List<(Player, Move)>) {
  set_time_limit(120s)
  var colony = nests.woven([nests.ring, nests.left_wall])
  for (player, move) in moves {
    name = Name(player.name)
    make_checked_move(edit colony, name, move)
  }

  for command in [Command.tree, :look(none), :strands, :wind] {
    _ = run(edit colony, "ann", command)
  }
}

// Generated lists are too short to crowd the corner, so this plays one long game.
test "the rules hold through a long game" {
  set_time_limit(120s)
  var colony = nests.woven([nests.ring, nests.left_wall]), luck = random.new(each(1, 2))
  var most_strands = 0, renewals = 0
  for _ in 0..4_200 {
    spot = Spot { row: 1 + luck.below(2) * luck.below(7), column: 1 + luck.below(6) }
    move: Move = match luck.below(210) {
      0..=39 => :begin(if luck.chance(0.9) { :green } else { :straw }, spot)
      40..=159 => :thread(Direction.all[luck.below(4)], Side.all[luck.below(2)])
      160..=164 => :back
      165..=186 => :finish
      187..=192 => :pull(Spot { ..spot, row: 2 })
      193..=195 => :sing(:finch)
      196..=197 => :rejoin
      198 => :blow(Wind.all[luck.below(3)])
      199 => :dry_out
      else => :renew(Spot { ..spot, row: 2 + luck.below(3) })
    }

    // A beak mostly holds a blade that's started, which renews nothing.
    name = Name(Player.all[luck.below(2)].name)
    if move is :renew(_) and luck.chance(0.7) {
      make_checked_move(edit colony, name, :swap_blade(Grass.all[luck.below(2)]))
    }

    before = copy colony.weave.strands
    make_checked_move(edit colony, name, move)
    if move is :renew(_) and colony.weave.strands != before { renewals += 1 }
    most_strands = max(most_strands, colony.weave.strands.size)
  }

  expect most_strands >= 8 and renewals >= 10
}
