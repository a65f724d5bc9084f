import ./cloth { at, dawn }
import ./nests

fn Colony.begin(edit self, name: Name, square: Str, ways: [Direction]) {
  @fetch(name, :green)
  @start(name, at(square))
  for way in ways { @thread(name, way, none) }
}

// Ann's strands 1 to 3 hang from b3, b4 and b5, and bo has an empty beak.
fn with_warps() -> Colony {
  var colony = Colony(dawn)
  expect colony.join("ann") and colony.join("bo")
  for twig in ["b3", "b4", "b5"] {
    colony.begin("ann", twig, [:down, :down, :down])
    expect colony.let_go("ann").stays
  }

  _ = colony.take_news()
  colony
}

fn Colony.weave_across(edit self, name: Name, from: Str, sides: [Side]) -> Release {
  @begin(name, from, [])
  for side in sides { @thread(name, :right, side) }
  @let_go(name)
}

test "a neighbor can anchor to my work, and I hear of it" {
  var colony = with_warps()
  release = colony.weave_across("bo", "d2", [:over, :under, :over])
  expect release.stays and release.grip == 2 and colony.weave.has(4)
  expect colony.take_news()
    == [News { to: "ann", line: "bo weaves strand 4 through your strands 1, 2, 3." }]
}

test "the answer to `over or under?` takes that crossing, even round a corner" {
  var colony = with_warps()
  expect colony.begin("bo", "b2", [:down, :right]) fails Snag.must_choose(_)
  colony.thread("bo", none, :under)
  colony.thread("bo", none, :over)
  expect colony.bird("bo").perch == at("c4")

  // The question lapses once the blade moves.
  colony.drop("bo")
  expect colony.begin("bo", "b2", [:down, :right]) fails Snag.must_choose(_)
  colony.thread("bo", :down, none)
  expect colony.thread("bo", none, :under) fails Snag.nothing_to_cross(_)
}

test "a careless blade falls when it's let go" {
  var colony = with_warps()
  expect not colony.weave_across("bo", "d2", [:over, :over, :under]).stays
  expect colony.weave.strands.size == 3 and colony.bird("bo").blade is none
}

test "nobody weaves through the blade in my beak, until I leave" {
  var colony = with_warps()
  colony.begin("ann", "b10", [:down, :down])
  colony.begin("bo", "d9", [])
  expect colony.thread("bo", :right, each(none, Side.over)) fails Snag.neighbors_blade(_)

  colony.leave("ann")
  colony.thread("bo", :right, none)
  expect colony.weave.strands.size == 3
}

test "a bird has one blade at a time" {
  var colony = with_warps()
  expect colony.start("bo", at("d9")) fails Refusal.no_blade
  colony.begin("bo", "d9", [])
  expect colony.fetch("bo", :green) fails Refusal.beak_is_full
  colony.drop("bo")
  colony.fetch("bo", :green)
}

test "a step out of turn is refused with its reason" {
  var colony = with_warps()
  (line, reason) = each(
    ("drop", "Your beak is empty"),
    ("fetch over", "The blade isn't in the tree yet."),
    ("fetch start d9 over", "Say which way"),
    ("fetch start d9 start d11", "This blade is already started."),
    ("tug 9", "There's no such strand."),
    ("pull d9", "There's no such strand."),
  )
  expect nests.play(edit colony, "bo", line).contains(reason)
}

test "a bird's view follows its blade" {
  var colony = with_warps()
  colony.begin("bo", "s1", List.filled(5, Direction.right))
  expect colony.bird("bo").perch == at("s6") and colony.bird("bo").view.has(at("t7"))
}

test "a pull that takes nothing else needs no warning" {
  var colony = with_warps()
  expect colony.pull("ann", 2) is :pulled(_)
  expect colony.pull("ann", 2) fails Refusal.no_such_strand
}

test "a warning only covers what it showed" {
  var colony = with_warps()
  expect colony.weave_across("bo", "d2", [:over, :under, :over]).stays
  expect colony.tug("ann", 2).others.map(strand => strand.id) == [4]

  expect colony.weave_across("bo", "e2", [:under, :over, :under]).stays
  expect colony.pull("ann", 2) is :warned(fall) and fall.others.map(strand => strand.id) == [4, 5]
  expect colony.pull("ann", 1) is :warned(_)
  expect colony.weave.strands.size == 5

  _ = colony.take_news()
  expect colony.pull("ann", 1) is :pulled(_)
  expect colony.weave.strands.map(strand => strand.id) == [2, 3]
  expect colony.take_news().map(news => news.line)
    == ["ann pulls out strand 1, which brings down your strands 4, 5."]
}

test "a warning still counts once a strand that it showed is renewed" {
  var colony = with_warps()
  expect colony.weave_across("bo", "d2", [:over, :under, :over]).stays
  expect colony.pull("ann", 2) is :warned(_)

  colony.set_time(dawn + 1m)
  colony.fetch("bo", each(Grass.all))
  _ = colony.renew("bo", 4)
  expect colony.pull("ann", 2) is :pulled(fall) and fall.others.map(strand => strand.id) == [4]
}

test "a warning doesn't cover a new strand that lies just where the one it showed did" {
  var colony = with_warps()
  expect colony.weave_across("bo", "d2", [:over, :under, :over]).stays
  expect colony.pull("ann", 2) is :warned(_)

  expect colony.pull("bo", 4) is :pulled(_)
  expect colony.weave_across("bo", "d2", [:over, :under, :over]).stays
  expect colony.pull("ann", 2) is :warned(fall) and fall.others.map(strand => strand.id) == [5]
}

test "a neighbor's strand can be pulled only while that bird is away" {
  var colony = with_warps()
  expect colony.pull("bo", 1) fails Refusal.guarded_by("ann")
  colony.leave("ann")
  expect colony.pull("bo", 1) is :pulled(_)
}

test "a blade that's still in a beak holds nothing up, and loses the grip of what's pulled" {
  var colony = with_warps()
  colony.begin("bo", "d2", [])
  for side in [Side.over, :under, :over] { colony.thread("bo", :right, side) }
  expect colony.pull("ann", 2) is :pulled(_)
  expect not colony.let_go("bo").stays
}

test "a dry blade snaps at a bend, and what was threaded can still be let go" {
  var colony = with_warps()
  colony.begin("bo", "b10", [:down, :down])
  colony.set_time(dawn + 20m)
  expect colony.thread("bo", :right, none) fails Snag.snaps(_)
  expect colony.thread("bo", :down, none) fails Snag.used_up
  expect colony.let_go("bo").stays
}

test "the wind takes what it warned of, and tells each weaver" {
  var colony = with_warps()
  colony.begin("bo", "b10", [:down, :right])
  expect colony.wrap("bo", none).stays

  colony.expect_wind(:gust, 30s)
  nests.await_wind(edit colony)
  colony.blow()
  expect colony.weave.strands.map(strand => strand.id) == [4]
  expect colony.take_news().filter(news => news.to == "ann").map(news => news.line) == [
    "The leaves stir. A gust is 30 seconds away.",
    "Type `wind` to see why it would take your strands 1, 2, 3.",
    "A gust sweeps through the thorns. It carries off 3 strands.",
    "The gust took your strands 1, 2, 3.",
  ]
}

test "the warning and the wind go by how dry the grass is when the wind blows" {
  var colony = nests.woven([nests.ring])
  (blows_at, is_dry) = each((dawn + 20m - 1ms, false), (dawn + 20m, true))
  colony.set_time(blows_at - 30s)
  colony.expect_wind(:breeze, 30s)
  colony.warn_of_wind()
  colony.start_countdown()
  expect colony.take_news()
      .has(News { to: "ann", line: "Type `wind` to see why it would take your strand 1." })
    == is_dry

  colony.set_time(blows_at)
  colony.blow()
  expect colony.weave.has(1) != is_dry
}

test "a ring takes one lodger" {
  var colony = nests.with_finch()
  expect colony.sing("ann", :finch) is :taken_by(_)
  colony.drop_in(:finch, 0)
  expect colony.lodgers.size == 1 and colony.take_news().is_empty()
}

test "a visitor waits until no blade is in the room, even the singer's own" {
  var colony = nests.woven([nests.ring, nests.left_wall, nests.right_wall])
  weaver = Name(each("ann", "bo"))
  colony.begin(weaver, "d7", [])
  expect nests.play(edit colony, "ann", "sing lovebird").contains("Someone's still weaving")
  colony.drop_in(:lovebird, 0)
  expect colony.lodgers.is_empty()

  colony.drop(weaver)
  if each(true, false) { _ = colony.sing("ann", :lovebird) } else { colony.drop_in(:lovebird, 0) }
  expect colony.lodgers.map(lodger => lodger.visitor) == [:lovebird]
}

test "a song calls a visitor to the nearest ring in view" {
  var colony = nests.woven([nests.ring, "fetch start b14 s 5 w 3 done"])
  (perch, answer) = each(("d6", "round d7"), ("d13", "round d12"), ("s30", "no ring in view"))
  colony.fly("bo", at(perch))
  expect nests.play(edit colony, "bo", "sing hen").contains(answer)
}

test "a visitor who drops in tells the builders why it won't stay" {
  var colony = nests.woven([nests.ring])
  colony.drop_in(:finch, 7)
  news = colony.take_news()
  expect colony.lodgers.is_empty() and news.all(item => item.to == "ann")
  expect news[1].line == "  \"The walls have 0 crossings. I trust no fewer than 4.\""
}

test "a visitor may drop in on any empty ring, and says all that it would to a song" {
  var colony = nests.woven([nests.ring, "fetch start b14 s 5 w 3 done"])
  (luck, perch) = each((0, "d6"), (1, "d13"))
  visitor = each(Visitor.all)
  colony.drop_in(visitor, luck)
  heard = colony.take_news().map(news => news.line)

  colony.fly("ann", at(perch))
  expect colony.sing("ann", visitor) == :verdict(heard)
}

test "a pull that would turn a lodger out is shown first" {
  var colony = nests.with_finch()
  expect colony.pull("ann", 2) is :warned(fall)
    and fall.others.is_empty()
    and fall.homeless.size == 1
  expect colony.pull("ann", 2) is :pulled(_) and colony.lodgers.is_empty()
}

test "a lodger who moved in after a tug is shown too" {
  var colony = nests.woven([nests.ring, nests.left_wall])
  _ = colony.tug("ann", 2)
  colony.drop_in(:finch, 0)
  expect colony.pull("ann", 2) is :warned(_)
}

test "only its builders can weave in a home, and the lodger then leaves" {
  var colony = nests.with_finch()
  expect colony.begin("bo", "d7", []) fails Refusal.pecked_at(_)

  // Crossing its wall doesn't make a neighbor one of them.
  expect nests.play(edit colony, "bo", "fetch start b11 s w o done").contains("holds")
  expect nests.play(edit colony, "bo", "fetch start b12 s 2 w w o w").contains("pecks at you")
  colony.drop("bo")
  expect colony.lodgers.size == 1
  _ = nests.play(edit colony, "ann", "fetch start b8 s done")
  expect colony.lodgers.is_empty()
}

test "a lodger stays through a wind that its ring stands, and not one that opens it" {
  var colony = nests.with_finch()
  nests.blow(edit colony, :gale)
  expect colony.lodgers.size == 1
  colony.set_time(dawn + 20m)
  nests.blow(edit colony, :gale)
  expect colony.lodgers.is_empty()
}

test "a wind that comes late spares the strand that the forecast spared" {
  var colony = nests.woven([nests.ring])
  colony.expect_wind(:breeze, 20m - 1ms)
  expect nests.play(edit colony, "ann", "wind").ends_with("It would take nothing of yours.")

  // Both timers are 5 ms late, and the ring dries in that time.
  colony.set_time(dawn + 20m - 30s + 4ms)
  colony.warn_of_wind()
  colony.start_countdown()
  colony.set_time(dawn + 20m + 4ms)
  colony.blow()
  expect colony.weave.has(1)
  expect not colony.take_news().any(news => news.line.contains("your strand"))
}

test "straw that's woven while a wind is overdue still snaps, and time then goes on" {
  var colony = nests.woven(["fetch start b2 s 3 e n 2 wrap", "fetch start b4 s 3 e n 2 wrap"])
  colony.expect_wind(:breeze, 3m)
  nests.await_wind(edit colony)
  colony.set_time(dawn + 3m + 5ms)
  expect nests.play(edit colony, "bo", "fetch straw start d1 e o u o u e 11 done")
    .contains("Strand 3 holds, with grip 3.")
  colony.blow()
  expect colony.weave.strands.map(strand => strand.id) == [1, 2]

  colony.set_time(dawn + 4m)
  expect colony.now == dawn + 4m - 5ms
}
