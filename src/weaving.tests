// Weaving and renewing, by the lines that a player types and the replies that it's sent.
import ./cloth { dawn }
import ./help
import ./nests { mat, play, with_finch, woven }
import ./rings

// The reply says why, and nothing at all has changed.
fn expect_refusal(edit colony: Colony, name: Name, line: Str, why: Str) {
  before = copy colony
  expect play(edit colony, name, line).lines()[0] == why
  expect colony.has_same_tree(before) and colony.birds == before.birds
}

// ## Threading

test "a step that the tree doesn't allow is refused with its reason" {
  var colony = woven([])
  for (line, answer) in [
    ("fetch start d1 w", "That's beyond the tree."),
    ("drop fetch start c10 n", "There's a twig at b10. You can `wrap` round it, but not pass it."),
    ("drop fetch start d10 e s w n", "A blade can't cross itself, as it would at d10."),
    ("drop fetch start c16 wrap", "Say which twig, as in `wrap up`."),
    ("wrap up", "You wrap the tip round b16. Strand 1 holds, with grip 2."),
    ("fetch start c16", "There's grass at c16. Start on a twig or an empty square."),
    ("drop fetch start b4 done", "Thread the blade at least one square first."),
  ] {
    expect play(edit colony, "ann", line).lines().has(answer)
  }
}

test "a blade whose support blows away falls when it's let go, and takes no number" {
  var colony = woven([mat[0], mat[1], mat[2]])
  expect play(edit colony, "ann", "fetch start d23 e o u o").ends_with("Tip at d26, grip 2.")
  nests.blow(edit colony, each(:breeze, :gust, :gale))
  expect colony.weave.strands.is_empty()
  expect play(edit colony, "ann", "look").lines().last()
    == "In your beak: 20 squares of green grass. Tip at d26, grip 0: too loose to let go."
  expect play(edit colony, "ann", "done").contains("the blade slides out and falls")
  expect play(edit colony, "ann", "fetch start b24 s done").contains("Strand 4 holds")
}

// ## Renewing

test "a renewal changes only that strand's age and my beak" {
  var colony = with_finch()
  colony.set_time(dawn + 130s)
  (picture, close_up) = (play(edit colony, "ann", "tree"), play(edit colony, "ann", "look"))
  birds = copy colony.birds
  expect play(edit colony, "ann", "fetch renew 1") == """
    {close_up}
    You tear a green blade from the tussocks below.
    Strand 1 is renewed: green for 20 min.
    """
  expect colony.birds == birds and colony.take_news().is_empty()
  expect play(edit colony, "ann", "tree") == picture and picture.contains("F")
  expect play(edit colony, "ann", "strands") == """
    Strand 1: ann's, b4 to b10, grip 7, green for 20 min.
    Strand 2: ann's, b3 to f3, grip 5, green for 18 min.
    """
  expect play(edit colony, "ann", nests.dangler).contains("Strand 3 holds")
}

test "a renewed strand dries when its blade would have" {
  var colony = with_finch()
  _ = play(edit colony, "ann", "fetch")
  colony.set_time(dawn + 310s)
  expect play(edit colony, "ann", "renew 2").ends_with("\nStrand 2 is renewed: green for 15 min.")
}

test "a nest that has dried is green once it's renewed, and stands the wind" {
  var colony = with_finch()
  green = play(edit colony, "ann", "look")
  colony.set_time(dawn + 20m)
  colony.expect_wind(each(:breeze, :gust, :gale), 3m)
  expect play(edit colony, "ann", "wind").contains("Strand 1 would snap.")
  expect play(edit colony, "ann", "look") != green

  expect play(edit colony, "ann", "fetch renew 1 fetch renew 2") == """
    {green}
    You tear a green blade from the tussocks below.
    Strand 1 is renewed: green for 20 min.
    You tear a green blade from the tussocks below.
    Strand 2 is renewed: green for 20 min.
    """
  expect play(edit colony, "ann", "wind").ends_with("It would take nothing of yours.")
  nests.await_wind(edit colony)
  colony.blow()
  expect colony.weave.strands.size == 2 and colony.lodgers.size == 1
}

test "straw can renew a straight strand, and a square names the strand on top" {
  var colony = woven(mat)
  for (line, reply) in [
    ("fetch straw renew 4", "Strand 4 is renewed: dry."),
    ("fetch renew d24", "Strand 4 is renewed: green for 20 min."),
    ("fetch renew d25", "Strand 2 is renewed: green for 20 min."),
  ] {
    expect play(edit colony, "ann", line).ends_with(reply)
  }
}

test "a blade needs as many squares as the strand has in the open air" {
  var colony = woven(mat)
  expect play(edit colony, "ann", "fetch straw start m3 e 2 s").contains("Snap!")
  _ = play(edit colony, "ann", "back 3")
  expect_refusal(edit colony, "ann", "renew 4", "That blade is too short for strand 4.")
  expect play(edit colony, "ann", "look").contains("In your beak: 3 squares of dry grass.")

  _ = play(edit colony, "ann", "fetch straw start m3 e 3 s")
  _ = play(edit colony, "ann", "back 4")
  expect play(edit colony, "ann", "renew 4").ends_with("Strand 4 is renewed: dry.")
}

test "a wrap takes none of the blade, so green grass can renew the longest green strand" {
  var colony = woven(["fetch start k2 s 8 e 9 n 7 done", "fetch start b21 s 8 e 9 n 7 wrap"])
  expect colony.weave.strands.map(strand => strand.stitches.size) == [24, 24]
  expect play(edit colony, "ann", "fetch renew {each(1, 2)}").ends_with("green for 20 min.")
}

test "a neighbor may renew my strand only while I'm away, and it stays mine" {
  var colony = with_finch()
  expect_refusal(edit colony, "bo", "renew 9", "Your beak is empty, so `fetch` a blade.")
  expect play(edit colony, "bo", "fetch renew 9")
    .contains("There's no such strand. `strands` lists those near you.")
  expect_refusal(
    edit colony,
    "bo",
    "renew 1",
    "That's ann's strand, and ann is here to chase you off.",
  )

  colony.leave("ann")
  expect play(edit colony, "bo", "renew 1").ends_with("Strand 1 is renewed: green for 20 min.")
  expect colony.join("ann")
  expect help.greet(edit colony, "ann").starts_with("Still up: your strands 1, 2.\n")
}

test "a started blade renews nothing, and stays under a strand that's renewed" {
  var colony = with_finch()
  _ = play(edit colony, "bo", "fetch start e11 w u")
  expect_refusal(edit colony, "bo", "renew 1", "This blade is already started.")

  sight = play(edit colony, "bo", "look")
  colony.set_time(dawn + 1m)
  expect play(edit colony, "ann", "fetch renew 1").contains("Strand 1 is renewed")
  expect play(edit colony, "bo", "look") == sight and sight.contains("(|)===   .")
}

test "the first reason to refuse is the one that's given, and it ends the line" {
  // Bo's blade is dry, and has snapped to 2 squares. Strand 1 is ann's, and strand 2 is bo's.
  var colony = woven([nests.ring])
  _ = play(edit colony, "bo", "{nests.left_wall} fetch straw start m3 e s")
  (first, target, why) = each(
    ("drop", "t1", "Your beak is empty, so `fetch` a blade."),
    ("back", "t1", "This blade is already started."),
    ("drop fetch start b24", "9", "This blade is already started."),
    ("back 2", "t1", "There's no such strand. `strands` lists those near you."),
    ("back 2", "b4", "There's no such strand. `strands` lists those near you."),
    ("back 2", "1", "That's ann's strand, and ann is here to chase you off."),
    ("back 2", "2", "That blade is too short for strand 2."),
  )
  _ = play(edit colony, "bo", first)
  expect_refusal(edit colony, "bo", "renew {target} fetch drop", why)
}

test "dry grass can't renew a strand that has a bend, or a wrap at either end" {
  var colony = woven(
    mat + [
      each(
        "fetch start b4 s 3 done",
        "fetch start e4 n 2 wrap",
        "fetch start e23 e u o u e s done",
      ),
    ]
  )
  (line, age) = each(("fetch straw", 0s), ("fetch", 20m))
  _ = play(edit colony, "ann", line)
  colony.set_time(dawn + age)
  expect_refusal(
    edit colony,
    "ann",
    "renew 5",
    "Dry grass is too brittle to bend or wrap as strand 5 does.",
  )
}

test "a blade that's about to dry can still renew a ring that's just as old" {
  var colony = woven([nests.ring])
  _ = play(edit colony, "bo", "fetch")
  colony.set_time(dawn + 20m - 1ms)
  colony.leave("ann")
  expect play(edit colony, "bo", "renew 1").ends_with("Strand 1 is renewed: green for 1 min.")
  expect colony.weave.strands[0].dries_at == dawn + 20m
}

test "a neighbor's straw can't dry my green strand, though mine can" {
  var colony = woven([
    "fetch start b2 s 5 e n 4 wrap",
    "fetch start b4 s 5 e n 4 wrap",
    "fetch start e1 e o u o u e 11 done",
  ])
  _ = play(edit colony, "bo", "fetch straw")
  expect play(edit colony, "bo", "renew 3").starts_with("That's ann's strand")
  colony.leave("ann")
  for (line, why) in [
    ("renew 3 drop", "That blade would dry sooner than ann's strand 3."),
    ("renew 1", "Dry grass is too brittle to bend or wrap as strand 1 does."),
  ] {
    expect_refusal(edit colony, "bo", line, why)
  }

  colony.set_time(dawn + 10s)
  expect colony.join("ann")
  expect play(edit colony, "ann", "fetch straw renew 3").ends_with("Strand 3 is renewed: dry.")
  colony.leave("ann")
  expect play(edit colony, "bo", "renew 3").ends_with("Strand 3 is renewed: dry.")
}

test "a neighbor's blade can't renew my strand if it was plucked before mine" {
  var colony = woven([])
  _ = play(edit colony, "bo", "fetch")
  colony.set_time(dawn + each(1us, 10s, 20m - 1ms))
  _ = play(edit colony, "ann", nests.dangler)
  colony.leave("ann")
  expect_refusal(edit colony, "bo", "renew 1", "That blade would dry sooner than ann's strand 1.")
  expect play(edit colony, "bo", "fetch renew 1")
    .ends_with("Strand 1 is renewed: green for 20 min.")
}

// ## Weaving in a home

const pecked = "Someone lives at c7, and pecks at you."

// Ann's share is 12, and bo's is 1.
fn shared_nest() -> Colony {
  var colony = woven([nests.ring, nests.left_wall])
  expect play(edit colony, "bo", nests.one_crossing).contains("Strand 3 holds")
  expect play(edit colony, "ann", "sing finch").contains("settles in")
  colony
}

test "one crossing doesn't let a neighbor weave in my lodger's room while I'm here" {
  var colony = shared_nest()
  for line in ["fetch start b7 s done", "drop fetch start c7"] {
    expect play(edit colony, "bo", line).contains(pecked) and colony.lodgers.size == 1
  }

  expect play(edit colony, "ann", "fetch start b8 s done").contains("Strand 4 holds")
  expect colony.lodgers.is_empty()
}

test "a blade that got into the room while I was away goes no further once I'm back" {
  var colony = shared_nest()
  colony.leave("ann")
  expect play(edit colony, "bo", "fetch start b7 s 2").contains("Tip at d7")
  expect colony.join("ann")
  expect_refusal(edit colony, "bo", "done drop", pecked)
  expect_refusal(edit colony, "bo", "s", "Someone lives at e7, and pecks at you.")
  expect play(edit colony, "bo", "back").contains("Tip at c7")

  colony.leave("ann")
  expect play(edit colony, "bo", "done").contains("Strand 4 holds") and colony.lodgers.is_empty()
}

test "a step into a home is pecked only if the blade could get there, and before it can snap" {
  (begun, line, why) = each(
    ("fetch start c7 s", "n", "A blade can't cross itself, as it would at c7."),
    ("fetch start f8", "e", "A neighbor is still weaving at f9."),
    ("fetch", "start f9", "A neighbor is still weaving at f9."),
    ("fetch start b7", "s o", pecked),
    ("fetch straw start d8 w", "n", pecked),
  )
  var colony = shared_nest()
  colony.leave("ann")
  _ = play(edit colony, "bo", begun)
  expect colony.join("ann")
  _ = play(edit colony, "ann", "fetch start f9")
  expect_refusal(edit colony, "bo", line, why)
}

test "letting go is refused after the usual checks, at the blade's first square in the room" {
  (begun, line, why) = each(
    ("b7 s e", "wrap", pecked),
    ("d7 n", "wrap", "Someone lives at d7, and pecks at you."),
    ("c12 w o w u w 2", "done", "Someone lives at c9, and pecks at you."),
    ("b7 s 4 o s", "done", pecked),  // Its tip is out again.
    ("c7", "done", pecked),          // It's too loose to stay.
    ("b7 s 2", "wrap", "There's no twig there to wrap."),
    ("b7 s e 2 o", "wrap", "A blade can't bend on the crossing at c10."),
  )
  var colony = shared_nest()
  colony.leave("ann")
  _ = play(edit colony, "bo", "fetch start {begun}")
  expect colony.join("ann")
  expect_refusal(edit colony, "bo", line, why)
  expect play(edit colony, "bo", "drop").ends_with("The blade flutters to the ground.")
}

fn shares(colony: Colony) -> List<Int> {
  rings.shares(["ann", "bo"], colony.lodgers[0].room, colony.weave)
}

fn gets_in(edit colony: Colony, name: Name) -> Bool {
  reply = play(edit colony, name, "fetch start c7 drop")
  expect reply.contains(pecked) != reply.contains("flutters")
  not reply.contains(pecked)
}

test "a square counts once for each bird whose grass lies on it, on top or beneath" {
  var colony = shared_nest()
  expect shares(colony) == [12, 1]
  for (name, line, bos_share) in [
    ("ann", "fetch start k7 n 3 n o done", 1),  // over her own wall
    ("bo", "fetch start b7 n done", 1),         // A wrap on the roof doesn't count.
    ("bo", "fetch start k8 n 3 n u done", 2),
  ] {
    expect play(edit colony, Name(name), line).contains("holds")
    expect shares(colony) == [12, bos_share]
  }
}

test "a bird that lines the room after its lodger moved in neither gets in nor keeps a builder out" {
  var colony = shared_nest()
  colony.leave("ann")
  expect colony.join("cy")
  for twig in ["k7", "k8"] {
    expect play(edit colony, "cy", "fetch start {twig} n 3 n o done").contains("holds")
  }

  expect gets_in(edit colony, "bo") and not gets_in(edit colony, "cy")
}

// Each weaves half of a ring, and binds the other's half.
fn nest_of_halves() -> Colony {
  var colony = woven(["fetch start b4 s 5 e 3 done"])
  for (name, line) in [
    ("bo", "fetch start b11 s 5 w 3 done"),
    ("bo", nests.left_wall),
    ("ann", "fetch start b12 s w o w s e u e s w o w s e u e done"),
  ] {
    expect play(edit colony, Name(name), line).contains("holds")
  }

  colony.drop_in(:finch, 0)
  colony
}

test "equal shares don't block each other, and a share is counted as it is now" {
  var colony = nest_of_halves()
  expect shares(colony) == [6, 6] and gets_in(edit colony, "ann") and gets_in(edit colony, "bo")

  _ = play(edit colony, "ann", "fetch start b8 s")
  expect play(edit colony, "bo", "fetch start k7 n 3 n u done").contains("Strand 5 holds")
  expect shares(colony) == [6, 7] and gets_in(edit colony, "bo")
  expect_refusal(edit colony, "ann", "done", "Someone lives at c8, and pecks at you.")

  _ = play(edit colony, "bo", "pull 5")
  expect play(edit colony, "ann", "done").contains("Strand 6 holds") and colony.lodgers.is_empty()
}
