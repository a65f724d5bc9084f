// These tests run the real main on a simulated network and clock.
import tasks
import server/scenarios { checkpoint, close, send_sigterm, wait, write_bytes }
import ./nests
import ./scenes { join_all, next_wind, receive, send, with_server }

with scenarios

// ## Connections

test "birds hear each other arrive, talk and leave" {
  with_server(() => {
    join_all(["ann"])
    _ = send("bo", "Bo\r")
    expect receive("ann") == "* bo lands in the tree.\n"
    expect send("bo", "who") == "In the tree: ann, bo.\n"
    expect send("bo", "SAY Good morning") == "You say: Good morning\n"
    expect receive("ann") == "* bo says: Good morning\n"

    reply = write_bytes("bo", "quit\nwho\n", 1s)
    expect reply.bytes() == "You fly off.\n" and reply.is_closed()
    expect receive("ann") == "* bo flies off.\n"
  })
}

test "a name is only letters, and is free again once its connection drops" {
  with_server(() => {
    join_all(["ann"])
    expect send("other", "* ann").ends_with("A name is 1 to 16 letters. What's your name?\n")
    expect send("other", "ann") == "ann is here already. What's your name?\n"
    close("ann")
    wait(1s)
    expect send("other", "ann").starts_with("Welcome")
  })
}

test "of several birds who ask for a name at once, one gets it" {
  with_server(() => {
    replies = simulate(only: [], () => tasks.map_index(3, i => send("client-{i}", "ann")))
    expect replies.count(reply => reply.contains("Welcome")) == 1
  })
}

test "a bad line is refused, reaches nobody else, and doesn't end the game" {
  with_server(() => {
    join_all(["ann", "bo"])
    expect send("ann", "say \u{1b}[2J") == "Send plain text, with no control characters.\n"
    expect send("ann", "say {"a".repeat(600)}") == "That line is too long.\n"
    expect send("ann", "dance").starts_with("I don't understand")
    expect send("ann", "") == ""
    expect send("ann", "who") == "In the tree: ann, bo.\n"
    expect receive("bo") == ""
  })
}

test "a name may have 16 letters and a line 512 bytes, but no more" {
  with_server(() => {
    expect send("ann", "a".repeat(17)).contains("A name is 1 to 16 letters.")
    expect send("ann", "a".repeat(16)).starts_with("Welcome")
    expect send("ann", "say {"a".repeat(508)}").starts_with("You say")
    expect send("ann", "say {"a".repeat(509)}") == "That line is too long.\n"
  })
}

test "a count or a square that's out of range is refused, and its whole line does nothing" {
  with_server(() => {
    join_all(["ann"])
    expect send("ann", "fetch start b4 s 37") == "A count is from 1 to 36.\n"
    expect send("ann", "drop") == "Your beak is empty, so `fetch` a blade.\n"
    expect send("ann", "look u1") == "Name a square by row and column, from a1 to t36.\n"
  })
}

test "a connection is closed if its name is too long even for a line" {
  with_server(() => {
    _ = receive("ann")
    reply = write_bytes("ann", "{"a".repeat(513)}\n", 1s)
    expect reply.bytes() == "That line is too long.\n" and reply.is_closed()
  })
}

test "a connection has one minute to give a name" {
  with_server(() => {
    _ = receive("shy")
    wait(55s)
    expect not write_bytes("shy", "", 1s).is_closed()
    wait(10s)
    expect write_bytes("shy", "", 1s).is_closed()
  })
}

test "a connection can't put off giving a name with a byte now and then" {
  with_server(() => {
    _ = write_bytes("shy", "a", 1s)
    wait(40s)
    _ = write_bytes("shy", "a", 1s)
    wait(25s)
    expect write_bytes("shy", "", 1s).is_closed()
  })
}

test "only a name, and then only a whole line, keeps a connection's place" {
  (opening, dribble, limit) = each(
    ("", "a", 1m),
    ("", "\n", 1m),
    ("", "no name\n", 1m),
    ("ann\n", "a", 30m),
    ("ann\n", "a".repeat(600), 30m),
  )
  with_server(() => {
    _ = write_bytes("slow", opening, 1s)
    for _ in 0..3 {
      wait(limit / 4)
      expect not write_bytes("slow", dribble, 1s).is_closed()
    }

    wait(limit / 4 + 1s)
    goodbye = write_bytes("slow", "", 1s)
    expect goodbye.is_closed() and goodbye.bytes().ends_with("you doze off.\n")
  })
}

test "a bird that sends a line within each 30 minutes stays" {
  with_server(() => {
    join_all(["ann"])
    for _ in 0..3 {
      wait(29m)
      _ = send("ann", "")
    }

    expect send("ann", "who").ends_with("In the tree: ann.\n")
  })
}

test "a web page can't post its way into the tree" {
  with_server(() => {
    reply = write_bytes("browser", "POST / HTTP/1.1\r\nHost: tree\r\n\r\neve\n", 1s)
    expect reply.is_closed() and not reply.bytes().contains("Welcome")
  })
}

test "a flood of lines is paced, and all of it is answered" {
  with_server(() => {
    join_all(["ann"])
    early = send("ann", "who\n".repeat(150)).count("In the tree")
    wait(10s)
    expect 100 <= early < 120 and early + receive("ann").count("In the tree") == 150
  })
}

test "a flood of names that are taken is paced too" {
  with_server(() => {
    join_all(["ann"])
    expect send("other", "ann\n".repeat(150)).count("is here already") < 120
  })
}

test "lines of every kind are paced alike, with a name or without" {
  (has_name, line) = each(
    (false, "ann"),
    (false, "no name"),
    (false, ""),
    (true, "who"),
    (true, "dance"),
    (true, "\u{1b}"),
    (true, "a".repeat(513)),
  )
  with_server(() => {
    join_all(["ann"])
    _ = if has_name { send("bo", "bo") } else { receive("bo") }
    wait(1s)

    // Each of these lines gets one line in reply.
    early = write_bytes("bo", "{line}\n".repeat(125), 1s).bytes().utf8_lossy().count("\n")
    wait(10s)
    expect 100 <= early < 120 and early + receive("bo").count("\n") == 125
  })
}

test "a blade dries in an idle bird's beak, and then the bird dozes off" {
  with_server(() => {
    join_all(["ann"])
    expect send("ann", "fetch").contains("squares of green grass")
    wait(21m)
    _ = receive("ann")
    expect send("ann", "look").contains("squares of dry grass")
    wait(31m)
    expect receive("ann").ends_with("you doze off.\n")
  })
}

test "a shutdown says goodbye, and doesn't wait for an idle bird" {
  with_server(() => {
    join_all(["ann"])
    since = checkpoint()
    send_sigterm()
    expect since.exit_codes() == [0]
    expect checkpoint().at - since.at < 3000
    expect receive("ann").contains("The server is stopping.")
  })
}

test "a client that keeps reconnecting can't drown out the game" {
  with_server(() => {
    join_all(["ann"])
    began = checkpoint()
    var heard = 0
    for _ in 0..10 {
      _ = send("bob", "bob\n{"say squawk\n".repeat(95)}quit")
      close("bob")
      heard += receive("ann").count("* bob ")
    }

    expect 30 <= heard <= 30 + (checkpoint().at - began.at) / 1000
  })
}

test "a bird that comes back is told what's still up, and starts there" {
  with_server(() => {
    join_all(["ann"])
    _ = send("ann", "{nests.dangler}\nquit")
    expect send("again", "ann")
      .ends_with("Welcome to the thorn tree, ann.\nStill up: your strand 1.\n")
    expect send("again", "look") == send("again", "look b24")
  })
}

test "without --data, a restart clears the tree and nothing is written" {
  with_server(() => {
    join_all(["ann"])
    _ = send("ann", nests.dangler)
    wait(1m)
    scenarios.start([])
    expect send("again", "ann").contains("Here's a first nest")
    expect send("again", "look b24\nstrands").ends_with("There's no grass near you.\n")
    expect scenarios.count_writes_containing("ann") == 0
  })
}

// ## Weaving

test "a ring stays up, and a neighbor sees it" {
  with_server(() => {
    join_all(["ann", "bo"])
    expect send("ann", "fetch start b4")
      .ends_with("24 squares of green grass. Tip at b4, grip 2.\n")
    expect send("ann", "down 5 right 6 up 4 wrap")
      .ends_with("You wrap the tip round b10. Strand 1 holds, with grip 4.\n")
    expect send("bo", "tree").contains("g  . . . \\-----------/ . .")
    expect send("bo", "strands") == "Strand 1: ann's, b4 to b10, grip 4, green for 20 min.\n"
    _ = send("bo", "look s30")
    expect send("bo", "strands") == "There's no grass near you.\n"
  })
}

test "a line stops at a crossing to ask, and keeps the steps before it" {
  with_server(() => {
    join_all(["ann"])
    _ = send("ann", "fetch start b4 down 5 done")
    expect send("ann", "fetch start d1 right 5 done").ends_with("""
      A strand crosses your way at d4. Go `over` or `under`?
      In your beak: 21 squares of green grass. Tip at d3, grip 0: too loose to let go.

      """)
    expect send("ann", "under right").contains("d  ============|==(=)")
    expect send("ann", "done").ends_with("falls. It had grip 0, and needed 2.\n")
  })
}

test "straw is drawn as dry, and snaps at a bend" {
  with_server(() => {
    weave_together()
    expect send("bo", "fetch straw start e2 e u o u e s")
      .contains("Snap! The dry blade breaks off at e6.")
    expect send("bo", "done").contains("e  .   ~~~~|~~~~~~~|~~~~   .")
  })
}

test "of several birds who reach for one square at once, one gets it" {
  with_server(() => {
    birds: List<Text> = ["ann", "bo", "cy"]
    join_all(birds)
    replies = simulate(only: [], () => tasks.map(birds, bird => send(bird, "fetch start b4 down")))
    expect replies.count(reply => reply.contains("A neighbor is still weaving at c4.")) == 2
  })
}

test "`renew` needs a strand, or its whole line does nothing" {
  with_server(() => {
    join_all(["ann"])
    expect send("ann", "fetch renew")
      == "Name one strand, by its number or by a square that it's on top of.\n"
    expect send("ann", "drop") == "Your beak is empty, so `fetch` a blade.\n"
  })
}

// ## Pulling

// Ann's strands 1 to 3 hang from a twig, and bo's strand 4 is held only by them.
fn weave_together() {
  join_all(["ann", "bo"])
  _ = send("ann", "fetch start b3 s 3 done fetch start b4 s 3 done fetch start b5 s 3 done")
  expect send("bo", "fetch start d2 e o u o done").contains("Strand 4 holds, with grip 2.")
  expect receive("ann") == "* bo weaves strand 4 through your strands 1, 2, 3.\n"
}

test "a pull first shows what would fall, and then tells its weaver" {
  with_server(() => {
    weave_together()
    expect send("bo", "pull d4").starts_with("That's ann's strand")
    expect send("bo", "tug d3").ends_with("Nothing else would fall with strand 4.\n")

    warning = send("ann", "pull d4")
    expect warning.contains("d  .   xxxxxxxxxxxxx   .")
    expect warning.ends_with("would bring down bo's strand 4.\nTo go ahead, `pull 2` again.\n")
    expect receive("bo") == ""

    expect send("ann", "pull 2").ends_with("You pull out strand 2, and down goes bo's strand 4.\n")
    expect receive("bo") == "* ann pulls out strand 2, which brings down your strand 4.\n"
  })
}

test "a strand that's anchored just as its support is pulled never falls unseen" {
  with_server(() => {
    weave_together()
    _ = send("ann", "tug 2")
    (pull, weave) = simulate(
      only: [],
      () => tasks.all(() => send("ann", "pull 2"), () => send("bo", "fetch start e2 e u o u done")),
    )
    expect pull.contains("You pull out") != weave.contains("Strand 5 holds")
  })
}

test "a strand that's renewed just as its support is pulled falls as the preview showed" {
  with_server(() => {
    weave_together()
    _ = send("ann", "tug 2")
    (pull, renewal) = simulate(
      only: [],
      () => tasks.all(() => send("ann", "pull 2"), () => send("bo", "fetch straw renew 4")),
    )
    expect pull.ends_with("You pull out strand 2, and down goes bo's strand 4.\n")
    expect renewal.contains("Strand 4 is renewed: dry.") != renewal.contains("no such strand")
    expect not send("bo", "strands").contains("Strand 4")
  })
}

// ## Wind

test "within five minutes a wind is announced, and takes what was forecast" {
  with_server(() => {
    weave_together()
    expect send("bo", "wind").ends_with("Strand 4 would slide out. It has grip 2.\n")
    wait(5m)
    news = receive("bo")
    expect news.starts_with("* The leaves stir.") and news.ends_with("took your strand 4.\n")
    expect send("bo", "strands") == "There's no grass near you.\n"
    expect send("bo", "wind").ends_with("It would take nothing of yours.\n")
  })
}

test "each wind is the one that was forecast, and comes on time after its warning" {
  with_server(() => {
    join_all(["ann"])
    for _ in 0..12 {
      (wind, calm) = next_wind("ann")
      expect 3m - 10s <= calm <= 5m

      // Each `send` and `receive` takes up to a second too.
      wait(calm - 35s)
      expect receive("ann") == ""
      wait(6s)
      expect receive("ann") == "* The leaves stir. A {wind} is 30 seconds away.\n"
      wait(22s)
      expect receive("ann") == ""
      wait(6s)
      expect receive("ann") == "* A {wind} sweeps through the thorns. Everything holds.\n"
    }
  })
}

// ## Visitors

test "a song with no visitor's name lists what each of them wants" {
  with_server(() => {
    join_all(["ann"])
    expect send("ann", each("sing", "sing crow")) == """
      Call one to the nearest ring, as in `sing finch`. They want:
        finch    room 4-20, 4+ crossings, up to 8 thin spots, breeze-proof
        lovebird room 8-16, 8+ crossings, up to 3 thin spots, gust-proof
        hen      room 4-12, 16+ crossings, no thin spots, gale-proof, green
        falcon   room 16-36, 16+ crossings, no thin spots, gust-proof, dry

      """
  })
}

test "a visitor says what's wrong, and moves in once that's mended" {
  with_server(() => {
    join_all(["ann", "bo"])
    expect send("ann", "sing finch").starts_with("You sing, but there's no ring in view.")
    _ = send("ann", nests.ring)
    expect send("ann", "sing finch") == """
      You hang upside down, flap and sing.
      A red-headed finch tugs at the ring round d7, and flies off.
        "The walls have 0 crossings. I trust no fewer than 4."
        "Daylight shows through at c4 c10 d4 d10 e4 e10 f4 f10 g5 g6 g7 g8 g9. I can bear 8 such spots."

      """

    _ = send("bo", nests.left_wall)
    expect send("ann", "sing finch").contains("and settles in.")
    expect receive("bo")
      == "* A red-headed finch moves in at d7, in the ring woven by ann and bo!\n"
    expect send("bo", "look").contains("   F   ")
    expect send("bo", "pull 2")
      .contains("It would turn out the red-headed finch at d7.\nTo go ahead")
  })
}

test "a lodger joins in a song, and everyone hears when it's turned out" {
  with_server(() => {
    join_all(["ann", "bob"])
    for line in [nests.ring, nests.left_wall, "sing finch"] { _ = send("ann", line) }
    _ = receive("bob")
    expect send("bob", "sing hen")
      == "You sing, and the red-headed finch at d7 joins in. That ring is taken.\n"

    news = "* Its home is disturbed, and the red-headed finch at d7 flies away.\n"
    expect send("ann", "fetch start b8 s done").ends_with(news)
    expect receive("bob") == news
  })
}

test "of two visitors who are called to one ring at once, one moves in" {
  with_server(() => {
    join_all(["ann", "bo"])
    for line in [nests.ring, nests.left_wall, nests.right_wall] { _ = send("ann", line) }
    (first, second) = simulate(
      only: [],
      () => tasks.all(() => send("ann", "sing finch"), () => send("bo", "sing lovebird")),
    )
    expect first.contains("settles in") != second.contains("settles in")
  })
}

test "a visitor drops in unasked" {
  with_server(() => {
    join_all(["ann"])
    _ = send("ann", nests.ring)
    wait(2m)
    expect receive("ann").contains("tugs at the ring round d7, and flies off.\n*   \"")
  })
}
