// These tests stop, kill and start the real main, on a simulated disk.
import tasks
import server/scenarios {
  checkpoint, day, kill, move_clock, power_loss, read_file_bytes, run_command, send_sigterm,
  set_disk_fault, start, wait, write_bytes, write_bytes_until, write_file,
}
import ./nests
import ./scenes { join, next_wind, receive, rejoin, send, with_server }

with scenarios

const second_server = "--listen 127.0.0.1:8091 --data nest"

// Sends a line, and ends the server the moment that the bird reads these words.
fn crash_on(bird: Str, line: Str, words: Str, is_power_cut: Bool) {
  reply = write_bytes_until(bird, "{line}\n", 6m, got => got.bytes().contains(words))
  expect reply.bytes().contains(words)
  if is_power_cut { power_loss() } else { kill() }
}

// ## Stops and crashes

test "a nest, its finch, a pull and the numbering outlast stops and crashes" {
  is_power_cut = each(false, true)
  with_server(has_data_folder: true, () => {
    _ = join("ann")
    for line in ["fetch start b4 s 6 e 6 n 5 wrap", nests.left_wall, nests.right_wall] {
      _ = send("ann", line)
    }

    _ = send("ann", "fetch start k5 n 2 n o n e s u s e n o n e s u s done")
    without_finch = send("ann", "look d7")
    crash_on("ann", "sing finch", "settles in", is_power_cut)
    start([])
    expect rejoin("ann")
      == "Still up: your strands 1, 2, 3, 4.\nThe red-headed finch at d7 is still at home.\n"
    expect send("ann", "look") == send("ann", "look k5")
    picture = send("ann", "look d7")
    expect picture.contains("F") and picture.replace("F", ".") == without_finch
    expect send("ann", "strands").lines().map(line => line.split_text(", ").get(2))
      == ["grip 14", "grip 5", "grip 5", "grip 5"]
    expect send("ann", "fetch start c7").contains("Tip at c7")
    _ = send("ann", "drop")
    expect join("bob").contains("fetch start b24\n")
    expect send("bob", "fetch start c7").contains("Someone lives at c7, and pecks at you.")

    // A stop takes blades and previews.
    _ = send("bob", "drop")
    for line in nests.mat[..3] { _ = send("bob", line) }
    expect send("bob", nests.mat[3]).contains("Strand 8 holds")
    expect send("bob", "tug 6").ends_with("would bring down bob's strand 8.\n")
    bare = send("bob", "look c30")
    _ = send("bob", "fetch start b30 s 3")
    start([])
    expect rejoin("bob") == "Still up: your strands 5, 6, 7, 8.\n"
    expect send("bob", "look c30") == bare
    expect send("bob", "drop").starts_with("Your beak is empty")
    expect send("bob", "pull 6").ends_with("To go ahead, `pull 6` again.\n")

    crash_on("bob", "pull 6", "You pull out strand 6, and down goes bob's strand 8.", is_power_cut)
    start([])
    expect rejoin("bob") == "Still up: your strands 5, 7.\n"
    expect send("bob", "fetch start b30 s 3 done").contains("Strand 9 holds")
  })
}

test "a builder with no strands left comes back as a stranger, and is still a builder" {
  with_server(has_data_folder: true, () => {
    _ = join("ann") + join("bob")
    for line in [nests.ring, nests.left_wall] { _ = send("ann", line) }
    _ = send("bob", nests.one_crossing)
    expect send("ann", "sing finch").contains("settles in")
    crash_on("bob", "pull 3", "You pull out strand 3.", is_power_cut: false)
    start([])
    greeting = rejoin("bob")
    expect greeting.contains("fetch start b24\n") and not greeting.contains("at home")
    expect send("bob", "fetch start b7 s").contains("Tip at c7")

    _ = rejoin("ann")
    expect send("bob", "done").contains("Someone lives at c7, and pecks at you.\n")
    _ = send("ann", "quit")
    reply = send("bob", "done")
    expect reply.contains("Strand 4 holds") and reply.ends_with("finch at d7 flies away.\n")
  })
}

test "a wind that I heard of isn't undone, and the lost strand's number isn't used again" {
  with_server(has_data_folder: true, () => {
    _ = join("ann")
    _ = send("ann", nests.dangler)
    crash_on("ann", "", "sweeps through the thorns", is_power_cut: each(false, true))
    start([])
    expect rejoin("ann").starts_with("Here's a first nest")
    expect send("ann", "look b24\nstrands").ends_with("There's no grass near you.\n")
    expect send("ann", nests.ring).contains("Strand 2 holds")
  })
}

test "a neighbor who is shown a strand, or told of it, never sees it undone" {
  with_server(has_data_folder: true, () => {
    _ = join("ann") + join("bob")
    _ = send("bob", nests.ring)
    set_disk_fault(:slow(1s))
    _ = write_bytes("ann", "{nests.left_wall}\n", 1ms)
    (line, words) = each(("strands", "Strand 2: ann's"), ("", "ann weaves strand 2"))
    crash_on("bob", line, words, is_power_cut: true)
    set_disk_fault(:ok)
    start([])
    expect rejoin("ann") == "Still up: your strand 2.\n"
  })
}

test "news that needs a later save doesn't go out with older news that's ready" {
  with_server(has_data_folder: true, () => {
    _ = join("ann") + join("bob") + join("cy") + join("di")
    set_disk_fault(:slow(1s))  // A save takes two syncs.

    // Di's change is in the first save, bob's and cy's in the second, and ann's in the third. Bob's
    // news of the last two piles up behind his reply.
    for (bird, line) in [("di", nests.dangler), ("bob", nests.ring), ("cy", nests.right_wall)] {
      _ = write_bytes(bird, "{line}\n", 1ms)
    }

    wait(2.5s)
    _ = write_bytes("ann", "{nests.left_wall}\n", 1ms)
    crash_on("bob", "", "ann weaves strand 4", is_power_cut: true)
    set_disk_fault(:ok)
    start([])
    expect rejoin("ann") == "Still up: your strand 4.\n"
  })
}

test "a reply that's ready doesn't wait for the save that the next line's reply needs" {
  with_server(has_data_folder: true, () => {
    _ = join("ann")
    set_disk_fault(:slow(3s))  // A save takes two syncs.
    expect send("ann", "who\n{nests.dangler}") == "In the tree: ann.\n"
    wait(4.5s)
    expect receive("ann") == ""
    expect receive("ann").ends_with("You let go. Strand 1 holds, with grip 2.\n")
    set_disk_fault(:ok)
  })
}

test "a renewal that I was told of isn't undone" {
  with_server(has_data_folder: true, () => {
    _ = join("ann")
    for line in [nests.ring, nests.left_wall, "sing finch"] { _ = send("ann", line) }
    wait(130s)
    crash_on("ann", "fetch renew 1", "Strand 1 is renewed", is_power_cut: each(false, true))
    start([])
    expect rejoin("ann")
      == "Still up: your strands 1, 2.\nThe red-headed finch at d7 is still at home.\n"
    expect send("ann", "strands").lines() == [
      "Strand 1: ann's, b4 to b10, grip 7, green for 20 min.",
      "Strand 2: ann's, b3 to f3, grip 5, green for 18 min.",
    ]
  })
}

test "a neighbor who is shown a renewal never sees it undone" {
  with_server(has_data_folder: true, () => {
    _ = join("ann") + join("bob")
    for line in nests.mat { _ = send("ann", line) }
    _ = send("bob", "look d25")
    set_disk_fault(:slow(1s))
    _ = write_bytes("ann", "fetch straw renew 4\n", 1ms)
    crash_on("bob", "strands", "grip 2, dry.", is_power_cut: true)
    set_disk_fault(:ok)
    start([])
    _ = rejoin("ann")
    expect send("ann", "strands").ends_with("Strand 4: ann's, d23 to d26, grip 2, dry.\n")
  })
}

test "a change that can't be kept stops the server, and nobody hears of it" {
  with_server(has_data_folder: true, () => {
    _ = join("ann") + join("bob")
    _ = send("bob", nests.ring)
    _ = receive("ann")
    since = checkpoint()
    set_disk_fault(each(:full, :error, :error_after(1)))
    replies = tasks.all(() => send("ann", nests.left_wall), () => send("bob", ""))
    expect replies == ("", "")
    expect since.exit_codes() == [1] and since.was_logged("can't keep the tree")

    set_disk_fault(:ok)
    start([])
    expect rejoin("bob") == "Still up: your strand 1.\n"
  })
}

test "whatever fails while several birds play, what they were told stands, and a pull is whole" {
  set_time_limit(120s)
  with_server(has_data_folder: true, () => {
    _ = join("ann") + join("bob") + join("cy")
    for line in [nests.ring, nests.left_wall, "sing finch", "tug 1"] { _ = send("ann", line) }
    for line in [nests.far_ring, nests.far_wall] { _ = send("bob", line) }

    heard = simulate(
      () => tasks.map(
        [("ann", "pull 1"), ("bob", "sing finch"), ("cy", "fetch start k5 n 2 done")],
        ((bird, line)) => send(bird, line),
      )
    ).join("")

    power_loss()
    start([])
    (ann, bob, cy) = (rejoin("ann"), rejoin("bob"), rejoin("cy"))
    is_pulled = ann == "Still up: your strand 2.\n"
    expect is_pulled
      or ann == "Still up: your strands 1, 2.\nThe red-headed finch at d7 is still at home.\n"
    expect bob.starts_with("Still up: your strands 3, 4.\n")
    if heard.contains("You pull out") or heard.contains("flies away") { expect is_pulled }
    if heard.contains("d27") { expect bob.contains("at d27") }
    if heard.contains("Strand 5 holds") { expect cy == "Still up: your strand 5.\n" }
  })
}

// ## Time

test "a day spent stopped doesn't dry my grass, whatever the clock does" {
  with_server(has_data_folder: true, () => {
    _ = join("ann")
    _ = send("ann", nests.ring)
    if each(true, false) {
      wait(90s)
      send_sigterm()
    } else {
      wait(100s)
      kill()
    }

    wait(day)
    move_clock(each(0s, -30 * day))
    start([])
    expect rejoin("ann") == "Still up: your strand 1.\n"
    expect send("ann", "strands") == "Strand 1: ann's, b4 to b10, grip 4, green for 19 min.\n"
  })
}

test "a wind that was near comes 3 minutes after the start, with its warning" {
  with_server(has_data_folder: true, () => {
    _ = join("ann")
    (wind, calm) = next_wind("ann")
    wait(calm - 20s)
    send_sigterm()
    wait(1h)
    start([])
    _ = rejoin("ann")
    expect next_wind("ann") == (wind, 180s)

    wait(148s)
    expect receive("ann") == ""
    wait(1s)
    expect receive("ann") == "* The leaves stir. A {wind} is 30 seconds away.\n"
    wait(28s)
    expect receive("ann") == ""
    wait(1s)
    expect receive("ann") == "* A {wind} sweeps through the thorns. Everything holds.\n"
  })
}

// Waits for a wind that's at least this far away.
fn await_calm(bird: Str, at_least: Duration) -> (Text, Duration) {
  loop {
    (wind, calm) = next_wind(bird)
    if calm >= at_least { return (wind, calm) }
    wait(calm)
  }
}

test "a wind that was far off is still as far, or up to 30 seconds more after a crash" {
  with_server(has_data_folder: true, () => {
    _ = join("ann")
    (wind, calm) = await_calm("ann", 250s)
    wait(each(4s, 39s, 45s))
    (_, left) = next_wind("ann")
    is_crash = each(true, false)
    if is_crash { power_loss() } else { send_sigterm() }
    wait(1h)
    start([])
    _ = rejoin("ann")
    (after, now_left) = next_wind("ann")
    expect after == wind
    expect left - 1s <= now_left <= if is_crash { min(left + 30s, calm) } else { left }
  })
}

test "the first visitor drops in 2 minutes after the start" {
  with_server(has_data_folder: true, () => {
    _ = join("ann")
    _ = send("ann", nests.ring)
    wait(100s)
    start([])
    _ = rejoin("ann")
    wait(117s)
    expect receive("ann") == ""
    wait(2s)
    expect receive("ann").contains("tugs at the ring round d7")
  })
}

// ## The folder

// Another server says why, and exits with 1 before it listens.
fn expect_refusal(arguments: Str, why: Str) {
  outcome = run_command(arguments)
  expect outcome.exit_code == 1 and outcome.stdout == "" and outcome.stderr.contains(why)
}

test "a second server on the folder is refused, and the first plays on" {
  with_server(has_data_folder: true, () => {
    _ = join("bob")
    expect_refusal(second_server, "another server is using the folder")
    expect send("bob", nests.ring).contains("Strand 1 holds")
    start([])
    expect rejoin("bob") == "Still up: your strand 1.\n"
  })
}

test "a damaged tree is refused each time, and left as it is" {
  with_server(has_data_folder: true, () => {
    _ = join("ann")
    _ = send("ann", nests.ring)
    send_sigterm()
    whole = read_file_bytes("nest/tree") else panic("nothing was kept")
    damaged = each(copy "not a tree".bytes, [], copy whole[..whole.size - 1], whole + [0])
    write_file("nest/tree", damaged)
    for _ in 0..2 { expect_refusal(second_server, "damaged") }
    expect read_file_bytes("nest/tree") == damaged
  })
}

test "an ordinary file can't be the folder" {
  with_server(has_data_folder: true, () => {
    write_file("notes", "mine")
    expect_refusal("--listen 127.0.0.1:8091 --data notes", "notes")
    expect scenarios.read_file("notes") == "mine"
  })
}

test "a folder that can't be written is refused" {
  with_server(has_data_folder: true, () => {
    send_sigterm()
    set_disk_fault(each(:full, :error))
    expect_refusal(second_server, "can't keep the tree")
  })
}

test "whatever fails as a server starts or stops, the next one has the tree" {
  set_time_limit(120s)
  with_server(has_data_folder: true, () => {
    _ = join("ann")
    _ = send("ann", nests.ring)
    simulate(() => start([]))
    power_loss()
    start([])
    expect rejoin("ann") == "Still up: your strand 1.\n"
  })
}
