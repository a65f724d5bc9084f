// These tests stop, kill and start the real main, on a simulated disk.
import server/scenarios {
  checkpoint, close, day, move_clock, read_file_bytes, run_command, send_sigterm, start, wait,
  write_bytes, write_file,
}
import ./main
import ./nests

with scenarios

const second_server = "--listen 127.0.0.1:8091 --data nest"

fn with_server(scenario: fn()) {
  scenarios.run(main.main, settings: ["--listen", "127.0.0.1:8090", "--data", "nest"], scenario)
}

fn receive(bird: Str) -> Text { write_bytes(bird, "", 1s).bytes().utf8_lossy() }

fn send(bird: Str, line: Str) -> Text { write_bytes(bird, "{line}\n", 1s).bytes().utf8_lossy() }

// Returns what follows the welcome line.
fn join(bird: Str) -> Text {
  send(bird, bird).cut_text("Welcome to the thorn tree, {bird}.\n").1 else panic("not welcomed")
}

fn rejoin(bird: Str) -> Text {
  close(bird)
  join(bird)
}

// The next wind's name, and how far away it is.
fn next_wind(bird: Str) -> (Text, Duration) {
  outlook = send(bird, "wind").lines().first_where(line => line.contains("A strand will need"))
    else panic("no forecast")
  ["A", wind, "is", count, ..] = outlook.words().list() else panic("no forecast")
  (wind, Duration.from_seconds(count.to_int() else panic("no time")))
}

// ## Time

test "a day spent stopped doesn't dry my grass, whatever the clock does" {
  with_server(() => {
    _ = join("ann")
    _ = send("ann", "fetch start b4 s 5 e 6 n 4 wrap")
    if each(true, false) {
      wait(90s)
      send_sigterm()
    } else {
      wait(100s)
      scenarios.kill()
    }

    wait(day)
    move_clock(each(0s, -30 * day))
    start([])
    expect rejoin("ann") == "Still up: your strand 1.\n"
    expect send("ann", "strands") == "Strand 1: ann's, b4 to b10, grip 4, green for 19 min.\n"
  })
}

test "a wind that was near comes 3 minutes after the start, with its warning" {
  with_server(() => {
    _ = join("ann")
    (wind, calm) = next_wind("ann")
    wait(calm - 20s)
    send_sigterm()
    wait(1h)
    start([])
    _ = rejoin("ann")
    expect next_wind("ann") == (wind, 180s)

    wait(148s)
    expect receive("ann") == ""
    wait(1s)
    expect receive("ann") == "* The leaves stir. A {wind} is 30 seconds away.\n"
    wait(28s)
    expect receive("ann") == ""
    wait(1s)
    expect receive("ann") == "* A {wind} sweeps through the thorns. Everything holds.\n"
  })
}

// Waits for a wind that's at least this far away.
fn await_calm(bird: Str, at_least: Duration) -> (Text, Duration) {
  loop {
    (wind, calm) = next_wind(bird)
    if calm >= at_least { return (wind, calm) }
    wait(calm)
  }
}

test "a wind that was far off is still as far" {
  with_server(() => {
    _ = join("ann")
    (wind, _) = await_calm("ann", 250s)
    wait(each(4s, 39s, 45s))
    (_, left) = next_wind("ann")
    send_sigterm()
    wait(1h)
    start([])
    _ = rejoin("ann")
    (after, now_left) = next_wind("ann")
    expect after == wind
    expect left - 1s <= now_left <= left
  })
}

test "the first visitor drops in 2 minutes after the start" {
  with_server(() => {
    _ = join("ann")
    _ = send("ann", nests.ring)
    wait(100s)
    start([])
    _ = rejoin("ann")
    wait(117s)
    expect receive("ann") == ""
    wait(2s)
    expect receive("ann").contains("tugs at the ring round d7")
  })
}

// ## The folder

// Another server says why, and exits with 1 before it listens.
fn expect_refusal(arguments: Str, why: Str) {
  outcome = run_command(arguments)
  expect outcome.exit_code == 1 and outcome.stdout == "" and outcome.stderr.contains(why)
}

test "a second server on the folder is refused, and the first plays on" {
  with_server(() => {
    _ = join("bob")
    expect_refusal(second_server, "another server is using the folder")
    expect send("bob", nests.ring).contains("Strand 1 holds")
    start([])
    expect rejoin("bob") == "Still up: your strand 1.\n"
  })
}

test "a damaged tree is refused each time, and left as it is" {
  with_server(() => {
    _ = join("ann")
    _ = send("ann", nests.ring)
    send_sigterm()
    whole = read_file_bytes("nest/tree") else panic("nothing was kept")
    damaged = each(copy "not a tree".bytes, [], copy whole[..whole.size - 1], whole + [0])
    write_file("nest/tree", damaged)
    for _ in 0..2 { expect_refusal(second_server, "damaged") }
    expect read_file_bytes("nest/tree") == damaged
  })
}

test "an ordinary file can't be the folder" {
  with_server(() => {
    write_file("notes", "mine")
    expect_refusal("--listen 127.0.0.1:8091 --data notes", "notes")
    expect scenarios.read_file("notes") == "mine"
  })
}

test "a folder that can't be written is refused" {
  with_server(() => {
    send_sigterm()
    scenarios.set_disk_fault(each(:full, :error))
    expect_refusal(second_server, "can't keep the tree")
  })
}
