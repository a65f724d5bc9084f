// Warnings, and winds that come late, against the real main.
import random
import server/scenarios { kill, main_host, set_disk_fault, start, wait, write_bytes }
import ./nests
import ./scenes { Client, hear, join, next_wind, rejoin, repeated, send, with_server }

with scenarios

fn pause(time: Duration) {
  main_host().pause(time)
  wait(time)
}

fn weave_first_nest() {
  for line in [nests.ring, nests.left_wall] { _ = send("ann", line) }
  expect send("ann", "sing finch").contains("settles in")
}

// For each of the strands near ann that's green.
fn minutes_of_green() -> List<Int> {
  send("ann", "strands").lines().filter_map(line => {
    (try line.cut_text("green for ").1).trim_suffix(" min.").to_int()
  })
}

test "a bird that joins after a warning isn't sent it, but can ask, and hears the wind" {
  with_server(has_data_folder: false, is_punctual: true, () => {
    _ = join("ann")
    _ = hear("ann", "is 30 seconds away.", 5m)
    wait(10s)
    heard = join("bob") + send("bob", "wind")
    expect heard.contains("is 20 seconds away.") and not heard.contains("The leaves stir.")
    expect not hear("bob", "sweeps through the thorns.", 20s).contains("The leaves stir.")
  })
}

// ## Pauses

test "a late warning gives 30 seconds, and grass that's plucked in them stays green" {
  with_server(has_data_folder: each(false, true), is_punctual: true, () => {
    _ = join("ann")
    weave_first_nest()
    pause(25m)
    _ = hear("ann", "is 30 seconds away.", 1s)
    wait(10s)
    expect send("ann", "wind").contains("is 20 seconds away.")
    expect send("ann", "fetch renew 1 fetch renew 2\nfetch").count("green for 20 min.") == 2

    _ = hear("ann", "Everything holds.", 20s)
    expect minutes_of_green() == [20, 20]
    expect send("ann", "look").contains("24 squares of green grass")

    _ = hear("ann", "Everything holds.", 5m)
    expect minutes_of_green().size == 2 and send("ann", "look").contains("F")
  })
}

test "the time that a wind was overdue is never made up, even by a restart" {
  with_server(has_data_folder: true, is_punctual: true, () => {
    _ = join("ann")
    weave_first_nest()
    pause(25m)
    _ = hear("ann", "Everything holds.", 31s)
    expect minutes_of_green().count(minutes => minutes >= 15) == 2

    kill()
    start([])
    expect rejoin("ann").ends_with("The red-headed finch at d7 is still at home.\n")
    expect minutes_of_green().count(minutes => minutes >= 15) == 2
  })
}

test "a pause after the warning earns no second one, and doesn't dry my grass" {
  with_server(has_data_folder: each(false, true), is_punctual: true, () => {
    _ = join("ann")
    weave_first_nest()
    _ = hear("ann", "is 30 seconds away.", 5m)
    wait(10s)
    pause(25m)
    expect not hear("ann", "Everything holds.", 1s).contains("The leaves stir.")
    expect minutes_of_green().count(minutes => minutes >= 15) == 2
  })
}

// ## Stalls

// The next save, which begins within the 10 seconds that this waits, takes this long. The server's
// timers run meanwhile, which they don't under the fault `:stalled`.
fn stall_next_save(time: Duration) {
  set_disk_fault(:slow(time))
  wait(10s)
  set_disk_fault(:ok)
}

test "a warning that waits for the disk gives 30 seconds from when it's sent" {
  with_server(has_data_folder: true, is_punctual: true, () => {
    _ = join("ann")
    _ = send("ann", nests.dangler)
    (_, calm) = next_wind("ann")
    wait(calm - 70s)
    stall_next_save(80s)
    wait(40s)
    expect write_bytes("ann", "strands\n", 29s).bytes().is_empty()
    heard = hear("ann", "is 30 seconds away.", 12s)
    expect heard.contains("Strand 1: ann's") and not heard.contains("sweeps")

    wait(29s)
    expect send("ann", "wind").contains("is 1 second away.")
    _ = hear("ann", "took your strand 1.", 1s)
  })
}

test "a stall after the warning earns no second one, and doesn't put the wind off" {
  with_server(has_data_folder: true, is_punctual: true, () => {
    _ = join("ann")
    _ = send("ann", nests.dangler)
    _ = hear("ann", "is 30 seconds away.", 5m)
    stall_next_save(80s)
    expect not hear("ann", "took your strand 1.", 81s).contains("The leaves stir.")
  })
}

test "a stop while a warning waits for the disk takes nothing" {
  with_server(has_data_folder: true, is_punctual: true, () => {
    _ = join("ann")
    _ = send("ann", nests.dangler)
    (_, calm) = next_wind("ann")
    wait(calm - 70s)
    stall_next_save(80s)
    wait(65s)
    start([])
    expect rejoin("ann").ends_with("Still up: your strand 1.\n")
  })
}

test "a bird that's slow to read doesn't delay a wind" {
  with_server(has_data_folder: each(false, true), is_punctual: true, () => {
    _ = join("ann")
    bob = Client()
    bob.write("bob")
    (_, calm) = next_wind("ann")
    wait(calm - 35s)
    bob.write(repeated("help", 90))  // The replies fill his socket.
    _ = hear("ann", "is 30 seconds away.", 5s)
    _ = hear("ann", "Everything holds.", 30s)
    expect send("ann", "who") == "In the tree: ann, bob.\n"
  })
}

// ## Any mix of them

// A bird that keeps changing the tree, and notes the second at which it hears of each wind.
type Watcher { client: Client, chore: Text, warnings: List<Int> = [], winds: List<Int> = [] }

fn Watcher.new(name: Str, twig: Str, square: Str) -> Watcher {
  client = Client()
  client.write(name)
  Watcher { client, chore: "fetch start {twig} s done\nsay hi\npull {square}" }
}

fn Watcher.listen(edit self, second: Int) {
  heard = @client.receive()
  expect heard.count("The leaves stir.") == heard.count("is 30 seconds away.")
  @warnings.grow_by(heard.count("The leaves stir."), second)
  @winds.grow_by(heard.count("sweeps through the thorns."), second)
}

test "however the server and its disk are held up, each wind comes 30 seconds after one warning" {
  set_time_limit(120s)
  var luck = random.new(each(0..100))
  with_server(has_data_folder: true, is_punctual: true, () => {
    _ = join("ann")
    var watchers: List<Watcher> = [
      Watcher("bo", "b5", "c5"),
      Watcher("cy", "b7", "c7"),
      Watcher("di", "b9", "c9"),
    ]
    for second in 0..1500 {
      delay = Duration.from_ms(1 + luck.below(60_000))
      match luck.below(200) {
        0 => main_host().pause(delay)
        1..=2 => set_disk_fault(:stalled("nest"), optional: true)
        3..=19 => set_disk_fault(:slow(delay), optional: true)
        20..=29 => set_disk_fault(:ok)
        else => {}
      }

      for watcher in watchers {
        if luck.chance(0.03) { watcher.client.write(watcher.chore) }
      }

      wait(1s)
      for edit watcher in watchers { watcher.listen(second) }
    }

    for watcher in watchers {
      expect watcher.winds.size >= 2 and 0 <= watcher.warnings.size - watcher.winds.size <= 1
      for at, wind in watcher.winds { expect wind - watcher.warnings[at] >= 30 }
    }

    kill()
    set_disk_fault(:ok)
  })
}
