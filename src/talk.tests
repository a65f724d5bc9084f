// Chatter from several addresses, against the real main. These birds have sockets of their own,
// since a scene's named connections all come from one address.
import random
import server/scenarios { host, wait }
import ./nests
import ./scenes { Client, repeated, with_server }

with scenarios

const breathless = "You're out of breath. Wait a moment, and say it again.\n"

// Even a simulated server takes a millisecond or two over a burst of lines.
const reply_time = 10ms

// Each machine has an address of its own.
fn join_from(machine: Str, name: Str) -> Client {
  client = host(machine).run_function(() => Client())
  expect client.ask(name).contains("Welcome to the thorn tree, {name}.")
  client
}

fn Client.ask(self, lines: Str) -> Text {
  @write(lines)
  wait(reply_time)
  @receive()
}

test "an address runs out of breath, and its birds play on" {
  with_server(is_punctual: true, () => {
    ann = join_from("east", "ann")
    bob = join_from("west", "bob")
    expect bob.ask(repeated("say hi", 35)) == "You say: hi\n".repeat(29) + breathless.repeat(6)
    expect ann.receive() == "* bob lands in the tree.\n" + "* bob says: hi\n".repeat(29)

    wait(2s)
    expect bob.ask(repeated("say hi", 3)) == "You say: hi\n".repeat(2) + breathless
    expect ann.receive() == "* bob says: hi\n".repeat(2)

    // A new connection and a new name don't renew it.
    expect bob.ask("quit") == "You fly off.\n"
    cy = join_from("west", "cy")
    expect ann.ask("who") == "In the tree: ann, cy.\n"
    expect cy.ask("say hi") == breathless
    expect ann.ask("say hello") == "You say: hello\n"
    expect cy.receive() == "* ann says: hello\n"

    // Other news isn't held back.
    _ = ann.ask(nests.ring)
    _ = cy.ask(nests.left_wall)
    moves_in = "* A red-headed finch moves in at d7, in the ring woven by ann and cy!\n"
    expect cy.ask("sing finch").ends_with(moves_in)
    expect ann.receive() == "* cy weaves strand 2 through your strand 1.\n{moves_in}"
  })
}

test "birds who talk at once from one address share its 30 pieces" {
  with_server(is_punctual: true, () => {
    ann = join_from("east", "ann")
    flock = ["bo", "cy", "di"].map(name => join_from("west", name))
    replies = simulate(only: [], () => tasks.map(flock, bird => bird.ask(repeated("say hi", 20))))
    wait(100ms)
    expect ann.receive().count("says: hi") == 27
    expect (replies + flock.map(bird => bird.receive())).join("").count(breathless) == 33
  })
}

test "a bird that stops reading misses news, and holds nobody up" {
  with_server(is_punctual: true, () => {
    bo = join_from("east", "bo")
    flock = List.filled_by(16, at => "a".repeat(at + 1))
    talkers = flock.map(name => join_from("home-of-{name}", name))
    for _ in 0..25 {
      for bird in talkers { expect bird.ask("say {"a".repeat(500)}").contains("You say") }
    }

    expect (bo.receive() + bo.ask("") + bo.ask("")).contains("* You missed some news.\n")
    expect bo.ask("who").ends_with("In the tree: {flock.join(", ")}, bo.\n")
  })
}

// ## Any mix of chatter, against a model

const machines: List<Text> = ["north", "south"]

// These share the machines in turn.
const names: List<Text> = ["bo", "cy", "di", "ed", "flo", "gus"]

// One machine's allowance, as README.md gives it, and when each of its pieces was heard.
type Tally { thousandths: Int = 30_000, counted_at: Int = 0, heard_at: List<Int> = [] }

fn Tally.at(self, now: Int) -> Int { min(@thousandths + now - @counted_at, 30_000) }

// So close to a refill, the answer would depend on the reply time. chatter.tests has those moments.
fn Tally.is_at_refill(self, now: Int) -> Bool {
  @at(now) < 30_000 and (@at(now) + reply_time.ms()) % 1000 <= 2 * reply_time.ms()
}

fn Tally.take_piece(edit self, now: Int) -> Bool {
  @thousandths = @at(now)
  @counted_at = now
  if @thousandths < 1000 { return false }
  @thousandths -= 1000
  true
}

test "each address is heard just as far as its own allowance goes, however it connects" {
  set_time_limit(120s)
  var luck = random.new(each(0..4))
  with_server(is_punctual: true, () => {
    ann = join_from("east", "ann")
    var seats = names.map(_ => no_client()), tallies = machines.map(_ => Tally {}), refusals = 0
    for _ in 0..250 {
      at = luck.below(names.size)
      name = names[at]
      edit tally = tallies[at % machines.size]
      while tally.is_at_refill(scenarios.now()) { wait(reply_time) }
      now = scenarios.now()
      var pieces = List<Text>()
      if seats[at].take() is some(bird) {
        match luck.below(6) {
          0 | 1 => {
            // It quits, or just drops its connection.
            if luck.chance(0.5) { _ = bird.ask("quit") }
            Net.close(bird.socket)
            wait(reply_time)
            if tally.take_piece(now) { pieces.push("* {name} flies off.\n") }
          }
          2 => {
            expect bird.ask("look\nsay\nwho").contains("In the tree: ann")
            seats[at] = bird
          }
          else => {
            count = 1 + luck.below(12)
            for _ in 0..count {
              if tally.take_piece(now) { pieces.push("* {name} says: hi\n") }
            }

            expect bird.ask(repeated("say hi", count)).count(breathless) == count - pieces.size
            refusals += count - pieces.size
            seats[at] = bird
          }
        }
      } else {
        seats[at] = join_from(machines[at % machines.size], name)
        if tally.take_piece(now) { pieces.push("* {name} lands in the tree.\n") }
      }

      heard = ann.receive().lines().filter(line => names.any(it => line.starts_with("* {it} ")))
      tally.heard_at.grow_by(heard.size, now)
      expect_no_flood(tally.heard_at)
      expect heard.map(line => "{line}\n") == pieces

      // Now and then it's quiet for long enough that an allowance fills up.
      wait(Duration.from_ms(luck.below(if luck.chance(0.03) { 70_000 } else { 400 })))
    }

    expect refusals > 30
  })
}

fn no_client() -> Client? { none }

// No stretch of T seconds that ends with the latest piece has more than 30 + T of them.
fn expect_no_flood(times: [Int]) {
  for first, began in times {
    expect 1000 * (times.size - first) <= 30_000 + times[times.size - 1] - began
  }
}
