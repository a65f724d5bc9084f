// For tests: nests, woven by the lines that a player would type.
import ./cloth { dawn }
import ./colony { Colony, Name }
import ./commands
import ./protocol
import ./wind { Wind }

// A room of 4 by 5 under the top left branch.
pub const ring = "fetch start b4 down 5 right 6 up 4 wrap"

// These zigzag through the ring's sides.
pub const left_wall = "fetch start b3 s e o e s w u w s e o e s w u w done"
pub const right_wall = "fetch start b11 s w o w s e u e s w o w s e u e done"

// This ends on the ring's right side, so it lines the room with one square.
pub const one_crossing = "fetch start b11 s 4 w o done"

// The same ring and left wall, under the top right branch.
pub const far_ring = "fetch start b24 s 5 e 6 n 4 wrap"
pub const far_wall = "fetch start b23 s e o e s w u w s e o e s w u w done"

// It hangs by one wrap, so any wind takes it.
pub const dangler = "fetch start b24 s 5 done"

// Strands 1 to 3 hang from a twig, and strand 4 runs straight through them, with loose ends.
pub const mat: List<Text> = [
  dangler,
  "fetch start b25 s 5 done",
  "fetch start b26 s 5 done",
  "fetch start d23 e o u o done",
]

// A room of 3 by 3, with a double wall that's bound on all three sides.
pub const fine_nest: List<Text> = [
  ring,
  "fetch start b3 s 6 e 8 n 5 wrap",
  "fetch start b2 s e o u e s w o u w s e o u e done",
  "fetch start b12 s w o u w s e o u e s w o u w done",
  "fetch start i6 n o u n e s o u s e n o u n done",
]

// Plays a line, and returns the reply.
pub fn play(edit colony: Colony, name: Name, line: Str) -> Text {
  commands.run(edit colony, name, protocol.parse(line) catch e { panic("{e.reason}") })
}

// Lets time pass, through the next wind's warning, until that wind is due.
pub fn await_wind(edit colony: Colony) {
  colony.set_time(colony.clock + colony.time_until_warning_or_wind())
  colony.warn_of_wind()
  colony.start_countdown()
  colony.set_time(colony.clock + 30s)
}

// The wind blows 30 seconds from now.
pub fn blow(edit colony: Colony, wind: Wind) {
  colony.expect_wind(wind, 30s)
  await_wind(edit colony)
  colony.blow()
}

// Ann weaves each line, which has to end in a strand that holds. Bo is there too.
pub fn woven(lines: [Str]) -> Colony {
  var colony = Colony(dawn)
  expect colony.join("ann") and colony.join("bo")
  for line in lines {
    expect play(edit colony, "ann", line).contains("holds, with grip")
  }

  _ = colony.take_news()
  colony
}

// README.md's first nest: a finch lives in ann's strands 1 and 2.
pub fn with_finch() -> Colony {
  var colony = woven([ring, left_wall])
  expect play(edit colony, "bo", "sing finch").contains("settles in") and colony.lodgers.size == 1
  expect colony.take_news()[0].line
    == "A red-headed finch moves in at d7, in the ring woven by ann!"
  colony
}
