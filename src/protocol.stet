// Turns a player's line into a command.
import ./blade { Grass }
import ./strand { Side, StrandId }
import ./tree { Direction, Square, columns }
import ./visitors { Visitor }
import ./weave { Weave }

pub type Command =
  | steps(List<Step>)
  | look(Square?)
  | tree
  | strands
  | wind
  | tug(Target)
  | pull(Target)
  | sing(Visitor?)
  | who
  | say(Text)
  | help
  | quit

// A strand, by its number or as the one on top at a square.
pub type Target = numbered(StrandId) | on_top_at(Square)

// Returns none for a square with no strand on it. A number isn't checked.
pub fn Target.id_in(self, weave: Weave) -> StrandId? {
  match self {
    :numbered(id) => id
    :on_top_at(square) => weave.top_at(square)?.id
  }
}

// One line can hold any number of these.
pub type Step =
  | fetch(Grass)
  | start(Square)
  | thread(Direction?, Side?)
  | back
  | wrap(Direction?)
  | done
  | drop
  | renew(Target)

// What a player is told about a line that isn't a command.
pub data BadLine { reason: Text }

// Returns none unless the line is safe to show on another player's terminal.
pub fn printable(line: [u8]) -> Str? {
  text = (try line.utf8()).trim()
  for character in text.chars {
    if character.is_unsafe_to_print() { return none }
  }

  text
}

pub fn parse(line: Str) -> Command {
  lower = line.lower_ascii()
  words = lower.words().list()
  match words {
    ["look"] => :look(none)
    ["look", square] => :look(parse_square(square))
    ["tree"] => :tree
    ["strands"] => :strands
    ["wind"] => :wind
    ["tug", ..] => :tug(parse_target(words[1..]))
    ["pull", ..] => :pull(parse_target(words[1..]))
    ["sing"] => :sing(none)
    ["sing", word] => :sing(Visitor.from_name(word))
    ["help", ..] => :help
    ["who"] => :who
    ["say", _, ..] => :say(line.trim()["say".size..].trim())
    ["quit"] => :quit
    else => :steps(parse_steps(words))
  }
}

fn parse_steps(words: [Str]) -> List<Step> {
  var steps = List<Step>(), at = 0
  while at < words.size {
    (next, used) = parse_step(words[at], words.get(at + 1) else "")
    steps.append(next)
    at += used
  }

  steps
}

// Returns the steps that `word` stands for, and how many words they take. `next` is "" at the end.
fn parse_step(word: Str, next: Str) -> (List<Step>, Int) {
  if parse_direction(word) is some(direction) {
    if parse_side(next) is some(side) { return ([:thread(direction, side)], 2) }
    return repeated(:thread(direction, none), next)
  }

  if parse_side(word) is some(side) { return ([:thread(none, side)], 1) }
  match word {
    "fetch" => if Grass.from_name(next) is some(grass) {
      ([:fetch(grass)], 2)
    } else {
      ([:fetch(:green)], 1)
    }
    "start" => ([:start(parse_square(next))], 2)
    "back" => repeated(:back, next)
    "wrap" => if parse_direction(next) is some(way) {
      ([:wrap(way)], 2)
    } else {
      ([:wrap(none)], 1)
    }
    "done" => ([:done], 1)
    "drop" => ([:drop], 1)
    "renew" => ([:renew(parse_target([next]))], 2)
    else => fail BadLine { reason: "I don't understand `{word}` there. Try `help`." }
  }
}

fn repeated(step: Step, next: Str) -> (List<Step>, Int) {
  if not (next.get(0) is some(first) and first.is_digit()) { return ([step], 1) }
  if next.to_int() is some(count) and 1 <= count <= columns { return (List.filled(count, step), 2) }
  fail BadLine { reason: "A count is from 1 to {columns}." }
}

fn parse_square(word: Str) -> Square {
  Square.parse(word)
    else fail BadLine { reason: "Name a square by row and column, from a1 to t36." }
}

fn parse_target(words: [Str]) -> Target {
  if words is [word] {
    if word.to_int() is some(id) { return :numbered(id) }
    if Square.parse(word) is some(square) { return :on_top_at(square) }
  }

  fail BadLine { reason: "Name one strand, by its number or by a square that it's on top of." }
}

fn parse_direction(word: Str) -> Direction? {
  Direction.all.first_where(direction => word == direction.name or word == direction.letter)
}

table parse_side(word: Str) -> Side? {
  "over" or "o"  => :over
  "under" or "u" => :under
  else           => none
}
