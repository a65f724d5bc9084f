// Turns a player's line into a command.

pub type Command = who | say(Text) | quit

// What a player is told about a line that isn't a command.
pub data BadLine { reason: Text }

// Returns none unless the line is safe to show on another player's terminal.
pub fn printable(line: [u8]) -> Str? {
  text = (try line.utf8()).trim()
  for character in text.chars {
    if character.is_unsafe_to_print() { return none }
  }

  text
}

pub fn parse(line: Str) -> Command {
  words = line.lower_ascii()
  match words.words().list() {
    ["who"] => :who
    ["say", _, ..] => :say(line["say".size..].trim())
    ["quit"] => :quit
    else => fail BadLine { reason: "I don't understand that." }
  }
}
