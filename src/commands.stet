// Carries out a bird's command, and words the reply.
import ./colony { Colony, Name }
import ./protocol { Command }

pub fn run(edit colony: Colony, name: Name, command: Command) -> Text {
  match command {
    :who => "In the tree: {colony.birds.keys().sorted().map(bird => "{bird}").join(", ")}."
    :say(words) => {
      colony.tell_others(name, "{name} says: {words}")
      "You say: {words}"
    }
    :quit => "You fly off."
  }
}
