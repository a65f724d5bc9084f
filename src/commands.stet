// Carries out a bird's command, and words the reply.
import ./colony { Colony, Name }
import ./help
import ./protocol { Command }
import ./pulling
import ./sights
import ./weaving

pub fn run(edit colony: Colony, name: Name, command: Command) -> Text {
  match command {
    :steps(steps) => weaving.run(edit colony, name, steps)
    :look(place) => {
      if place is some(square) { colony.fly(name, square) }
      picture = sights.close_up(colony, name)
      if sights.beak(colony, name) is some(line) { "{picture}\n{line}" } else { picture }
    }
    :tree => sights.whole_tree(colony)
    :strands => sights.strands_near(colony, name)
    :wind => sights.forecast(colony, name)
    :tug(target) => pulling.tug(edit colony, name, target) catch e { weaving.explain_refusal(e) }
    :pull(target) => pulling.pull(edit colony, name, target) catch e { weaving.explain_refusal(e) }
    :help => help.commands
    :who => "In the tree: {colony.birds.keys().sorted().map(bird => "{bird}").join(", ")}."
    :say(words) => {
      colony.tell_others(name, "{name} says: {words}")
      "You say: {words}"
    }
    :quit => "You fly off."
  }
}
