// Carries out a bird's command, and words the reply.
import ./colony { Colony, Name }
import ./help
import ./protocol { Command }
import ./pulling
import ./refusals
import ./sights
import ./strand { all_lie_on }
import ./visitors { Visitor }
import ./weaving

pub fn run(edit colony: Colony, name: Name, command: Command) -> Text {
  // **No command but `pull` takes a strand,** and only `renew` changes one's age.
  claim command is :pull(_) or all_lie_on(old colony.weave.strands, colony.weave.strands)
  claim command is :pull(_)
    or (command is :steps(steps) and weaving.has_renewal(steps))
    or (old colony.weave.strands).is_prefix_of(colony.weave.strands)

  // **A pull never counts as its own preview.**
  claim if command is :pull(_) { colony.holds_no_surprise(old colony, name) }

  // **No command touches another bird,** its blade or the preview that it was shown.
  claim colony.leaves_others_alone(old colony, name)

  match command {
    :steps(steps) => weaving.run(edit colony, name, steps)
    :look(place) => {
      if place is some(square) { colony.fly(name, square) }
      picture = sights.close_up(colony, name)
      if sights.beak(colony, name) is some(line) { "{picture}\n{line}" } else { picture }
    }
    :tree => sights.whole_tree(colony)
    :strands => sights.strands_near(colony, name)
    :wind => sights.forecast(colony, name)
    :tug(target) => pulling.tug(edit colony, name, target) catch e { refusals.explain(e) }
    :pull(target) => pulling.pull(edit colony, name, target) catch e { refusals.explain(e) }
    :sing(none) => visitor_list()
    :sing(some(visitor)) => match colony.sing(name, visitor) {
      :no_ring =>
        "You sing, but there's no ring in view. A ring closes in at least 2 by 2 empty squares."
      :taken_by(lodger) => "You sing, and {lodger} joins in. That ring is taken."
      :verdict(lines) => "You hang upside down, flap and sing.\n{lines.join("\n")}"
    }
    :help => help.commands
    :who => "In the tree: {colony.birds.keys().sorted().map(bird => "{bird}").join(", ")}."
    // talk.stet acts on these two, since they depend on the connection.
    :say(words) => "You say: {words}"
    :quit => "You fly off."
  }
}

fn visitor_list() -> Text {
  lines = Visitor.all.map(visitor => "  {visitor.name.pad_end(9)}{visitor.wishes()}")
  "Call one to the nearest ring, as in `sing finch`. They want:\n{lines.join("\n")}"
}
