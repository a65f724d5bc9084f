// Carries out a line of weaving steps, and words the reply.
import ./blade { Snag }
import ./colony { Colony, Name, Refusal, Release }
import ./protocol { Step }
import ./refusals
import ./sights
import ./strand { all_lie_on }
import ./weave { grip_to_stay }

pub spec fn has_renewal(steps: [Step]) -> Bool {
  any step in steps { step is :renew(_) }
}

// Stops at the first step that's refused, and keeps those before it.
pub fn run(edit colony: Colony, name: Name, steps: [Step]) -> Text {
  claim all_lie_on(old colony.weave.strands, colony.weave.strands)
  claim has_renewal(steps) or (old colony.weave.strands).is_prefix_of(colony.weave.strands)
  claim colony.leaves_others_alone(old colony, name)

  var lines = List<Text>(), shows_picture = false
  for step in steps {
    remark = take_step(edit colony, name, step) catch e {
      lines.push(match e {
        Snag(snag) => refusals.explain_snag(snag)
        Refusal(refusal) => refusals.explain(refusal)
      })

      break
    }

    if remark is some(line) { lines.push(line) }
    if step is not :fetch(_) { shows_picture = true }
  }

  // What happened goes below the picture, where it can't scroll away.
  if shows_picture { lines.insert(0, sights.close_up(colony, name)) }
  if sights.beak(colony, name) is some(line) { lines.push(line) }
  lines.join("\n")
}

fn take_step(edit colony: Colony, name: Name, step: Step) -> Text? {
  claim all_lie_on(old colony.weave.strands, colony.weave.strands)
  claim step is :renew(_) or (old colony.weave.strands).is_prefix_of(colony.weave.strands)
  claim colony.leaves_others_alone(old colony, name)

  match step {
    :fetch(grass) => {
      colony.fetch(name, grass)
      return match grass {
        :green => "You tear a green blade from the tussocks below."
        :straw => "You pick up a long, dry straw. It won't bend or wrap."
      }
    }
    :start(square) => colony.start(name, square)
    :thread(direction, side) => colony.thread(name, direction, side)
    :back => colony.back(name)
    :wrap(direction) => return describe(colony.wrap(name, direction))
    :done => return describe(colony.let_go(name))
    :drop => {
      colony.drop(name)
      return "The blade flutters to the ground."
    }
    :renew(target) => {
      strand = colony.renew(name, target.id_in(colony.weave))
      return "Strand {strand.id} is renewed: {sights.freshness(colony, strand)}."
    }
  }

  none
}

fn describe(release: Release) -> Text {
  Release { strand, grip, stays } = release
  act = if strand.tip is some(twig) { "You wrap the tip round {twig}" } else { "You let go" }
  if stays { return "{act}. Strand {strand.id} holds, with grip {grip}." }
  "{act}, and the blade slides out and falls. It had grip {grip}, and needed {grip_to_stay}."
}
