// Carries out a line of weaving steps, and words the reply.
import ./blade { Snag }
import ./colony { Colony, Name, Refusal, Release }
import ./protocol { Step }
import ./sights
import ./strand { all_lie_on }
import ./weave { grip_to_stay }

pub spec fn has_renewal(steps: [Step]) -> Bool {
  any step in steps { step is :renew(_) }
}

// Stops at the first step that's refused, and keeps those before it.
pub fn run(edit colony: Colony, name: Name, steps: [Step]) -> Text {
  claim all_lie_on(old colony.weave.strands, colony.weave.strands)
  claim has_renewal(steps) or (old colony.weave.strands).is_prefix_of(colony.weave.strands)
  claim colony.leaves_others_alone(old colony, name)

  var lines = List<Text>(), has_changed_tree = false
  for step in steps {
    remark = take_step(edit colony, name, step) catch e {
      lines.push(match e {
        Snag(snag) => explain_snag(snag)
        Refusal(refusal) => explain_refusal(refusal)
      })

      break
    }

    if remark is some(line) { lines.push(line) }
    if step is not :fetch(_) { has_changed_tree = true }
  }

  // What happened goes below the picture, where it can't scroll away.
  if has_changed_tree { lines.insert(0, sights.close_up(colony, name)) }
  if sights.beak(colony, name) is some(line) { lines.push(line) }
  lines.join("\n")
}

fn take_step(edit colony: Colony, name: Name, step: Step) -> Text? {
  claim all_lie_on(old colony.weave.strands, colony.weave.strands)
  claim step is :renew(_) or (old colony.weave.strands).is_prefix_of(colony.weave.strands)
  claim colony.leaves_others_alone(old colony, name)

  match step {
    :fetch(grass) => {
      colony.fetch(name, grass)
      return match grass {
        :green => "You tear a green blade from the tussocks below."
        :straw => "You pick up a long, dry straw. It won't bend or wrap."
      }
    }
    :start(square) => colony.start(name, square)
    :thread(direction, side) => colony.thread(name, direction, side)
    :back => colony.back(name)
    :wrap(direction) => return describe(colony.wrap(name, direction))
    :done => return describe(colony.let_go(name))
    :drop => {
      colony.drop(name)
      return "The blade flutters to the ground."
    }
    :renew(target) => {
      strand = colony.renew(name, target.id_in(colony.weave))
      return "Strand {strand.id} is renewed: {sights.freshness(colony, strand)}."
    }
  }

  none
}

fn describe(release: Release) -> Text {
  Release { strand, grip, stays } = release
  act = if strand.tip is some(twig) { "You wrap the tip round {twig}" } else { "You let go" }
  if stays { return "{act}. Strand {strand.id} holds, with grip {grip}." }
  "{act}, and the blade slides out and falls. It had grip {grip}, and needed {grip_to_stay}."
}

pub fn explain_refusal(refusal: Refusal) -> Text {
  match refusal {
    :no_blade => "Your beak is empty, so `fetch` a blade."
    :beak_is_full => "You're still weaving a blade. End it with `wrap`, `done` or `drop`."
    :pecked_at(square) => "Someone lives at {square}, and pecks at you."
    :no_such_strand => "There's no such strand. `strands` lists those near you."
    :guarded_by(weaver) => "That's {weaver}'s strand, and {weaver} is here to chase you off."
    :too_short_for(id) => "That blade is too short for strand {id}."
    :too_dry_for(id) => "Dry grass is too brittle to bend or wrap as strand {id} does."
    :dries_sooner_than(weaver, id) => "That blade would dry sooner than {weaver}'s strand {id}."
  }
}

fn explain_snag(snag: Snag) -> Text {
  match snag {
    :not_started => "The blade isn't in the tree yet. Try `start` and a square."
    :already_started => "This blade is already started."
    :used_up => "The blade reaches no further."
    :edge => "That's beyond the tree."
    :twig(square) => "There's a twig at {square}. You can `wrap` round it, but not pass it."
    :own_blade(square) => "A blade can't cross itself, as it would at {square}."
    :neighbors_blade(square) => "A neighbor is still weaving at {square}."
    :not_empty(square) => "There's grass at {square}. Start on a twig or an empty square."
    :must_choose(square) => "A strand crosses your way at {square}. Go `over` or `under`?"
    :nothing_to_cross(square) => "There's nothing to cross at {square}."
    :no_room(square) =>
      "There's no way through {square}. Cross one straight strand, at right angles."
    :bend_on_crossing(square) => "A blade can't bend on the crossing at {square}."
    :snaps(square) => "Snap! The dry blade breaks off at {square}. That's all of it you have left."
    :too_dry_to_wrap => "Dry grass is too brittle to wrap. It can only hold by its crossings."
    :no_heading => "Say which way, as in `right over`."
    :no_twig => "There's no twig there to wrap."
    :several_twigs => "Say which twig, as in `wrap up`."
    :not_threaded => "Thread the blade at least one square first."
  }
}
