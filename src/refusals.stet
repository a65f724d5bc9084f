// What a bird is told when a step, a tug or a pull is refused.
import ./blade { Snag }
import ./colony { Refusal }

pub fn explain(refusal: Refusal) -> Text {
  match refusal {
    :no_blade => "Your beak is empty, so `fetch` a blade."
    :beak_is_full => "You're still weaving a blade. End it with `wrap`, `done` or `drop`."
    :pecked_at(square) => "Someone lives at {square}, and pecks at you."
    :no_such_strand => "There's no such strand. `strands` lists those near you."
    :guarded_by(weaver) => "That's {weaver}'s strand, and {weaver} is here to chase you off."
    :too_short_for(id) => "That blade is too short for strand {id}."
    :too_dry_for(id) => "Dry grass is too brittle to bend or wrap as strand {id} does."
    :dries_sooner_than(weaver, id) => "That blade would dry sooner than {weaver}'s strand {id}."
  }
}

pub fn explain_snag(snag: Snag) -> Text {
  match snag {
    :not_started => "The blade isn't in the tree yet. Try `start` and a square."
    :already_started => "This blade is already started."
    :used_up => "The blade reaches no further."
    :edge => "That's beyond the tree."
    :twig(square) => "There's a twig at {square}. You can `wrap` round it, but not pass it."
    :own_blade(square) => "A blade can't cross itself, as it would at {square}."
    :neighbors_blade(square) => "A neighbor is still weaving at {square}."
    :not_empty(square) => "There's grass at {square}. Start on a twig or an empty square."
    :must_choose(square) => "A strand crosses your way at {square}. Go `over` or `under`?"
    :nothing_to_cross(square) => "There's nothing to cross at {square}."
    :no_room(square) =>
      "There's no way through {square}. Cross one straight strand, at right angles."
    :bend_on_crossing(square) => "A blade can't bend on the crossing at {square}."
    :snaps(square) => "Snap! The dry blade breaks off at {square}. That's all of it you have left."
    :too_dry_to_wrap => "Dry grass is too brittle to wrap. It can only hold by its crossings."
    :no_heading => "Say which way, as in `right over`."
    :no_twig => "There's no twig there to wrap."
    :several_twigs => "Say which twig, as in `wrap up`."
    :not_threaded => "Thread the blade at least one square first."
  }
}
