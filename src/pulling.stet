// Carries out `tug` and `pull`, and words the replies.
import ./colony { Colony, Fall, Name, Refusal }
import ./protocol { Target }
import ./sights
import ./strand { Strand, StrandId, numbers }

pub fn tug(edit colony: Colony, name: Name, target: Target) -> Text {
  fall = colony.tug(name, find(colony, target))
  preview(colony, name, fall)
}

pub fn pull(edit colony: Colony, name: Name, target: Target) -> Text {
  claim colony.holds_no_surprise(old colony, name)

  match colony.pull(name, find(colony, target)) {
    :warned(fall) => "{preview(colony, name, fall)}\nTo go ahead, `pull {fall.pulled}` again."
    :pulled(fall) => {
      rest = if fall.others.is_empty() { "" } else { ", and down goes {by_weaver(fall.others)}" }
      "{sights.close_up(colony, name)}\nYou pull out strand {fall.pulled}{rest}."
    }
  }
}

fn find(colony: Colony, target: Target) -> StrandId {
  target.id_in(colony.weave) else fail Refusal.no_such_strand
}

fn preview(colony: Colony, name: Name, fall: Fall) -> Text {
  picture = sights.falling(colony, name, fall.others.map(strand => strand.id) + [fall.pulled])
  others: Text = if fall.others.is_empty() {
    "Nothing else would fall with strand {fall.pulled}."
  } else {
    "Pulling strand {fall.pulled} would bring down {by_weaver(fall.others)}."
  }

  ([picture, others] + fall.homeless.map(lodger => "It would turn out {lodger}.")).join("\n")
}

fn by_weaver(strands: [Strand]) -> Text {
  groups = strands.group_by(strand => strand.weaver)
  groups.map((weaver, theirs) => "{weaver}'s {numbers(theirs)}").join(" and ")
}
