// What a bird sees.
import ./colony { Colony, Forecast, Name }
import ./picture { Ink, Picture }
import ./rings
import ./strand { Strand, StrandId, path_of }
import ./weave { grip_to_stay }

fn picture_of(colony: Colony, falling: [StrandId] = []) -> Picture {
  var picture = Picture()
  for strand in colony.weave.strands {
    ink: Ink = if strand.is_dry(colony.now) { :dry } else { :green }
    picture.add_strand(strand, if falling.has(strand.id) { :falling } else { ink })
  }

  for lodger in colony.lodgers {
    picture.add_lodger(rings.middle(lodger.room), lodger.visitor.mark)
  }

  for _, bird in colony.birds {
    if bird.blade is some(blade) { picture.add_blade(blade) }
  }

  picture
}

pub fn whole_tree(colony: Colony) -> Text { picture_of(colony).whole() }

// Marks the strands that would fall: close up if the bird can see them all, or else on the whole
// tree.
pub fn falling(colony: Colony, name: Name, ids: [StrandId]) -> Text {
  view = colony.bird(name).view
  is_in_view = colony.weave.strands.all(strand => {
    not ids.has(strand.id) or strand.stitches.all(stitch => view.has(stitch.square))
  })

  picture = picture_of(colony, ids)
  if is_in_view { picture.close_up(view) } else { picture.whole() }
}

pub fn close_up(colony: Colony, name: Name) -> Text {
  picture_of(colony).close_up(colony.bird(name).view)
}

// Returns none if the beak is empty.
pub fn beak(colony: Colony, name: Name) -> Text? {
  blade = try colony.bird(name).blade
  kind = if blade.is_dry(colony.now) { "dry" } else { "green" }
  left = "In your beak: {blade.squares_left().with_noun("square", "squares")} of {kind} grass"
  tip = blade.tip() else return "{left}. Choose where to `start`."
  grip = colony.weave.grip(blade.into_strand(0, name, none))
  "{left}. Tip at {tip}, grip {grip}{if grip < grip_to_stay { ": too loose to let go" } else { "" }}."
}

pub fn strands_near(colony: Colony, name: Name) -> Text {
  view = colony.bird(name).view
  near =
    colony.weave.strands.filter(strand => strand.stitches.any(stitch => view.has(stitch.square)))
  if near.is_empty() { return "There's no grass near you." }
  near.sorted_by(strand => strand.id).map(strand => describe(colony, strand)).join("\n")
}

fn describe(colony: Colony, strand: Strand) -> Text {
  path = path_of(strand.tail, strand.stitches, strand.tip)
  "Strand {strand.id}: {strand.weaver}'s, {path[0]} to {path[path.size - 1]}, "
    + "grip {colony.weave.grip(strand)}, {freshness(colony, strand)}."
}

pub fn freshness(colony: Colony, strand: Strand) -> Text {
  minutes_left = (strand.dries_at - colony.now).ms().ceil_div(60_000)
  if strand.is_dry(colony.now) { "dry" } else { "green for {minutes_left} min" }
}

pub fn forecast(colony: Colony, name: Name) -> Text {
  next = colony.forecast else return "The air is still."
  Forecast { wind, due } = next
  outlook = "{next.announcement(colony.now)} A strand will need {wind.force} grip."
  mine = colony.at_risk().filter(strand => strand.weaver == name)
  if mine.is_empty() { return "{outlook}\nIt would take nothing of yours." }

  reasons = mine.map(strand => match wind.weakness(strand, colony.weave, due) {
    some(:slides(grip)) => "Strand {strand.id} would slide out. It has grip {grip}."
    some(:snaps(span)) =>
      "Strand {strand.id} would snap. It's dry by then, with {span} bare squares in a row."
    none => "Strand {strand.id} would go with the strands that it relies on."
  })

  "{falling(colony, name, mine.map(strand => strand.id))}\n{outlook}\n{reasons.join("\n")}"
}
