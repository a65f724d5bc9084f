// What's kept of the colony across a restart. It holds how long things have left, and no reading of
// a clock, so the tree's time stands still until it's restored.
import bytes { Bytes }
import ./blade { Grass }
import ./colony { Colony, Forecast, Lodger, Name }
import ./rings { Ring }
import ./strand { Stitch, Strand, StrandId, path_of }
import ./tree { Twig }
import ./wind { Wind, longest_calm }

// Birds get this long to come back before the first wind.
const calm_after_restart = 3m

pub data KeptStrand {
  id: StrandId,
  weaver: Text,
  green_for: Duration,
  tail: Twig?,
  stitches: List<Stitch>,
  tip: Twig?,
}

pub data KeptWind { wind: Wind, calm_for: Duration }

pub data Snapshot {
  strands: List<KeptStrand>,  // each is held up by those before it
  lodgers: List<Lodger>,      // in the order that they moved in
  last_id: StrandId,
  next_wind: KeptWind?,
}

pub Snapshot is Bytes { is_saved = true }

pub fn Snapshot.of(colony: Colony) -> Snapshot {
  Snapshot {
    strands: colony.weave.strands.map(strand => KeptStrand.of(strand, colony.now)),
    lodgers: colony.lodgers,
    last_id: colony.last_id,
    next_wind: colony.forecast.map(next => KeptWind {
      wind: next.wind,
      calm_for: next.due - colony.now,
    }),
  }
}

fn KeptStrand.of(strand: Strand, now: MonotonicTime) -> KeptStrand {
  Strand { id, weaver, dries_at, tail, stitches, tip } = strand
  KeptStrand { id, weaver, green_for: max(dries_at - now, 0s), tail, stitches, tip }
}

// Returns none if no game could have left the tree like this.
pub fn Snapshot.restore(self, now: MonotonicTime) -> Colony? {
  if @last_id < 0 or not @strands.all(strand => strand.could_be_woven()) { return none }
  if @next_wind is some(next) and not (0s <= next.calm_for <= longest_calm) { return none }

  strands = @strands.map(strand => strand.restore(now))
  forecast = @next_wind.map(next => next.restore(now))
  colony = try Colony.rebuild(now, strands, @lodgers, @last_id, forecast)
  all_rings = rings.find(colony.weave)
  if @lodgers.all(lodger => could_move_in(lodger, all_rings)) { colony } else { none }
}

fn KeptStrand.restore(self, now: MonotonicTime) -> Strand {
  KeptStrand { id, weaver, green_for, tail, stitches, tip } = self
  Strand { id, weaver, dries_at: now + green_for, tail, stitches, tip }
}

fn KeptWind.restore(self, now: MonotonicTime) -> Forecast {
  Forecast { wind: @wind, due: now + max(@calm_for, calm_after_restart) }
}

// ## The rules that `Colony.rebuild` doesn't check

fn KeptStrand.could_be_woven(self) -> Bool {
  is_straw = @tail is none
    and @tip is none
    and @green_for == 0s
    and @stitches.all(stitch => stitch.course is not :bent)
  grass: Grass = if is_straw { :straw } else { :green }
  @id >= 1
    and Name.of(@weaver) is not none
    and @stitches.size <= grass.length
    and 0s <= @green_for <= grass.stays_green
    and @bends_only_to_turn()
}

fn KeptStrand.bends_only_to_turn(self) -> Bool {
  path = path_of(@tail, @stitches, @tip)
  first = if @tail is none { 0 } else { 1 }
  for at, stitch in @stitches {
    if stitch.course is not :bent { continue }
    before = path.get(first + at - 1) else return false
    after = path.get(first + at + 1) else return false
    if before.row == after.row or before.column == after.column { return false }
  }

  true
}

// Its walls may have aged or lost strands since, but its room is as it was.
fn could_move_in(lodger: Lodger, all_rings: [Ring]) -> Bool {
  all_rings.any(ring => ring.room == lodger.room)
    and lodger.visitor.min_room <= lodger.room.size <= lodger.visitor.max_room
    and not lodger.builders.is_empty()
    and lodger.builders.all(builder => Name.of(builder) is not none)
}
