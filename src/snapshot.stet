// What's kept of the colony across a restart. It holds how long things have left, and no reading of
// a clock, so the tree's time stands still until it's restored.
import bytes { Bytes }
import ./blade { Grass }
import ./colony { Colony, Forecast, Lodger, Name }
import ./rings { Ring }
import ./strand { Stitch, Strand, StrandId, path_of }
import ./tree { Twig }
import ./wind { Wind, longest_calm }

// Birds get this long to come back before the first wind.
const calm_after_restart = 3m

pub data KeptStrand {
  id: StrandId,
  weaver: Text,
  green_for: Duration,
  tail: Twig?,
  stitches: List<Stitch>,
  tip: Twig?,
}

pub data KeptWind { wind: Wind, calm_for: Duration }

pub data Snapshot {
  strands: List<KeptStrand>,  // each is held up by those before it
  lodgers: List<Lodger>,      // in the order that they moved in
  last_id: StrandId,
  next_wind: KeptWind?,
}

pub Snapshot is Bytes { is_saved = true }

pub fn Snapshot.of(colony: Colony) -> Snapshot {
  Snapshot {
    strands: colony.weave.strands.map(strand => KeptStrand.of(strand, colony.now)),
    lodgers: colony.lodgers,
    last_id: colony.last_id,
    next_wind: colony.forecast.map(next => KeptWind {
      wind: next.wind,
      calm_for: next.due - colony.now,
    }),
  }
}

fn KeptStrand.of(strand: Strand, now: MonotonicTime) -> KeptStrand {
  Strand { id, weaver, dries_at, tail, stitches, tip } = strand
  KeptStrand { id, weaver, green_for: max(dries_at - now, 0s), tail, stitches, tip }
}

// Returns none if no game could have left the tree like this.
pub fn Snapshot.restore(self, now: MonotonicTime) -> Colony? {
  if @last_id < 0 or not @strands.all(strand => strand.could_be_woven()) { return none }
  if @next_wind is some(next) and not (0s <= next.calm_for <= longest_calm) { return none }

  strands = @strands.map(strand => strand.restore(now))
  forecast = @next_wind.map(next => next.restore(now))
  colony = try Colony.rebuild(now, strands, @lodgers, @last_id, forecast)
  all_rings = rings.find(colony.weave)
  if @lodgers.all(lodger => could_move_in(lodger, all_rings)) { colony } else { none }
}

fn KeptStrand.restore(self, now: MonotonicTime) -> Strand {
  KeptStrand { id, weaver, green_for, tail, stitches, tip } = self
  Strand { id, weaver, dries_at: now + green_for, tail, stitches, tip }
}

fn KeptWind.restore(self, now: MonotonicTime) -> Forecast {
  Forecast { wind: @wind, due: now + max(@calm_for, calm_after_restart) }
}

// ## The rules that `Colony.rebuild` doesn't check

fn KeptStrand.could_be_woven(self) -> Bool {
  is_straw = @tail is none
    and @tip is none
    and @green_for == 0s
    and @stitches.all(stitch => stitch.course is not :bent)
  grass: Grass = if is_straw { :straw } else { :green }
  @id >= 1
    and Name.of(@weaver) is not none
    and @stitches.size <= grass.length
    and 0s <= @green_for <= grass.stays_green
    and @bends_only_to_turn()
}

fn KeptStrand.bends_only_to_turn(self) -> Bool {
  path = path_of(@tail, @stitches, @tip)
  first = if @tail is none { 0 } else { 1 }
  for at, stitch in @stitches {
    if stitch.course is not :bent { continue }
    before = path.get(first + at - 1) else return false
    after = path.get(first + at + 1) else return false
    if before.row == after.row or before.column == after.column { return false }
  }

  true
}

// Its walls may have aged or lost strands since, but its room is as it was.
fn could_move_in(lodger: Lodger, all_rings: [Ring]) -> Bool {
  all_rings.any(ring => ring.room == lodger.room)
    and lodger.visitor.min_room <= lodger.room.size <= lodger.visitor.max_room
    and not lodger.builders.is_empty()
    and lodger.builders.all(builder => Name.of(builder) is not none)
}

// ## What a restart keeps

// **A restart brings back the tree just as it stood,** however long the server was stopped. The
// times are any that a clock can really give.
pub proof fn restart_keeps_the_tree(before: Colony, now: MonotonicTime) {
  require now <= MonotonicTime.distant_future() - 20m

  claim if Snapshot.of(before).restore(now) is some(after) {
    after.now == now
      and after.birds.is_empty()
      and after.lodgers == before.lodgers
      and after.last_id == before.last_id
      and after.weave.strands.size == before.weave.strands.size
      and every at, strand in after.weave.strands {
        was = before.weave.strands[at]
        Strand { ..strand, dries_at: was.dries_at } == was
      }
  }

  // **Time spent stopped never dries my grass,** and doesn't freshen it.
  claim if Snapshot.of(before).restore(now) is some(after) {
    every at, strand in after.weave.strands {
      strand.dries_at - now == max(before.weave.strands[at].dries_at - before.now, 0s)
    }
  }

  // **It never brings a wind closer,** or changes which one is next.
  claim if Snapshot.of(before).restore(now) is some(after) {
    if before.forecast is some(was) {
      after.forecast is some(next)
        and next.wind == was.wind
        and next.due - now == max(was.due - before.now, 3m)
    } else {
      after.forecast is none
    }
  }
}

// The hub can skip a save, since only the time could differ.
pub proof fn same_tree_is_kept_alike(one: Colony, other: Colony) {
  require one.has_same_tree(other), one.now == other.now

  claim Snapshot.of(one) == Snapshot.of(other)
}
