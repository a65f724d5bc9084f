// The birds who come looking for a home, and what each of them wants.
import ./rings { Ring, is_closed, is_sheltered, is_walled_in, lets_air_in }
import ./tree { Square }
import ./weave { Weave }
import ./wind { Wind }

pub type Lining = either | green | dry

// `mark` shows a lodger in a picture, and `wind` is the one that a ring has to stay closed in.
pub table Visitor | title: Str | mark: u8 | min_room: Int | max_room: Int | crossings: Int
    | thin_spots: Int | wind: Wind | lining: Lining {
  finch    | "red-headed finch"    | 'F' | 4  | 20 | 4  | 8 | :breeze | :either
  lovebird | "rosy-faced lovebird" | 'L' | 8  | 16 | 8  | 3 | :gust   | :either
  hen      | "weaver hen"          | 'H' | 4  | 12 | 16 | 0 | :gale   | :green
  falcon   | "pygmy falcon"        | 'P' | 16 | 36 | 16 | 0 | :gust   | :dry
}

pub type Complaint =
  | cramped(room: Int)
  | cavernous(room: Int)
  | barely_woven(crossings: Int)
  | thin(spots: List<Square>)
  | flimsy
  | loosely_lined
  | too_dry
  | too_green
  | unfinished

// Returns everything that the visitor has against a ring. It moves in if there's nothing.
pub fn Visitor.inspect(
  self,
  ring: Ring,
  weave: Weave,
  held: Set<Square>,
  now: MonotonicTime,
) -> List<Complaint> {
  // **A visitor says all that's wrong, and nothing that isn't.**
  spec size = ring.room.size
  spec woven = ring.crossings(weave)
  spec colors = ring.green_and_dry(weave, now)
  spec storm_tossed = @wind.blow(weave, now)
  claim every complaint: Complaint {
    result.has(complaint) == match complaint {
      :cramped(room) => room == size and size < @min_room
      :cavernous(room) => room == size and size > @max_room
      :barely_woven(count) => count == woven and woven < @crossings
      :thin(spots) => spots == ring.thin_spots and spots.size > @thin_spots
      :flimsy => not is_sheltered(ring.room, storm_tossed.strands)
      :loosely_lined => is_sheltered(ring.room, storm_tossed.strands)
        and not is_walled_in(ring.room, storm_tossed.strands)
      :too_dry => @lining is :green and 2 * colors.0 < colors.0 + colors.1
      :too_green => @lining is :dry and 2 * colors.1 < colors.0 + colors.1
      :unfinished => any square in ring.room { held.has(square) }
    }
  }

  var complaints = List<Complaint>()
  if ring.room.size < @min_room { complaints.push(:cramped(ring.room.size)) }
  if ring.room.size > @max_room { complaints.push(:cavernous(ring.room.size)) }

  crossings = ring.crossings(weave)
  if crossings < @crossings { complaints.push(:barely_woven(crossings)) }
  if ring.thin_spots.size > @thin_spots { complaints.push(:thin(ring.thin_spots)) }

  // A lodger leaves a room that's widened, so it won't take one that its wind would widen.
  after_wind = @wind.blow(weave, now)
  if lets_air_in(ring.room, after_wind) {
    complaints.push(:flimsy)
  } else if not is_closed(ring.room, after_wind) {
    complaints.push(:loosely_lined)
  }

  (green, dry) = ring.green_and_dry(weave, now)
  match @lining {
    :either => {}
    :green => if green < dry { complaints.push(:too_dry) }
    :dry => if dry < green { complaints.push(:too_green) }
  }

  if ring.room.any(square => held.has(square)) { complaints.push(:unfinished) }
  complaints
}

// What the visitor says about a ring, line by line.
pub fn Visitor.verdict(self, ring: Ring, complaints: [Complaint]) -> List<Text> {
  opening = "A {@title} tugs at the ring round {rings.middle(ring.room)}"
  if complaints.is_empty() {
    praise =
      "{ring.room.size} snug squares, and walls that will stand a {@wind.name}. I'll take it."
    return ["{opening}, and settles in.", "  \"{praise}\""]
  }

  ["{opening}, and flies off."] + complaints.map(complaint => "  \"{@explain(complaint)}\"")
}

fn Visitor.explain(self, complaint: Complaint) -> Text {
  match complaint {
    :cramped(room) => "I couldn't turn round in {room} squares. I need {@min_room}."
    :cavernous(room) => "I'd be cold in {room} squares. I want {@max_room} at most."
    :barely_woven(count) => "The walls have {count.with_noun("crossing", "crossings")}. I trust no fewer than {@crossings}."
    :thin(spots) => {
      places = spots.map(square => "{square}").join(" ")
      "Daylight shows through at {places}. {if @thin_spots == 0 { "A snake could get in" } else { "I can bear {@thin_spots} such spots" }}."
    }
    :flimsy => "A {@wind.name} would tear this ring open."
    :loosely_lined =>
      "A {@wind.name} would strip grass from the lining, though no air would get in."
    :too_dry => "The lining has gone brown. I want at least half of it green."
    :too_green => "The lining is still damp. I want at least half of it dry."
    :unfinished => "Someone's still weaving in there."
  }
}

pub fn Visitor.wishes(self) -> Text {
  lining: Text = if @lining is :either { "" } else { ", {@lining.name}" }
  thin: Text = if @thin_spots == 0 { "no" } else { "up to {@thin_spots}" }
  "room {@min_room}-{@max_room}, {@crossings}+ crossings, {thin} thin spots, {@wind.name}-proof{lining}"
}
