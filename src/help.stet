// What a player is told about how to play.
import ./colony { Colony, Name }
import ./rings
import ./strand { numbers, path_of }
import ./tree { Square }

// Twigs with space for a first ring below them.
const sites = [
  Square { row: 1, column: 3 },
  Square { row: 1, column: 23 },
  Square { row: 10, column: 3 },
  Square { row: 11, column: 20 },
]

// What follows the welcome line. A bird with strands in the tree starts at its latest one.
pub fn greet(edit colony: Colony, name: Name) -> Text {
  mine = colony.weave.strands.filter(strand => strand.weaver == name)
  latest = mine.max_by(strand => strand.id) else return first_steps(colony)
  colony.fly(name, path_of(latest.tail, latest.stitches, latest.tip)[0])

  guests = colony.lodgers.filter(lodger => lodger.builders.has(name)).map(lodger => {
    "The {lodger.visitor.title} at {rings.middle(lodger.room)} is still at home."
  })

  (["Still up: your {numbers(mine)}."] + guests).join("\n")
}

// Suggests a first nest, in a place where nobody has woven yet.
fn first_steps(colony: Colony) -> Text {
  site = sites.first_where(site => is_clear_below(colony, site))
    else return "The tree is busy. See it with `tree`, and type `help` for the rest."
  beside = Square { ..site, column: site.column - 1 }
  """
    Here's a first nest, a line at a time. `help` explains it, and has the rest.
      fetch start {site}
      down 5 right 6 up 4 wrap
      fetch start {beside} s e o e s w u w s e o e s w u w done
      sing finch
    """
}

fn is_clear_below(colony: Colony, site: Square) -> Bool {
  held = colony.held(except: none)
  for row in site.row + 1..=site.row + 5 {
    for column in site.column - 1..=site.column + 6 {
      square = Square { row, column }
      if held.has(square) or not colony.weave.stitches_at(square).is_empty() { return false }
    }
  }

  true
}

pub const commands = """
  WEAVING   Several of these can share a line.
    fetch, fetch straw  pluck a green blade, or a longer one that's dry
    start b4            wrap its tail round a twig, or lay it on an empty square
    up down left right  thread one square, or several: down 3    (short: n s w e)
    over, under         cross the strand ahead, or turn to it: left over   (o u)
    back, back 3        draw the tip back
    wrap, wrap up       wrap the tip round a twig beside it, and let go
    done, drop          let go with the tip loose, or throw the blade away
    renew 3, renew d24  use up a blade that isn't started, to replace the grass
                        of your own strand, or that of a bird who's away
  UNPICKING   Name a strand by its number, or by a square where it's on top.
    tug 3               see what would fall with it
    pull 3              pull out your own strand, or that of a bird who's away
  LOOKING
    look, look k12      a close-up of where you are, or of another square
    tree                the whole tree
    strands             the strands near you, and their grip
    wind                the next wind, and which of your strands it would take
  COMPANY
    sing, sing finch    list the visitors, or call one to the nearest ring
    who, say WORDS, quit

  GRIP   A strand gets 2 for each wrapped end, and 1 for each change between over
  and under. It needs 2 to stay up, from twigs or from strands that are up without
  it. Blades cross at right angles, and can't bend on a crossing.
  GRASS  It dries 20 minutes after it's plucked. Then it won't bend or wrap.
  A renewed strand lies as it did, and dries when its new blade would have. That
  blade has to be long enough, and green if the strand is bent or wrapped. It
  mustn't dry sooner than another bird's green strand would.
  WIND   A breeze takes a strand with less than 3 grip, a gust 4, and a gale 5.
  They snap dry grass that runs over 10, 7 or 4 squares without a crossing.
  RINGS  Visitors want a closed room, with crossings in its walls. A thin spot is
  where one square of grass is all that keeps out the air.
  WALLS  are the strands that line the room, and those that cross one of these.
  A crossing counts if it's on a wall strand, and within 3 squares of the room.
  KEY    # twig   @ wrap   - | green   ~ : dry   = ! in a beak   x would fall
         F L H P  a finch, lovebird, hen or falcon at home
  """
