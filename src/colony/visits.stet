// Visitors who come to a ring, called or unasked, and may move in.
part of colony

fn Colony.builders_of(self, room: [Square]) -> List<Text> {
  Set.of(rings.lining(room, @weave).map(strand => strand.weaver)).keys().sorted()
}

fn Colony.lodger_in(self, ring: Ring) -> read Lodger? {
  @lodgers.first_where(lodger => lodger.room.any(square => ring.room.has(square)))
}

// This visitor has moved into the room if it's pleased, and the lodgers are otherwise as before.
spec fn Colony.has_lodged(
  self,
  visitor: Visitor,
  room: [Square],
  is_pleased: Bool,
  before: [Lodger],
) -> Bool {
  if not is_pleased { return @lodgers == before }
  @lodgers.last() is some(last)
    and last.visitor == visitor
    and last.room == room
    and @lodgers == before + [last]
}

// The visitor moves in if it has no complaints.
fn Colony.visit(edit self, visitor: Visitor, ring: Ring) -> List<Complaint> {
  proved require every lodger in @lodgers {
    every square in lodger.room { not ring.room.has(square) }
  }

  claim result == visitor.inspect(ring, old @weave, (old self).held(except: none), old @now)
  claim @has_lodged(visitor, ring.room, result.is_empty(), old @lodgers)

  complaints = visitor.inspect(ring, @weave, @held(except: none), @now)
  if not complaints.is_empty() { return complaints }

  if not is_closed(ring.room, @weave) { panic("the ring was found in this weave") }
  builders = @builders_of(ring.room)
  @lodgers.push(Lodger { visitor, room: ring.room, builders })
  @tell_everyone(
    "A {visitor.title} moves in at {rings.middle(ring.room)}, in the ring woven by {builders.join(" and ")}!"
  )
  complaints
}

pub type Answer = no_ring | taken_by(Lodger) | verdict(List<Text>)

// Calls a visitor to the nearest ring that the bird can see.
pub fn Colony.sing(edit self, name: Name, visitor: Visitor) -> Answer {
  // **The visitor who was called** gives its verdict on a ring as it is now, and moves in exactly
  // if it has no complaint.
  spec held = (old self).held(except: none)
  claim if result is :verdict(lines) {
    any ring in rings.find(old @weave) {
      complaints = visitor.inspect(ring, old @weave, held, old @now)
      lines == visitor.verdict(ring, complaints)
        and @has_lodged(visitor, ring.room, complaints.is_empty(), old @lodgers)
    }
  } else {
    @lodgers == old @lodgers
  }

  // A song is answered exactly if there's a ring in view.
  claim (result is :no_ring) == every ring in rings.find(old @weave) {
    every square in ring.room { not (old self).bird(name).view.has(square) }
  }

  claim if result is :taken_by(lodger) { @lodgers.has(lodger) }

  bird = @bird(name)
  in_view = rings.find(@weave).filter(ring => ring.room.any(square => bird.view.has(square)))
  ring = in_view.min_by(ring => (ring.distance(bird.perch), @lodger_in(ring) is not none))
    else return :no_ring
  if @lodger_in(ring) is some(lodger) { return :taken_by(lodger) }
  :verdict(visitor.verdict(ring, @visit(visitor, ring)))
}

// A visitor comes unasked to one of the empty rings, which `luck` picks, and tells its builders.
pub fn Colony.drop_in(edit self, visitor: Visitor, luck: Size) {
  spec held = (old self).held(except: none)
  claim @lodgers == old @lodgers or any ring in rings.find(old @weave) {
    visitor.inspect(ring, old @weave, held, old @now).is_empty()
      and @has_lodged(visitor, ring.room, true, old @lodgers)
  }

  vacant = rings.find(@weave).filter(ring => @lodger_in(ring) is none)
  if vacant.is_empty() { return }

  ring = vacant[luck % vacant.size]
  verdict = visitor.verdict(ring, @visit(visitor, ring))
  for builder in @builders_of(ring.room) {
    for line in verdict { @tell(builder, line) }
  }
}
