// Lodgers, and who may weave in their rooms.
part of colony

// A visitor who has moved in. `builders` wove the strands that lined its room at the time.
pub data Lodger { visitor: Visitor, room: List<Square>, builders: List<Text> }

pub Lodger is Bytes

pub Lodger is Shown {
  fn text(self) -> Text { "the {@visitor.title} at {rings.middle(@room)}" }
}

fn Colony.homeless_in(self, after: Weave) -> List<Lodger> {
  @lodgers.filter(lodger => not is_closed(lodger.room, after))
}

// The weaver is one of the room's builders, and none who's here has a larger share.
spec fn Colony.may_weave_in_spec(self, lodger: Lodger, weaver: Text) -> Bool {
  lodger.builders.has(weaver) and every builder in lodger.builders {
    if @is_here(builder) {
      share_of(builder, lodger.room, @weave.strands)
        <= share_of(weaver, lodger.room, @weave.strands)
    }
  }
}

fn Colony.may_weave_in(self, lodger: Lodger, name: Name) -> Bool {
  proved require @birds.has(name)
  claim result == @may_weave_in_spec(lodger, name)

  here = lodger.builders.filter(builder => @is_here(builder))
  mine = here.find(name) else return false
  shares = rings.shares(here, lodger.room, @weave)
  shares.all(share => share <= shares[mine])
}

// A lodger lives at that square, and won't let this bird weave there.
spec fn Colony.keeps_out(self, name: Name, square: Square) -> Bool {
  any lodger in @lodgers {
    lodger.room.has(square) and not @may_weave_in_spec(lodger, name)
  }
}

// Every peck comes from here. A bird is checked at the square where it starts a blade, at each one
// that it threads, and at all of them again when it lets go.
fn Colony.check_not_pecked(self, name: Name, square: Square) {
  proved require @birds.has(name)
  claim fails == @keeps_out(name, square)

  // Shares are slow to count, so the room is tested first.
  if @lodgers.any(lodger => lodger.room.has(square) and not @may_weave_in(lodger, name)) {
    fail Refusal.pecked_at(square)
  }
}
