// Pulling a strand, and the preview that comes before it does any other harm.
part of colony

// What pulling a strand would bring down with it, and whose ring it would open.
pub data Fall { pulled: StrandId, others: List<Strand>, homeless: List<Lodger> }

pub fn Fall.is_harmless(self) -> Bool { @others.is_empty() and @homeless.is_empty() }

// The strand may have been renewed since it was shown.
spec fn Fall.shows(self, strand: Strand) -> Bool {
  any other in @others { other.lies_like_spec(strand) }
}

spec fn Fall.looks_like_spec(self, other: Fall) -> Bool {
  @pulled == other.pulled
    and @homeless == other.homeless
    and @others.size == other.others.size
    and all_lie_on(@others, other.others)
}

// A preview doesn't show how old a strand is, so renewing one doesn't spoil it.
fn Fall.looks_like(self, other: Fall) -> Bool {
  claim result == @looks_like_spec(other)

  if @pulled != other.pulled or @homeless != other.homeless { return false }
  if @others.size != other.others.size { return false }
  for at, strand in @others {
    if not strand.lies_like(other.others[at]) { return false }
  }

  true
}

// Works out what pulling a strand would do, and remembers that the bird was shown it.
pub fn Colony.tug(edit self, name: Name, id: StrandId) -> Fall {
  claim identical(@weave, old @weave) and identical(@lodgers, old @lodgers)
  claim succeeds == @weave.has(id)

  // **A preview lists all that would fall,** and nothing else.
  claim if succeeds {
    result.pulled == id and @is_told_by(result, @weave.without(id))
  }

  claim if succeeds { @shown_for(name, id) == result } else { identical(@birds, old @birds) }

  if not @weave.has(id) { fail Refusal.no_such_strand }
  fall = @fall_to(@weave.without(id), id)
  @bird_to_edit(name).shown = Frozen.of(fall)
  fall
}

spec fn Colony.shown_for(self, name: Name, pulled: StrandId) -> Fall? {
  if @birds.get(name) is some(bird) and bird.shown is some(fall) and fall.pulled == pulled {
    fall.value
  } else {
    none
  }
}

// Whether a fall lists just what's lost when the weave becomes `after`.
spec fn Colony.is_told_by(self, fall: Fall, after: Weave) -> Bool {
  (every strand: Strand {
    fall.others.has(strand)
      == (@weave.strands.has(strand) and strand.id != fall.pulled and not after.strands.has(strand))
  })
    and every lodger: Lodger {
      fall.homeless.has(lodger) == (@lodgers.has(lodger) and not is_closed(lodger.room, after))
    }
}

fn Colony.fall_to(self, after: Weave, pulled: StrandId) -> Fall {
  proved require every strand in after.strands { @weave.strands.has(strand) }
  claim result.pulled == pulled and @is_told_by(result, after)

  others = @weave.lost_in(after).filter(strand => strand.id != pulled)
  Fall { pulled, others, homeless: @homeless_in(after) }
}

pub type Pull = pulled(Fall) | warned(Fall)

// If it would do any other harm, this is only a tug, unless the bird was last shown just that. A
// neighbor may have anchored to the strand since then.
pub fn Colony.pull(edit self, name: Name, id: StrandId) -> Pull {
  // **No surprises.** Any other strand that falls is one that the bird was shown, for this pull.
  // So is any lodger who has to leave.
  spec shown = (old self).shown_for(name, id)
  claim every strand in old @weave.strands {
    @weave.strands.has(strand) or strand.id == id or (shown is some(fall) and fall.shows(strand))
  }

  claim every lodger in old @lodgers {
    @lodgers.has(lodger) or (shown is some(fall) and fall.homeless.has(lodger))
  }

  // **Nothing falls without a cause.**
  claim every strand in old @weave.strands {
    strand.id == id or @weave.strands.has(strand) or not can_hang(strand, @weave.strands)
  }

  // **My grass is mine,** while I'm here.
  claim every strand in old @weave.strands {
    if strand.id == id and strand.weaver != name and (old self).is_here(strand.weaver) {
      fails and identical(@weave, old @weave)
    }
  }

  // It's refused only for that, or if there's no such strand.
  claim succeeds == any strand in old @weave.strands {
    strand.id == id and (strand.weaver == name or not (old self).is_here(strand.weaver))
  }

  claim if succeeds and result is :pulled(_) {
    not @weave.has(id) and @weave.strands == (old @weave).without(id).strands
  } else {
    identical(@weave, old @weave)
  }

  // A warning is a tug, and is never the same as the one before. Nothing else counts as one.
  claim if succeeds and result is :warned(fall) {
    @shown_for(name, id) == fall
      and not (shown is some(earlier) and earlier.looks_like_spec(fall))
      and @is_told_by(fall, @weave.without(id))
  } else {
    identical(@birds, old @birds)
  }

  if @weave.strands.first_where(strand => strand.id == id and @is_guarded(strand, name))
      is some(strand) {
    fail Refusal.guarded_by(strand.weaver)
  }

  if not @weave.has(id) { fail Refusal.no_such_strand }
  after = @weave.without(id)
  fall = @fall_to(after, id)
  was_shown = @bird(name).shown is some(preview) and preview.looks_like(fall)
  if not fall.is_harmless() and not was_shown { return :warned(@tug(name, id)) }

  @tell_weavers(fall.others, except: name, "{name} pulls out strand {id}, which brings down")
  @set_weave(after)
  :pulled(fall)
}

// At most one strand has gone, and no lodger, beyond what the bird had been shown `before`.
pub spec fn Colony.holds_no_surprise(self, before: Colony, name: Name) -> Bool {
  any pulled: StrandId {
    shown = before.shown_for(name, pulled)
    (every strand in before.weave.strands {
      @weave.strands.has(strand)
        or strand.id == pulled
        or (shown is some(fall) and fall.shows(strand))
    })
      and every lodger in before.lodgers {
        @lodgers.has(lodger) or (shown is some(fall) and fall.homeless.has(lodger))
      }
  }
}
