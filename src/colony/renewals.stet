// Replacing a strand's grass with a blade.
part of colony

// Uses up the blade to replace a strand's grass, and returns that strand. `id` is none if the bird
// named an empty square.
pub fn Colony.renew(edit self, name: Name, id: StrandId?) -> Strand {
  // **A refusal changes nothing.**
  claim if fails { identical(self, old self) }

  // **Renewing changes only that strand's age and my beak.**
  claim identical(self, Colony { ..old self, birds: @birds, weave: @weave })
  claim @leaves_others_alone(old self, name)
  claim @weave.strands.size == old @weave.strands.size
  claim if succeeds {
    (old @birds).get(name) is some(bird)
      and @birds.get(name) == Bird { ..bird, blade: none }
      and bird.blade is some(blade)
      and result.dries_at == blade.dries_at
      and result.id == id
      and every at, was in old @weave.strands {
        @weave.strands[at] == if was.id == id { result } else { was }
      }
  }

  // **My grass is mine,** while I'm here.
  claim every strand in old @weave.strands {
    if strand.weaver != name and (old self).is_here(strand.weaver) { @weave.strands.has(strand) }
  }

  // **Nobody else's renewal makes my strand dry sooner.**
  claim every at, was in old @weave.strands {
    was.weaver == name or was.dries_at <= max(@weave.strands[at].dries_at, @now)
  }

  // **Dry grass takes no bend or wrap.**
  claim every strand in @weave.strands {
    (old @weave.strands).has(strand) or @now < strand.dries_at or strand.suits_dry_grass_spec()
  }

  // It's refused only for those, or for want of a strand, or of a free blade that's long enough.
  claim succeeds
    == ((old self).beak(name) is some(blade)
      and blade.tail is none
      and blade.stitches.is_empty()
      and any strand in old @weave.strands {
        strand.id == id
          and (strand.weaver == name or not (old self).is_here(strand.weaver))
          and blade.squares_left() >= strand.stitches.size
          and (@now < blade.dries_at or strand.suits_dry_grass_spec())
          and (strand.weaver == name or strand.dries_at <= max(blade.dries_at, @now))
      })

  blade = @blade_of(name)
  if blade.tip() is not none { fail Snag.already_started }

  at = @weave.strands.find_where(strand => strand.id == id) else fail Refusal.no_such_strand
  strand = @weave.strands[at]
  if @is_guarded(strand, name) { fail Refusal.guarded_by(strand.weaver) }
  if blade.squares_left() < strand.stitches.size { fail Refusal.too_short_for(strand.id) }
  if blade.is_dry(@now) and not strand.suits_dry_grass() { fail Refusal.too_dry_for(strand.id) }

  if strand.weaver != name and not strand.is_dry(@now) and blade.dries_at < strand.dries_at {
    fail Refusal.dries_sooner_than(strand.weaver, strand.id)
  }

  proof is_listed_once(@weave, at)
  @bird_to_edit(name).blade = none
  @weave.set_dries_at(at, blade.dries_at)
  @weave.strands[at]
}
