// A bird's blade, from when it's fetched until it's let go as a strand.
part of colony

pub fn Colony.fetch(edit self, name: Name, grass: Grass) {
  claim if succeeds {
    @beak(name) is some(blade) and blade.dries_at == @now + if grass is :green { 20m } else { 0s }
  }

  blade = Blade(grass, @now)
  edit bird = @bird_to_edit(name)
  if bird.blade?.tip() is not none { fail Refusal.beak_is_full }
  bird.blade = blade
  bird.facing = none
}

pub fn Colony.drop(edit self, name: Name) {
  if @bird_to_edit(name).blade.take() is none { fail Refusal.no_blade }
}

fn Colony.blade_of(self, name: Name) -> Blade { @bird(name).blade else fail Refusal.no_blade }

// The bird follows the tip of its blade.
fn Colony.keep_blade(edit self, name: Name, blade: Blade) {
  proved require every other_name, other in @birds {
    other_name == name or every stitch in blade.stitches { not other.holds(stitch.square) }
  }

  claim @leaves_others_alone(old self, name) and @beak(name) == blade

  edit bird = @bird_to_edit(name)
  bird.blade = blade
  bird.facing = none
  bird.perch = blade.tip() else return
  bird.view = bird.view.following(bird.perch)
}

fn Colony.surroundings(self, name: Name) -> Surroundings {
  claim result.now == @now and identical(result.weave, @weave)
  claim every other_name, other in @birds {
    other_name == name or every stitch in other.stitches() { result.held.has(stitch.square) }
  }

  Surroundings { weave: @weave, held: @held(except: name), now: @now }
}

pub fn Colony.start(edit self, name: Name, square: Square) {
  claim if succeeds { not (old self).keeps_out(name, square) }

  var blade = @blade_of(name)
  blade.start(square, @surroundings(name))
  @check_not_pecked(name, square)
  @keep_blade(name, blade)
}

// With no direction, the blade takes the crossing that the bird was asked about, or goes straight
// on.
pub fn Colony.thread(edit self, name: Name, direction: Direction?, side: Side?) {
  // **The weaver chooses** which strand is on top.
  claim if succeeds {
    @beak(name) is some(blade)
      and blade.stitches.last() is some(mine)
      and not (old self).keeps_out(name, mine.square)
      and every strand in @weave.strands {
        every theirs in strand.stitches {
          if theirs.square == mine.square {
            (side == :over and mine.height > theirs.height)
              or (side == :under and mine.height < theirs.height)
          }
        }
      }
  }

  var blade = @blade_of(name)
  way = direction else @bird(name).facing else blade.straight_on()
  around = @surroundings(name)
  aim = blade.aim(way, around)
  @check_not_pecked(name, aim.square)  // This comes first, so a pecked blade doesn't snap.
  blade.thread(aim, side, around) catch snag {
    if snag is :must_choose(_) { @bird_to_edit(name).facing = way }
    if snag is :snaps(_) {
      blade.snap()
      @keep_blade(name, blade)
    }

    fail snag
  }

  @keep_blade(name, blade)
}

pub fn Colony.back(edit self, name: Name) {
  var blade = @blade_of(name)
  blade.back()
  @keep_blade(name, blade)
}

// What became of a blade that was let go.
pub data Release { strand: Strand, grip: Int, stays: Bool }

pub fn Colony.wrap(edit self, name: Name, direction: Direction?) -> Release {
  claim if fails { identical(self, old self) }

  var blade = @blade_of(name)
  twig = blade.reach_twig(direction, @surroundings(name))
  @release(name, blade, twig)
}

pub fn Colony.let_go(edit self, name: Name) -> Release {
  claim if fails { identical(self, old self) }

  blade = @blade_of(name)
  blade.check_is_threaded()
  @release(name, blade, none)
}

fn Colony.release(edit self, name: Name, blade: Blade, tip: Twig?) -> Release {
  proved require blade.stitches.size > 0 and is_unbroken(blade.tail, blade.stitches, tip)
  proved require @birds.has(name)
  claim @leaves_others_alone(old self, name)
  claim @now == old @now

  // It's refused exactly if the blade lies in a room that this bird may not weave in.
  claim succeeds == every lodger in old @lodgers {
    (old self).may_weave_in_spec(lodger, name)
      or every stitch in blade.stitches { not lodger.room.has(stitch.square) }
  }

  claim every lodger in old @lodgers {
    @lodgers.has(lodger)
      or (succeeds and result.stays and (old self).may_weave_in_spec(lodger, name))
  }

  claim if fails { identical(self, old self) }
  claim if succeeds {
    @beak(name) is none
      and @lodgers == (old @lodgers).filter(lodger => is_walled_in(lodger.room, @weave.strands))
      and result.strand == blade.into_strand(old @last_id + 1, name, tip)
      and result.stays == (grip_on(result.strand, old @weave.strands) >= 2)
      and @weave.strands
        == if result.stays { old @weave.strands + [result.strand] } else { old @weave.strands }
  }

  // It may have got in before a builder came back, or before the shares changed.
  for stitch in blade.stitches { @check_not_pecked(name, stitch.square) }

  @bird_to_edit(name).blade = none
  strand = blade.into_strand(@last_id + 1, name, tip)
  grip = @weave.grip(strand)
  if grip < grip_to_stay { return Release { strand, grip, stays: false } }

  crossed = @weave.strands.filter(other => other.meets(strand))
  var after = copy @weave
  if not after.add(strand) {
    panic("nothing can be woven into the squares of a held blade")
  }

  @last_id = strand.id
  @tell_weavers(crossed, except: name, "{name} weaves strand {strand.id} through")
  @set_weave(after)
  Release { strand, grip, stays: true }
}
