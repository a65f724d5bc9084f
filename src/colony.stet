// The game's state, and the claims that every change to it keeps. The changes themselves are in
// this module's parts, in colony/. Nothing here or there waits or reads a clock.
part colony/birds, colony/news, colony/threading, colony/renewals, colony/pulls
part colony/weather, colony/visits, colony/homes

import bytes { Bytes }
import ./blade { Blade, Grass, Snag, Surroundings }
import ./picture { View }
import ./rings { Ring, is_closed, is_walled_in, share_of }
import ./strand {
  Side, Stitch, Strand, StrandId, all_lie_on, has_distinct_ids, is_unbroken, numbers,
}
import ./tree { Direction, Square, Twig }
import ./visitors { Complaint, Visitor }
import ./weave { Weave, can_hang, grip_on, grip_to_stay, is_listed_once }
import ./wind { Wind, warning_time }

pub type Colony {
  pub readonly now: MonotonicTime,    // the tree's own time, by which grass ages and winds are due
  pub readonly clock: MonotonicTime,  // what the real clock last read
  pub readonly birds: Map<Name, Bird> = Map(),
  pub readonly weave: Weave = Weave(),
  pub readonly lodgers: List<Lodger> = [],
  pub readonly forecast: Forecast? = none,
  countdown_began: MonotonicTime? = none,  // by the clock, for the wind that's forecast
  pub readonly last_id: StrandId = 0,
  news: List<News> = [],
}
  // **Every lodger lives in a closed ring,** and has it to itself.
  claim every lodger in @lodgers { is_walled_in(lodger.room, @weave.strands) }
  claim every square: Square { @lodgers.count(lodger => lodger.room.has(square)) <= 1 }

  // Only a visit brings a lodger, who stays for as long as its room is closed.
  claim every pub method except [sing, drop_in] {
    every lodger in @lodgers { (old @lodgers).has(lodger) }
  }

  claim every pub method {
    every lodger in old @lodgers {
      @lodgers.has(lodger) or not is_walled_in(lodger.room, @weave.strands)
    }
  }

  // **While I'm here, nobody with a smaller share than mine turns out my lodger by weaving.**
  claim every pub method except [pull, blow] {
    every lodger in old @lodgers {
      @lodgers.has(lodger)
        or (@weave.strands.get(old @weave.strands.size) is some(added)
          and (old self).may_weave_in_spec(lodger, added.weaver))
    }
  }

  // **Every strand is in one piece,** from the twig at its tail to the twig at its tip.
  claim every strand in @weave.strands { strand.is_whole_spec() }

  // **Nobody weaves through the blade in my beak.**
  claim every name, bird in @birds {
    every other_name, other in @birds {
      name == other_name or every mine in bird.stitches() { not other.holds(mine.square) }
    }
  }

  // A number names one strand.
  claim every strand in @weave.strands { strand.id <= @last_id }
  claim has_distinct_ids(@weave.strands)

  // **Only a pull or a wind takes a strand.** Their own claims say which. Only a renewal changes
  // one, and then just its age.
  claim every pub method except [pull, blow] { all_lie_on(old @weave.strands, @weave.strands) }
  claim every pub method except [pull, blow, renew] {
    (old @weave.strands).is_prefix_of(@weave.strands)
  }

  // **A crossing stays as its weaver chose it, and dry grass takes no bend or wrap.**
  claim every pub method {
    every name, bird in @birds {
      if bird.blade is some(blade) and (blade.tail is not none or blade.stitches.size > 0) {
        (old self).beak(name) is some(was) and blade.carries_on(was, @now)
      }
    }
  }

  // `renew` claims the same for itself.
  claim every pub method except [renew] {
    every strand in @weave.strands {
      (old @weave.strands).has(strand) or any name, bird in old @birds {
        name == strand.weaver and bird.blade is some(blade) and blade.becomes(strand, @now)
      }
    }
  }

  // **Only a fresh blade is greener,** even if the old one is drawn back off the tree.
  claim every pub method except [fetch] {
    every name, bird in @birds {
      if bird.blade is some(blade) {
        (old self).beak(name) is some(was) and blade.dries_at == was.dries_at
      }
    }
  }

  // **A bird is here from when it joins until it leaves,** so its strands stay guarded.
  claim every pub method except [join, leave] {
    every name: Name { @birds.has(name) == (old @birds).has(name) }
  }

  // **Grass never ages faster than the clock,** so a green blade gets all of its 20 minutes.
  claim every pub method { 0s <= @now - old @now <= @clock - old @clock }
  claim every pub method except [set_time] { @now == old @now and @clock == old @clock }

  // **The wind that was forecast is the next to blow,** and no grass dries while it's overdue.
  claim every pub method except [expect_wind, blow] { @forecast == old @forecast }
  claim if @forecast is some(next) { @now <= next.due }

  // **A wind is never due less than 30 seconds after its countdown begins,** however late that is.
  claim every pub method except [expect_wind, start_countdown] {
    @countdown_began == old @countdown_began
  }
  claim if @countdown_began is some(began) { began <= @clock }
  claim if @forecast is some(next) {
    next.due - @now >= 30s - (@clock - (@countdown_began else @clock))
  }

  // **Only a tug or a pull counts as a preview.**
  claim every pub method except [tug, pull] {
    every name, bird in @birds {
      bird.shown is none or ((old @birds).get(name) is some(was) and was.shown == bird.shown)
    }
  }

pub type Refusal =
  | no_blade
  | beak_is_full
  | pecked_at(Square)
  | no_such_strand
  | guarded_by(Text)
  | too_short_for(StrandId)
  | too_dry_for(StrandId)
  | dries_sooner_than(weaver: Text, id: StrandId)

pub fn Colony.new(now: MonotonicTime) -> Colony { Colony { now, clock: now } }

// The colony with just these things in it, and every bird away. Returns none if it would break one
// of the claims on Colony or Weave.
pub fn Colony.rebuild(
  now: MonotonicTime,
  strands: [Strand],
  lodgers: [Lodger],
  last_id: StrandId,
  forecast: Forecast?,
) -> Colony? {
  claim if result is some(colony) {
    colony.now == now
      and colony.clock == now
      and colony.birds.is_empty()
      and colony.weave.strands == strands
      and colony.lodgers == lodgers
      and colony.last_id == last_id
      and colony.forecast == forecast
  }

  var weave = Weave()
  for strand in strands {
    if strand.id > last_id or weave.has(strand.id) { return none }
    if not strand.is_whole() or not weave.add(strand) { return none }
  }

  for at, lodger in lodgers {
    is_taken = lodgers[..at].any(other => other.room.any(square => lodger.room.has(square)))
    if is_taken or not is_closed(lodger.room, weave) { return none }
  }

  if forecast is some(next) and next.due - now < warning_time { return none }
  Colony { now, clock: now, weave, lodgers, forecast, last_id }
}

// Whether they agree on all that outlasts a restart, apart from the time.
pub fn Colony.has_same_tree(self, other: Colony) -> Bool {
  @last_id == other.last_id
    and @forecast == other.forecast
    and @lodgers == other.lodgers
    and @weave.strands == other.weave.strands
}

// Every strand that comes or goes does so through here, since it may turn a lodger out.
fn Colony.set_weave(edit self, after: Weave) {
  proved require has_distinct_ids(after.strands)
  proved require every strand in after.strands { strand.id <= @last_id and strand.is_whole_spec() }
  claim identical(@weave, after) and identical(@birds, old @birds)
  claim @lodgers == (old @lodgers).filter(lodger => is_walled_in(lodger.room, after.strands))

  homeless = @homeless_in(after)
  @lodgers = @lodgers.filter(lodger => is_closed(lodger.room, after))
  @weave = after
  for lodger in homeless {
    @tell_everyone("Its home is disturbed, and {lodger} flies away.")
  }
}
