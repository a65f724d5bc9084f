// The tree's time, and the winds that it waits for.
//
// seasons.stet takes each wind through four steps:
// 1. `expect_wind` forecasts it.
// 2. `warn_of_wind` makes its warning, 30 seconds before it's due.
// 3. `start_countdown` begins those 30 seconds, once the warning can be sent.
// 4. `blow` ends them.
//
// A pause or a stalled disk can make a step late. So the tree's time stops when the warning is due,
// until step 3, and again when the wind is due, until step 4.
part of colony

// `due` is by the tree's time.
pub data Forecast { wind: Wind, due: MonotonicTime }

pub fn Forecast.announcement(self, now: MonotonicTime) -> Text {
  "A {@wind.name} is {(@due - now).ms().ceil_div(1000).with_noun("second", "seconds")} away."
}

// The hub calls this before each change.
pub fn Colony.set_time(edit self, clock: MonotonicTime) {
  require clock >= @clock
  claim @clock == clock

  // **Time stands still just while a wind or its warning is overdue,** and never makes that up.
  spec on_time = old @now + (clock - old @clock)
  claim @now
    == if @forecast is some(next) {
      min(on_time, if @countdown_began is none { next.due - 30s } else { next.due })
    } else {
      on_time
    }

  passed = clock - @clock
  @now += if @forecast is none { passed } else { min(passed, @time_until_warning_or_wind()) }
  @clock = clock
}

// How far the tree's time may run: to the warning, or once the countdown has begun, to the wind.
pub fn Colony.time_until_warning_or_wind(self) -> Duration {
  calm = @next_wind().due - @now
  if @countdown_began is none { calm - warning_time } else { calm }
}

fn Colony.next_wind(self) -> Forecast { @forecast else panic("a wind is forecast before it comes") }

pub fn Colony.expect_wind(edit self, wind: Wind, after: Duration) {
  require warning_time <= after <= MonotonicTime.distant_future() - @now
  claim @countdown_began is none

  @forecast = Forecast { wind, due: @now + after }
  @countdown_began = none
}

// The strands that the next wind would take, if nobody weaves, renews or pulls until then.
pub fn Colony.at_risk(self) -> List<Strand> {
  // **The forecast is what the wind will take,** since `blow` leaves this same weave.
  claim @forecast is some(next) and every strand: Strand {
    result.has(strand)
      == (@weave.strands.has(strand) and not next.wind.blow(@weave, next.due).strands.has(strand))
  }

  Forecast { wind, due } = @next_wind()
  @weave.lost_in(wind.blow(@weave, due))
}

pub fn Colony.warn_of_wind(edit self) {
  next = @next_wind()
  @tell_everyone("The leaves stir. {next.announcement(@now)}")
  @tell_weavers(@at_risk(), except: none, "Type `wind` to see why it would take")
}

// This is apart from `warn_of_wind`, since the warning may have to wait for the disk.
pub fn Colony.start_countdown(edit self) {
  require @countdown_began is none
  claim @countdown_began == @clock

  @countdown_began = @clock
}

pub fn Colony.blow(edit self) {
  require @forecast?.due == @now

  // **No wind blows less than 30 seconds after its countdown began.**
  claim @countdown_began is some(began) and @clock - began >= 30s

  // **The wind leaves just the sound work,** and takes just what was forecast, however late it is.
  claim old @forecast is some(next)
    and next.wind.leaves(@weave.strands, old @weave.strands, next.due)
    and @weave.strands == next.wind.blow(old @weave, next.due).strands

  claim @forecast is none

  Forecast { wind, due } = @next_wind()
  @forecast = none
  after = wind.blow(@weave, due)
  lost = @weave.lost_in(after)
  toll: Text = if lost.is_empty() {
    "Everything holds"
  } else {
    "It carries off {lost.size.with_noun("strand", "strands")}"
  }

  @tell_everyone("A {wind.name} sweeps through the thorns. {toll}.")
  @tell_weavers(lost, except: none, "The {wind.name} took")
  @set_weave(after)
}
