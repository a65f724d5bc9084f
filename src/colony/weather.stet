// The tree's time, and the winds that it waits for.
part of colony

pub data Forecast { wind: Wind, due: MonotonicTime }

pub fn Forecast.announcement(self, now: MonotonicTime) -> Text {
  "A {@wind.name} is {(@due - now).ms().ceil_div(1000).with_noun("second", "seconds")} away."
}

// The hub calls this before each change.
pub fn Colony.set_time(edit self, clock: MonotonicTime) {
  require clock >= @clock
  claim @clock == clock

  // **Time stands still just while a wind or its warning is overdue,** and never makes that up.
  spec on_time = old @now + (clock - old @clock)
  claim @now
    == if @forecast is some(next) {
      min(on_time, if @warned_at is none { next.due - 30s } else { next.due })
    } else {
      on_time
    }

  passed = clock - @clock
  @now += if @forecast is none { passed } else { min(passed, @time_until_due()) }
  @clock = clock
}

// How long it is until the next wind's warning, or after that, until the wind itself.
pub fn Colony.time_until_due(self) -> Duration {
  calm = @next_wind().due - @now
  if @warned_at is none { calm - warning_time } else { calm }
}

fn Colony.next_wind(self) -> Forecast { @forecast else panic("a wind is forecast before it comes") }

pub fn Colony.expect_wind(edit self, wind: Wind, after: Duration) {
  require warning_time <= after <= MonotonicTime.distant_future() - @now
  claim @warned_at is none

  @forecast = Forecast { wind, due: @now + after }
  @warned_at = none
}

// The strands that the next wind would take, if nobody weaves, renews or pulls until then.
pub fn Colony.at_risk(self) -> List<Strand> {
  // **The forecast is what the wind will take,** since `blow` leaves this same weave.
  claim @forecast is some(next) and every strand: Strand {
    result.has(strand)
      == (@weave.strands.has(strand) and not next.wind.blow(@weave, next.due).strands.has(strand))
  }

  Forecast { wind, due } = @next_wind()
  @weave.lost_in(wind.blow(@weave, due))
}

pub fn Colony.warn_of_wind(edit self) {
  next = @next_wind()
  @tell_everyone("The leaves stir. {next.announcement(@now)}")
  @tell_weavers(@at_risk(), except: none, "Type `wind` to see why it would take")
}

// The warning is overdue until this is called, since it may have to wait for the disk.
pub fn Colony.start_countdown(edit self) {
  require @warned_at is none
  claim @warned_at == @clock

  @warned_at = @clock
}

pub fn Colony.blow(edit self) {
  require @forecast?.due == @now

  // **No wind blows less than 30 seconds after its warning.**
  claim @warned_at is some(warning) and @clock - warning >= 30s

  // **The wind leaves just the sound work,** and takes just what was forecast, however late it is.
  claim old @forecast is some(next)
    and next.wind.leaves(@weave.strands, old @weave.strands, next.due)
    and @weave.strands == next.wind.blow(old @weave, next.due).strands
    and every strand in @weave.strands { grip_on(strand, @weave.strands) >= next.wind.force }

  claim @forecast is none

  Forecast { wind, due } = @next_wind()
  @forecast = none
  after = wind.blow(@weave, due)
  lost = @weave.lost_in(after)
  toll: Text = if lost.is_empty() {
    "Everything holds"
  } else {
    "It carries off {lost.size.with_noun("strand", "strands")}"
  }

  @tell_everyone("A {wind.name} sweeps through the thorns. {toll}.")
  @tell_weavers(lost, except: none, "The {wind.name} took")
  @set_weave(after)
}
