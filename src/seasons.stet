// What happens in the tree by itself, as time passes.
import tasks
import ./colony { Colony }
import ./hub
import ./visitors { Visitor }
import ./wind { Wind, longest_calm, shortest_calm }

const warning_time = 30s
const time_between_visits = 2m

// Each entry is equally likely.
const winds: List<Wind> = [:breeze, :breeze, :breeze, :gust, :gust, :gale]

// Runs until the server stops.
pub fn run() { _ = tasks.all(send_winds, send_visitors) }

fn send_winds() {
  // A tree that was kept may have its next wind already.
  var calm =
    hub.change(colony => colony.forecast.map(next => next.due - colony.now)) else forecast_wind()
  loop {
    if tasks.sleep(calm - warning_time) is not :woke { return }
    happen(colony => colony.warn_of_wind())
    if tasks.sleep(warning_time) is not :woke { return }
    happen(colony => colony.blow())
    calm = forecast_wind()
  }
}

// Returns how long it is until that wind.
fn forecast_wind() -> Duration {
  wind = winds[Random.below(winds.size)]
  calm = shortest_calm + Duration.from_ms(Random.below((longest_calm - shortest_calm).ms()))
  happen(colony => colony.expect_wind(wind, calm))
  calm
}

fn send_visitors() {
  while tasks.sleep(time_between_visits) is :woke {
    visitor = Visitor.all[Random.below(Visitor.all.size)]
    luck = Random.below(1 << 32)
    happen(colony => colony.drop_in(visitor, luck))
  }
}

// A panic here loses one event, and not everyone's nests.
fn happen(event: pure fn(edit Colony) uses nothing) {
  tasks.isolated(() => hub.change(event)) catch why { Log.line("an event was skipped: {why}") }
}
