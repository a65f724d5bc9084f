// What happens in the tree by itself, as time passes.
import tasks
import ./colony { Colony }
import ./hub
import ./visitors { Visitor }
import ./wind { Wind, longest_calm, shortest_calm }

const time_between_visits = 2m

// Each entry is equally likely.
const winds: List<Wind> = [:breeze, :breeze, :breeze, :gust, :gust, :gale]

// Runs until the server stops.
pub fn run() { _ = tasks.all(send_winds, send_visitors) }

fn send_winds() {
  // A tree that was kept may have its next wind already.
  if hub.change(colony => colony.forecast is none) { forecast_wind() }
  loop {
    if not sleep_until_warning_or_wind() { return }
    isolate(warn)
    if not sleep_until_warning_or_wind() { return }
    happen(colony => colony.blow())
    forecast_wind()
  }
}

fn warn() {
  // **A warning's 30 seconds begin only once it can be sent.**
  claim before Colony.start_countdown(_) {
    Colony.warn_of_wind returned _ and last hub.wait_until_kept returned true
  }

  hub.change(colony => colony.warn_of_wind())
  if hub.wait_until_kept(hub.latest_mark()) { hub.change(colony => colony.start_countdown()) }
}

// Returns false if the server is stopping.
fn sleep_until_warning_or_wind() -> Bool {
  loop {
    left = hub.change(colony => colony.time_until_warning_or_wind())
    if left == 0s { return not tasks.is_canceled() }
    if tasks.sleep(left) is not :woke { return false }
  }
}

fn forecast_wind() {
  wind = winds[Random.below(winds.size)]
  calm = shortest_calm + Duration.from_ms(Random.below((longest_calm - shortest_calm).ms()))
  happen(colony => colony.expect_wind(wind, calm))
}

fn send_visitors() {
  while tasks.sleep(time_between_visits) is :woke {
    visitor = Visitor.all[Random.below(Visitor.all.size)]
    luck = Random.below(1 << 32)
    happen(colony => colony.drop_in(visitor, luck))
  }
}

fn happen(event: pure fn(edit Colony) uses nothing) { isolate(() => hub.change(event)) }

// A panic here loses one event, and not everyone's nests.
fn isolate(event: concurrent fn()) {
  tasks.isolated(event) catch why { Log.line("an event was skipped: {why}") }
}
