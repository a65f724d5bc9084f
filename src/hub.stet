// The state that all connections share: the colony, the news that each bird has yet to be sent,
// and each address's allowance of chatter. A change runs on a draft, so if it panics, the state
// stays as it was and the others carry on.
import addr { Addr }
import shared_state { Queue, SharedState, Table, Tx, Visitor }
import tasks
import ./chatter { Allowances }
import ./colony { Colony, Name, News }

// A bird that reads too slowly misses news, so that it can't use up the server's memory.
const max_outbox_size = 64 << 10

const news_added = tasks.Notify.new()

pub shared port Shared = SharedState<Hub>

// A change copies each row that it edits, but not what's in a Queue.
type Outbox { lines: Queue<Text> = Queue(), size: Int = 0, is_full: Bool = false }

fn Outbox.visit_tables(edit self, edit visitor: Visitor) { @lines.visit(edit visitor) }

// The colony is Frozen so that emptying an outbox doesn't copy it.
pub type Hub {
  colony: Frozen<Colony>,
  outboxes: Table<Name, Outbox> = Table(),
  allowances: Allowances = Allowances(),
}

fn Hub.visit_tables(edit self, edit visitor: Visitor) {
  @outboxes.visit_with_rows(edit visitor, Outbox.visit_tables)
  @allowances.visit_tables(edit visitor)
}

pub fn new(colony: Colony) -> SharedState<Hub> {
  shared_state.new(Hub { colony: Frozen.of(colony) }, Hub.visit_tables)
}

fn Hub.deliver(edit self, edit tx: Tx, news: News) {
  edit outbox = @outboxes.get_or_insert(news.to, Outbox {})
  if outbox.is_full { return }
  outbox.is_full = outbox.size + news.line.size > max_outbox_size
  line: Text = if outbox.is_full { "* You missed some news.\n" } else { "* {news.line}\n" }
  outbox.size += line.size
  outbox.lines.push_back(line)
  tx.wake_all(news_key(news.to))
}

// Makes one change to the colony, and delivers the news that it caused.
pub fn change<R: Owned>(act: pure fn(edit Colony) -> R uses nothing) -> R {
  shared_state.change(Shared, (hub, tx) => {
    now = Clock.monotonic()
    (outcome, all_news) = hub.colony.edit_value(colony => {
      colony.set_time(now)
      (act(edit colony), colony.take_news())
    })

    for news in all_news { hub.deliver(edit tx, news) }
    outcome
  })
}

// Tells every other bird a piece of chatter. Returns false, and tells nobody, if the address has
// none left. This goes by the clock, since the colony's time stands still while a wind is overdue.
pub fn chatter(name: Name, address: Addr, line: Str) -> Bool {
  shared_state.change(Shared, (hub, tx) => {
    if not hub.allowances.spend(address, Clock.monotonic()) { return false }
    for other in hub.colony.birds.keys() {
      if other != name { hub.deliver(edit tx, News { to: other, line }) }
    }

    true
  })
}

// What a connection waits on, to learn that `has_news` may have become true.
pub fn news_key(name: Name) -> tasks.Notify { news_added.derive_from_text(name) }

pub fn has_news(name: Name) -> Bool { shared_state.read(Shared, hub => hub.outboxes.has(name)) }

pub fn take_news(name: Name) -> Text {
  shared_state.change(Shared, (hub, _) => {
    var text = ""
    if hub.outboxes.get(name) is some(outbox) { outbox.lines.each(line => text.add(line)) }
    hub.outboxes.remove(name)
    text
  })
}
