// The state that all connections share: the colony, the news that each bird has yet to be sent,
// and each address's allowance of chatter. A change runs on a draft, so if it panics, the state
// stays as it was and the others carry on. The hub also knows how much of the tree is on the disk.
import addr { Addr }
import shared_state { Queue, SharedState, Table, Tx, Visitor }
import tasks
import ./chatter { Allowances }
import ./colony { Colony, Name, News }
import ./snapshot { Snapshot }

// A bird that reads too slowly misses news, so that it can't use up the server's memory.
const max_outbox_size = 64 << 10

// The most that a crash may set the tree's time back.
const max_slip = 30s

const news_added = tasks.Notify.new()
const tree_changed = tasks.Notify.new()
const tree_kept = tasks.Notify.new()

pub shared port Shared = SharedState<Hub>

// A change copies each row that it edits, but not what's in a Queue.
type Outbox { lines: Queue<Message> = Queue(), size: Int = 0, is_full: Bool = false }

fn Outbox.visit_tables(edit self, edit visitor: Visitor) { @lines.visit(edit visitor) }

// A point in the tree's history: how many changes to it had to be kept, and its time.
pub data Mark { changes: Int, now: MonotonicTime }

// Text for a player, which may be sent once the tree is kept up to that mark.
pub data Message { text: Text, mark: Mark }

// The colony is Frozen so that emptying an outbox doesn't copy it.
pub type Hub {
  colony: Frozen<Colony>,
  outboxes: Table<Name, Outbox> = Table(),
  allowances: Allowances = Allowances(),
  changes: Int = 0,
  kept: Mark?,  // what's on the disk, or none if there's no data folder
}

fn Hub.visit_tables(edit self, edit visitor: Visitor) {
  @outboxes.visit_with_rows(edit visitor, Outbox.visit_tables)
  @allowances.visit_tables(edit visitor)
}

pub fn new(colony: Colony, has_data_folder: Bool) -> SharedState<Hub> {
  kept = if has_data_folder { Mark { changes: 0, now: colony.now } } else { none }
  shared_state.new(Hub { colony: Frozen.of(colony), kept }, Hub.visit_tables)
}

fn Hub.deliver(edit self, edit tx: Tx, news: News) {
  mark = @mark()
  edit outbox = @outboxes.get_or_insert(news.to, Outbox {})
  if outbox.is_full { return }
  outbox.is_full = outbox.size + news.line.size > max_outbox_size
  line: Text = if outbox.is_full { "* You missed some news.\n" } else { "* {news.line}\n" }
  outbox.size += line.size
  outbox.lines.push_back(Message { text: line, mark })
  tx.wake_all(news_key(news.to))
}

// Makes one change to the colony, and delivers the news that it caused. No player may be sent that
// news, or the result, until `wait_until_kept` allows it.
pub fn change<R: Owned>(act: pure fn(edit Colony) -> R uses nothing) -> R {
  shared_state.change(Shared, (hub, tx) => {
    now = Clock.monotonic()
    before = copy hub.colony
    (outcome, all_news) = hub.colony.edit_value(colony => {
      colony.set_time(now)
      (act(edit colony), colony.take_news())
    })

    if hub.kept is not none and not hub.colony.has_same_tree(before) {
      hub.changes += 1
      tx.wake_all(tree_changed)
    }

    for news in all_news { hub.deliver(edit tx, news) }
    outcome
  })
}

// Tells every other bird a piece of chatter. Returns false, and tells nobody, if the address has
// none left. This goes by the clock, since the colony's time stands still while a wind is overdue.
pub fn chatter(name: Name, address: Addr, line: Str) -> Bool {
  shared_state.change(Shared, (hub, tx) => {
    if not hub.allowances.spend(address, Clock.monotonic()) { return false }
    for other in hub.colony.birds.keys() {
      if other != name { hub.deliver(edit tx, News { to: other, line }) }
    }

    true
  })
}

// What a connection waits on, to learn that `has_news` may have become true.
pub fn news_key(name: Name) -> tasks.Notify { news_added.derive_from_text(name) }

pub fn has_news(name: Name) -> Bool { shared_state.read(Shared, hub => hub.outboxes.has(name)) }

pub fn take_news(name: Name) -> List<Message> {
  shared_state.change(Shared, (hub, _) => {
    var news = List<Message>()
    if hub.outboxes.get(name) is some(outbox) { outbox.lines.each(line => news.push(line)) }
    hub.outboxes.remove(name)
    news
  })
}

// ## Keeping

fn Hub.mark(self) -> Mark { Mark { changes: @changes, now: @colony.now } }

// Whether a crash now would undo none of the changes up to that mark, and little of its time.
fn Hub.has_kept(self, mark: Mark) -> Bool {
  kept = @kept else return true
  kept.changes >= mark.changes and kept.now + max_slip >= mark.now
}

// Covers all that has happened so far.
pub fn latest_mark() -> Mark { shared_state.read(Shared, hub => hub.mark()) }

// Whether the tree is on the disk up to that mark. With no data folder, this is always true.
pub fn is_kept(mark: Mark) -> Bool { shared_state.read(Shared, hub => hub.has_kept(mark)) }

// Returns false if the wait was cut short.
pub fn wait_until_kept(mark: Mark) -> Bool { tree_kept.wait_until(forever, () => is_kept(mark)) }

// Returns once there's something to keep, the time is up or the task is canceled.
pub fn wait_for_change(timeout: Duration) {
  _ = tree_changed.wait_until(timeout, () => not is_kept(latest_mark()))
}

// The tree as it is now, and the mark to pass to `set_kept` once it's on the disk.
pub fn snapshot() -> (Snapshot, Mark) {
  change(_ => {})  // This brings the tree's time up to date.
  shared_state.read(Shared, hub => (Snapshot.of(hub.colony), hub.mark()))
}

pub fn set_kept(mark: Mark) {
  shared_state.change(Shared, (hub, tx) => {
    hub.kept = mark
    tx.wake_all(tree_kept)
  })
}
