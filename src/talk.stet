// Handles one connection: it asks for a name, and then answers each line and passes on the news.
import addr { Addr }
import net
import rate_limit { Bucket, BucketLimit }
import tasks
import server/listener
import ./colony { Name, max_name_size }
import ./commands
import ./help
import ./hub { Message }
import ./protocol

const max_line_size = 512
const max_time_to_join = 1m
const max_idle_time = 30m

// Lines that come faster than this wait their turn, so that one bird can't crowd out the others.
const pace = BucketLimit { n: 10, per: 1s, burst: 100 }

pub const options: listener.Options = listener.Options {
  max_connections: 200,
  memory_per_connection: 128 << 10,
  shutdown_timeout: 4s,
  limits: tasks.Limits { cpu: :per_slice(10s), memory: 32 << 20 },
}

// However the connection ends, even in a panic, its Member is dropped and the bird leaves.
unique type Member { name: Name, address: Addr } cleanup leave(name, address)

fn leave(name: Name, address: Addr) {
  hub.change(colony => colony.leave(name))
  _ = hub.chatter(name, address, "{name} flies off.")
  _ = hub.take_news(name)
}

pub fn handle_connection(edit connection: listener.Connection) {
  claim never uses listener.Connection.send except [send_when_kept]

  tell(edit connection, "The Weaverbird Colony. What's your name?\n")
  var turns = Bucket.full(pace, Clock.monotonic())
  member = tasks.limit_waits(max_time_to_join, () => join(edit connection, edit turns))
  _ = hub.chatter(member.name, member.address, "{member.name} lands in the tree.")
  greeting = hub.change(colony => help.greet(edit colony, member.name))
  tell(edit connection, "Welcome to the thorn tree, {member.name}.\n{greeting}\n")
  connection.idle_timeout = max_idle_time

  loop {
    wait_for_turn(edit connection, edit turns)
    line = tasks.limit_waits(max_idle_time, () => next_line(edit connection, member.name))

    // This is taken first, so that the news that the line itself makes comes after its reply.
    older_news = hub.take_news(member.name)
    reply = answer(member, line)
    tell(edit connection, reply.text, older_news)
    if reply.is_last { return }
  }
}

data Reply { text: Text, is_last: Bool = false }

// `line` is none if it was too long.
fn answer(member: Member, line: List<u8>?) -> Reply {
  bytes = line else return Reply { text: "That line is too long.\n" }
  text = protocol.printable(bytes)
    else return Reply { text: "Send plain text, with no control characters.\n" }
  if text.is_empty() { return Reply { text: "" } }
  command = protocol.parse(text) catch e { return Reply { text: "{e.reason}\n" } }
  if command is :say(words)
      and not hub.chatter(member.name, member.address, "{member.name} says: {words}") {
    return Reply { text: "You're out of breath. Wait a moment, and say it again.\n" }
  }

  outcome = hub.change(colony => commands.run(edit colony, member.name, command))
  Reply { text: "{outcome}\n", is_last: command is :quit }
}

fn join(edit connection: listener.Connection, edit turns: Bucket) -> Member {
  address = connection.address() else fail listener.EndReason.closed
  loop {
    wait_for_turn(edit connection, edit turns)
    connection.mark_idle()
    name = Name.of(connection.read_line(max_line_size).utf8_lossy().trim().lower_ascii()) else {
      tell(edit connection, "A name is 1 to {max_name_size} letters. What's your name?\n")
      continue
    }

    if hub.change(colony => colony.join(name)) { return Member { name, address } }
    tell(edit connection, "{name} is here already. What's your name?\n")
  }
}

// Sends the bird its news until a line arrives. Returns none for one that's too long.
fn next_line(edit connection: listener.Connection, name: Name) -> List<u8>? {
  loop {
    tell(edit connection, news: hub.take_news(name))
    connection.mark_idle()
    line = connection.read_line_or(
      max_line_size,
      hub.news_key(name),
      () => hub.has_news(name),
    ) catch :too_long {
      connection.skip_line()
      return none
    }

    if line is not none { return line }
  }
}

// This comes before a line is read, so that even one that's refused takes a turn.
fn wait_for_turn(edit connection: listener.Connection, edit turns: Bucket) {
  while turns.try_take(pace, Clock.monotonic()) is :wait(delay) {
    connection.flush()
    if tasks.sleep(delay) is not :woke { fail listener.EndReason.aborted }
  }
}

// ## Sending

// Sends the news, and then the reply. Each piece waits for the save that it needs, and never for
// one that only a later piece needs, or a wind's warning could be held up while its 30 seconds run.
fn tell(edit connection: listener.Connection, reply: Str = "", news: [Message] = []) {
  reply_mark = hub.latest_mark()  // The tree may change again while the news waits.
  if news.first() is some(oldest) {
    // The pieces that are ready go in one write.
    var batch = copy oldest
    for message in news[1..] {
      if not hub.is_kept(message.mark) {
        send_when_kept(edit connection, batch)
        batch.text.clear()
      }

      batch.text.add(message.text)
      batch.mark = message.mark
    }

    send_when_kept(edit connection, batch)
    connection.flush()  // The listener would hold a warning back while more lines are waiting.
  }

  if not reply.is_empty() {
    send_when_kept(edit connection, Message { text: reply, mark: reply_mark })
  }
}

// Every reply and all news comes through here, so that nobody learns of what a crash could undo.
fn send_when_kept(edit connection: listener.Connection, message: Message) {
  claim before listener.Connection.send(_, _) { hub.wait_until_kept(message.mark) returned true }

  // When lines arrive together, the listener holds their replies back for one write. Those that it
  // holds now are already safe to send, and mustn't wait for this save too.
  if not hub.is_kept(message.mark) { connection.flush() }
  if not hub.wait_until_kept(message.mark) { fail listener.EndReason.aborted }
  connection.send(message.text)
}

// A goodbye says nothing of the tree, so it doesn't wait for the disk.
pub fn send_goodbye(socket: net.Conn, reason: listener.EndReason) {
  match reason {
    :full => _ = Net.write(socket, "The tree is full of birds. Try again later.\n")
    :idle => _ = Net.write(socket, "You've been still for so long that you doze off.\n")
    :draining => _ = Net.write(socket, "Night falls on the colony. The server is stopping.\n")
    :too_long => _ = Net.write(socket, "That line is too long.\n")
    :stopped(_) | :closed | :aborted => {}
  }
}
