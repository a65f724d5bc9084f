// Handles one connection: it asks for a name, and then answers each line and passes on the news.
import addr { Addr }
import net
import rate_limit { Bucket, BucketLimit }
import tasks
import server/listener
import ./colony { Name, max_name_size }
import ./commands
import ./help
import ./hub
import ./protocol

const max_line_size = 512
const max_time_to_join = 1m
const max_idle_time = 30m

// Lines that come faster than this wait their turn, so that one bird can't crowd out the others.
const pace = BucketLimit { n: 10, per: 1s, burst: 100 }

pub const options: listener.Options = listener.Options {
  max_connections: 200,
  memory_per_connection: 128 << 10,
  shutdown_timeout: 4s,
  limits: tasks.Limits { cpu: :per_slice(10s), memory: 32 << 20 },
}

// However the connection ends, even in a panic, its Member is dropped and the bird leaves.
unique type Member { name: Name, address: Addr } cleanup leave(name, address)

fn leave(name: Name, address: Addr) {
  hub.change(colony => colony.leave(name))
  _ = hub.chatter(name, address, "{name} flies off.")
  _ = hub.take_news(name)
}

pub fn handle_connection(edit connection: listener.Connection) {
  claim never uses listener.Connection.send except [tell]

  tell(edit connection, "The Weaverbird Colony. What's your name?\n")
  var turns = Bucket.full(pace, Clock.monotonic())
  member = tasks.limit_waits(max_time_to_join, () => join(edit connection, edit turns))
  _ = hub.chatter(member.name, member.address, "{member.name} lands in the tree.")
  greeting = hub.change(colony => help.greet(edit colony, member.name))
  tell(edit connection, "Welcome to the thorn tree, {member.name}.\n{greeting}\n")
  connection.idle_timeout = max_idle_time

  loop {
    wait_for_turn(edit connection, edit turns)
    line = tasks.limit_waits(max_idle_time, () => next_line(edit connection, member.name)) else {
      tell(edit connection, "That line is too long.\n")
      continue
    }

    text = protocol.printable(line) else {
      tell(edit connection, "Send plain text, with no control characters.\n")
      continue
    }

    if text.is_empty() { continue }
    command = protocol.parse(text) catch e {
      tell(edit connection, "{e.reason}\n")
      continue
    }

    if command is :say(words)
        and not hub.chatter(member.name, member.address, "{member.name} says: {words}") {
      tell(edit connection, "You're out of breath. Wait a moment, and say it again.\n")
      continue
    }

    reply = hub.change(colony => commands.run(edit colony, member.name, command))
    tell(edit connection, "{reply}\n")
    if command is :quit { return }
  }
}

fn join(edit connection: listener.Connection, edit turns: Bucket) -> Member {
  address = connection.address() else fail listener.EndReason.closed
  loop {
    wait_for_turn(edit connection, edit turns)
    connection.mark_idle()
    name = Name.of(connection.read_line(max_line_size).utf8_lossy().trim().lower_ascii()) else {
      tell(edit connection, "A name is 1 to {max_name_size} letters. What's your name?\n")
      continue
    }

    if hub.change(colony => colony.join(name)) { return Member { name, address } }
    tell(edit connection, "{name} is here already. What's your name?\n")
  }
}

// Sends the bird its news until a line arrives. Returns none for one that's too long.
fn next_line(edit connection: listener.Connection, name: Name) -> List<u8>? {
  loop {
    tell(edit connection, hub.take_news(name))
    connection.mark_idle()
    line = connection.read_line_or(
      max_line_size,
      hub.news_key(name),
      () => hub.has_news(name),
    ) catch :too_long {
      connection.skip_line()
      return none
    }

    if line is not none { return line }
  }
}

// All that a player is sent comes through here, so that nobody learns of what a crash could undo.
fn tell(edit connection: listener.Connection, text: Str) {
  claim before listener.Connection.send(_, _) { hub.wait_until_kept returned true }

  if text.is_empty() { return }
  if not hub.is_kept() { connection.flush() }
  if not hub.wait_until_kept() { fail listener.EndReason.aborted }
  connection.send(text)
}

// This comes before a line is read, so that even one that's refused takes a turn.
fn wait_for_turn(edit connection: listener.Connection, edit turns: Bucket) {
  while turns.try_take(pace, Clock.monotonic()) is :wait(delay) {
    connection.flush()
    if tasks.sleep(delay) is not :woke { fail listener.EndReason.aborted }
  }
}

pub fn send_goodbye(socket: net.Conn, reason: listener.EndReason) {
  match reason {
    :full => _ = Net.write(socket, "The tree is full of birds. Try again later.\n")
    :idle => _ = Net.write(socket, "You've been still for so long that you doze off.\n")
    :draining => _ = Net.write(socket, "Night falls on the colony. The server is stopping.\n")
    :too_long => _ = Net.write(socket, "That line is too long.\n")
    :stopped(_) | :closed | :aborted => {}
  }
}
