// For tests: the real main on a simulated network, clock and disk, and the birds who talk to it.
import net
import sim
import server/scenarios { close, main_host, write_bytes, write_bytes_until }
import ./main

// The data folder is named "nest". A simulation wakes tasks a little late unless `is_punctual`.
pub fn with_server(has_data_folder: Bool = false, is_punctual: Bool = false, scenario: fn()) {
  var settings: List<Text> = ["--listen", ":8090"]
  if has_data_folder { settings += ["--data", "nest"] }
  scenarios.run(main.main, settings: settings, () => {
    if is_punctual { sim.set_max_delay(0s) }
    scenario()
  })
}

// ## Birds on the scene's connections, each of which has its bird's name

// Returns what has arrived, or arrives within a second.
pub fn receive(bird: Str) -> Text { write_bytes(bird, "", 1s).bytes().utf8_lossy() }

pub fn send(bird: Str, line: Str) -> Text { write_bytes(bird, "{line}\n", 1s).bytes().utf8_lossy() }

// Returns all that the bird is sent, up to these words.
pub fn hear(bird: Str, words: Str, timeout: Duration) -> Text {
  heard = write_bytes_until(bird, "", timeout, got => got.bytes().contains(words)).bytes()
  expect heard.utf8_lossy().contains(words)
  heard.utf8_lossy()
}

// Returns what follows the welcome line.
pub fn join(bird: Str) -> Text {
  send(bird, bird).cut_text("Welcome to the thorn tree, {bird}.\n").1 else panic("not welcomed")
}

// None of them is left with news to read.
pub fn join_all(birds: [Str]) {
  for bird in birds { _ = join(bird) }
  for bird in birds { _ = receive(bird) }
}

pub fn rejoin(bird: Str) -> Text {
  close(bird)
  join(bird)
}

// The next wind's name, and how far away it is.
pub fn next_wind(bird: Str) -> (Text, Duration) {
  outlook = send(bird, "wind").lines().first_where(line => line.contains("A strand will need"))
    else panic("no forecast")
  ["A", wind, "is", count, ..] = outlook.words().list() else panic("no forecast")
  (wind, Duration.from_seconds(count.to_int() else panic("no time")))
}

// ## Birds with sockets of their own, which can be read without time passing

pub data Client { socket: net.Conn }

pub fn Client.new() -> Client {
  Client { socket: net.connect(net.any_host(main_host().address()), 8090) }
}

pub fn Client.write(self, lines: Str) { expect Net.write(@socket, "{lines}\n") is :sent }

// Returns what has arrived.
pub fn Client.receive(self) -> Text {
  var bytes = List<u8>()
  while Net.read_some(@socket, edit bytes, 4096) is :ok(size) and size > 0 {}
  bytes.utf8_lossy()
}

pub fn repeated(line: Str, count: Int) -> Text { List.filled(count, line).join("\n") }
