// weaverbird --listen HOST:PORT [--data DIR]
//
// The Weaverbird Colony: one thorn tree, shared by everyone who connects. README.md says how to
// play.

import cli
import net
import tasks
import server/listener
import ./colony { Colony }
import ./hub { Shared }
import ./keeper
import ./data_folder
import ./seasons
import ./talk

data Options {
  listen: net.Address,  // where players connect
  data: cli.File?,      // the folder to keep the tree in, from one run to the next
}

Options is cli.Cli { data as "--data DIR" }

// The exit code is 2 for a bad option, and 1 for any other failure.
fn main() {
  options = cli.read<Options>("weaverbird")
  path = options.data?.path() else {
    with Shared = hub.new(Colony(Clock.monotonic()), has_data_folder: false) {
      serve(options.listen)
    }

    return
  }

  folder = data_folder.open(path) catch e { give_up(path, "{e}") }
  colony = folder.load() catch e { give_up(path, "{e}") }
  with Shared = hub.new(colony, has_data_folder: true) {
    tasks.cancel_when(() => serve(options.listen), () => keeper.run(folder))
  }
}

fn give_up(path: Path, why: LogLine) -> never {
  Log.line("can't keep the tree in {path}: {why}")
  tasks.quit(1)
}

fn serve(address: net.Address) {
  has_listened = listener.serve(
    address.host,
    address.port,
    talk.options,
    port => Console.line("listening on {address.line_with_port(port)}"),
    connection => talk.handle_connection(edit connection),
    talk.send_goodbye,
    background: seasons.run,
  )
  if not has_listened { tasks.quit(1) }
}
