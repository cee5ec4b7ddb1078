// your-turn --listen HOST:PORT [--data DIR]
//
// An endless bicycle race, which players reach with a line-by-line client. README.md has the game.
import cli
import net
import system
import tasks
import server/listener
import server/saved_state
import ./seats { Seats }
import ./state { database }
import ./talk
import ./ticker
import ./waiting { Waiting }

// There's no way to a rider's seat but through a connection that has signed in.
claim never uses seats.sit except [talk.handle_connection]

data Options is cli.Cli {
  listen: net.Address,  // where players connect
  data: cli.File?,      // the folder that holds the race (data by default)
}

fn serve(address: net.Address) {
  has_listened = listener.serve(
    address.host,
    address.port,
    talk.options,
    port => Console.line("listening on {address.line_with_port(port)}"),
    connection => talk.handle_connection(edit connection),
    talk.send_goodbye,
    background: ticker.run,
  )
  if not has_listened { tasks.quit(1) }
}

// The exit code is 2 for a bad option, 3 if the data is in use, 4 if it's damaged, and 1 for any
// other failure.
fn main() {
  system.private_file_modes()
  options = cli.read<Options>("your-turn")
  data: Path = options.data?.path() else "data"
  with saved_state.Store = database.open_in(data, saved_state.Options {}),
      Seats = seats.new(),
      Waiting = waiting.new() {
    database.upkeep().run(() => serve(options.listen))
  }
}
