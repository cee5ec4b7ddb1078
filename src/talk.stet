// Handles one connection.
import net
import server/listener
import ./lobby

pub const options: listener.Options = listener.Options {
  max_connections: 100,  // This is also how many players the road holds.
  idle_timeout: 2m,
  request_read_timeout: 1m,
  shutdown_timeout: 4s,
  files_per_connection: 0,
}

pub fn handle_connection(edit connection: listener.Connection) {
  _ = lobby.sign_in(edit connection)
}

pub fn send_goodbye(socket: net.Conn, reason: listener.EndReason) {
  _ = Net.write(socket, match reason {
    :full => "The road is full. Try again soon.\n"
    :draining => "The server is stopping. Your rider is saved.\n"
    :idle => "Nothing heard from you. Goodbye.\n"
    :too_long => "That line is too long. Goodbye.\n"
    :stopped(_) | :closed | :aborted => return
  })
}
