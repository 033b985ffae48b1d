// Handles one kiosk's connection: it reads each line, carries it out and sends the reply.
import net
import server/listener
import ./bookings { Bookings }
import ./dialogue { Dialogue }
import ./protocol
import ./refusals { Refusal }
import ./replies

const max_line_size = 512

pub const options: listener.Options = listener.Options {
  idle_timeout: 15m,  // A family may be repacking on the floor.
  request_read_timeout: 30s,
  shutdown_timeout: 4s,
  memory_per_connection: 2 << 20,  // The ways to repack the largest party take most of this.
}

pub fn handle_connection(edit connection: listener.Connection, day: Bookings) {
  var kiosk = Dialogue()
  loop {
    connection.flush()      // The last reply shouldn't wait for the next request's save or search.
    connection.mark_idle()  // A shutdown doesn't wait for a connection that is between requests.
    line = connection.read_line(max_line_size)
    request = protocol.parse(line) catch reason {
      connection.send(replies.refused(reason))

      // The client may be speaking another protocol, so its later lines mustn't run as commands.
      if reason is :unknown_command { return }
      continue
    }

    connection.send(kiosk.respond(day, request) catch reason { replies.refused(reason) })
    if request is :quit { return }
  }
}

// Tells the kiosk why the server is ending its connection.
pub fn send_goodbye(socket: net.Conn, reason: listener.EndReason) {
  refusal: Refusal = match reason {
    :full => :busy
    :idle => :timed_out
    :too_long => :line_too_long
    :draining | :stopped(_) | :closed | :aborted => return
  }

  _ = Net.write(socket, replies.refused(refusal))
}
