// Handles one connection: it reads each command, asks the owner, and sends the reply.
import net
import tasks
import server/listener { Connection, EndReason }
import server/mailbox
import ./owner { Owner, Reply, Request }
import ./protocol

pub const options: listener.Options = listener.Options {
  shutdown_timeout: 4s,
  limits: tasks.Limits { cpu: :per_slice(10s), memory: 1 << 20 },
  files_per_connection: 0,
}

pub fn handle_connection(edit connection: Connection) {
  loop {
    connection.mark_idle()  // A shutdown doesn't wait for a connection that is between requests.
    line = connection.read_line(protocol.max_line_size)

    // A bad line closes the connection, since the client may be speaking some other protocol.
    command = protocol.parse(line) else return connection.send("error bad_command\n")
    match command {
      :status => connection.send(protocol.format(ask(:status)))
    }
  }
}

// The owner outlasts every connection, so a call only fails if this one is canceled by a shutdown.
fn ask(take request: Request) -> Reply {
  mailbox.call(Owner, request) catch _ { fail EndReason.draining }
}

// The listener calls this whenever a connection ends, unless handle_connection returned normally.
pub fn send_goodbye(socket: net.Conn, reason: EndReason) {
  word = match reason {
    :full => "busy"
    :idle => "timed_out"
    :draining => "stopping"
    :too_long => "bad_command"
    :stopped(_) | :closed | :aborted => return
  }

  _ = Net.write(socket, "error {word}\n")
}
