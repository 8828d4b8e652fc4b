// Handles one connection: it reads each command, asks the owner, and sends the reply.
import net
import tasks
import server/listener { Connection, EndReason }
import server/mailbox
import ./owner { Owner, Progress, Reply, Request }
import ./protocol { Command }
import ./schedule { StepNumber }
import ./training { Worker }

// A shutdown doesn't end a wait for a step, so each one looks for it this often.
const shutdown_check_interval = 500ms

pub const options: listener.Options = listener.Options {
  shutdown_timeout: 4s,
  limits: tasks.Limits { cpu: :per_slice(10s), memory: 1 << 20 },
  files_per_connection: 0,
  memory_per_connection: 64 << 10,  // for a page of the history
}

// However the connection ends, even in a panic, its Member is dropped, and the owner is told.
unique type Member { worker: Worker } cleanup disconnect(worker)

fn disconnect(worker: Worker) { tell_of_exit(:disconnect(worker, Clock.monotonic())) }

fn tell_of_exit(take request: Request) {
  // A shutdown drops every worker, and that mustn't end the step with only some of its losses.
  if listener.is_draining() { return }

  // If this fails, the server is stopping, and nobody is left to hold up.
  _ = ask(request) catch _ { return }
}

// The client is told why, and its connection is closed. A worker that has gone wrong then leaves,
// and a client of some other protocol gets no further.
type Rejection { word: Text }

// The client has stopped reading for as long as its connection allows.
type WriteTimeout {}

pub fn handle_connection(edit connection: Connection, worker_timeout: Duration) {
  var member: Member? = none
  serve_commands(edit connection, edit member, worker_timeout) catch e {
    // A worker that has timed out isn't given time to come back.
    if e is WriteTimeout(_) | EndReason(:idle) and member is some(joined) {
      tell_of_exit(:time_out(joined.worker))
    }

    member = none  // The name is free before the client hears of an error.
    match e {
      Rejection(rejection) => connection.send(protocol.format_error(rejection.word))
      WriteTimeout(_) => fail EndReason.aborted
      EndReason(reason) => fail reason
    }
  }
}

fn serve_commands(edit connection: Connection, edit member: Member?, worker_timeout: Duration) {
  // The owner gets the step and the loss that were read, and is asked for the next step's rate.
  claim before relay(_, request) {
    last protocol.parse(_) returned some(command) and is_made_for(request, command)
  }

  loop {
    connection.mark_idle()  // A shutdown doesn't wait for a connection that is between requests.

    // The read would send the replies that were held back, but it couldn't tell why that failed.
    if not connection.buffered().has('\n') { flush(edit connection) }
    line = connection.read_line(protocol.max_line_size)
    match protocol.parse(line) else fail Rejection { word: "bad_command" } {
      :join(name, step) => {
        if member is not none { fail Rejection { word: "already_joined" } }

        // The Member comes first, since this task could be stopped just after the owner has acted.
        worker = Worker { name, session: new_session() }
        member = Member { worker }
        connection.idle_timeout = worker_timeout
        connection.write_timeout = worker_timeout  // It may also hang with a reply unread.
        relay(edit connection, :join(worker, step, Clock.monotonic()))
      }
      :report(step, loss) => {
        worker = member?.worker else fail Rejection { word: "not_joined" }
        relay(edit connection, :report(worker, step, loss))
        wait_for_end(edit connection, step)
        relay(edit connection, :rate(step + 1))
      }
      :status => relay(edit connection, :status)
      :history(first) => send_history(edit connection, first)
    }
  }
}

spec fn is_made_for(request: Request, command: Command) -> Bool {
  match command {
    :join(name, step) =>
      request is :join(worker, asked, _) and worker.name == name and asked == step
    :report(step, loss) => match request {
      :report(_, reported_step, reported_loss) =>
        reported_step == step and identical(reported_loss, loss)
      :rate(asked) => asked == step + 1
      else => false
    }
    :status => request is :status
    :history(_) => request is :history(_, _)
  }
}

fn new_session() -> u64 { Random.bytes(8).le64(0) else panic("there are 8 bytes") }

// Sends the client the owner's reply to a request.
fn relay(edit connection: Connection, take request: Request) {
  reply = ask(request)
  if reply is :refused(refusal) { fail Rejection { word: refusal.name } }
  send(edit connection, protocol.format(reply))
}

fn send(edit connection: Connection, text: Str) {
  began = Clock.monotonic()
  connection.send(text) catch :aborted { fail_write(connection, began) }
}

fn flush(edit connection: Connection) {
  began = Clock.monotonic()
  connection.flush() catch :aborted { fail_write(connection, began) }
}

// The listener gives the same reason for a write that timed out as for one that was reset.
fn fail_write(connection: Connection, began: MonotonicTime) {
  is_late = Clock.monotonic() - began >= (connection.write_timeout else options.write_timeout)
  if is_late and Net.peek(connection.socket) is not :broken { fail WriteTimeout {} }
  fail EndReason.aborted
}

// The owner outlasts every connection, so a call only fails if this one is canceled by a shutdown.
fn ask(take request: Request) -> Reply {
  mailbox.call(Owner, request) catch _ { fail EndReason.draining }
}

// The wait has no limit of its own. Each live worker has one, and a job may take any time to start.
fn wait_for_end(edit connection: Connection, step: StepNumber) {
  claim if succeeds { last listener.is_draining() returned false }

  flush(edit connection)
  connection.mark_idle()  // Every reply so far is complete, so a shutdown can still say goodbye.
  while Progress.ended_steps() < step and not listener.is_draining() {
    waited = connection.wait_for(
      owner.step_ended,
      shutdown_check_interval,
      () => Progress.ended_steps() >= step,
    )
    if waited is :peer_closed { fail EndReason.closed }
  }

  // Once a shutdown has begun, no report gets a rate, even if its step has ended.
  if listener.is_draining() { fail EndReason.draining }
}

// Steps that end meanwhile are left out, or a slow reader might never reach the end.
fn send_history(edit connection: Connection, first: StepNumber) {
  last = Progress.ended_steps()
  for start in first..=last by owner.page_size { relay(edit connection, :history(start, last)) }

  send(edit connection, protocol.end_of_history)
}

// The listener calls this whenever a connection ends, unless handle_connection returned normally.
pub fn send_goodbye(socket: net.Conn, reason: EndReason) {
  word = match reason {
    :full => "busy"
    :idle => "timed_out"
    :draining => "stopping"
    :too_long => "bad_command"
    :stopped(_) | :closed | :aborted => return
  }

  _ = Net.write(socket, protocol.format_error(word))
}
