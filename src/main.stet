// Reads the options, and runs the listener beside the task that owns the schedule.
import cli
import net
import tasks
import server/listener
import server/mailbox
import ./owner { Owner }
import ./schedule { Rate, Schedule }
import ./talk

// Gives training workers one learning rate for each step, and cuts it when the loss stops
// improving.
data Options is cli.Cli {
  listen: net.Address,  // where workers and operators connect
  rate: Rate,           // the learning rate for step 1
}

// The exit code is 2 for a bad option, and 1 for any other failure.
fn main() {
  options = cli.read<Options>("plateau")
  with Owner = mailbox.new() {
    has_listened = listener.serve(
      options.listen.host,
      options.listen.port,
      talk.options,
      port => Console.line("listening on {options.listen.line_with_port(port)}"),
      connection => talk.handle_connection(edit connection),
      talk.send_goodbye,
      background: () => owner.serve(Schedule.new(options.rate)),
    )
    if not has_listened { tasks.quit(1) }
  }
}
