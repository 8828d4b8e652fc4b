// Reads the options, and runs the listener beside the task that owns the schedule.
import cli
import error
import io
import net
import system
import tasks
import server/config
import server/listener
import server/mailbox
import ./journal { Journal, OtherSettings }
import ./owner { Owner, Progress, StepCounter }
import ./schedule { Factor, Patience, Rate, Schedule, Settings, Threshold, Window }
import ./talk
import ./training { Run, WorkerCount }

type Timeout = Duration where it > 0s, "must be more than 0"

// Gives training workers a learning rate for each step, and cuts it when the loss stops improving.
data Options is cli.Cli {
  listen: net.Address,            // where workers and operators connect
  rate: Rate,                     // the learning rate for step 1
  floor: Rate = 0.0,              // the lowest rate
  factor: Factor = 0.1,           // what a cut multiplies the rate by
  threshold: Threshold = 0.0001,  // how far below the best a loss has to be to improve on it
  patience: Patience = 10,        // how many steps in a row without improvement bring a cut
  cooldown: Size = 0,             // how many steps after a cut don't count against the patience
  window: Window = 1,             // how many steps' losses are averaged to judge the latest
  workers: WorkerCount = 1,       // how many workers have to join before a step can end
  timeout: Timeout = 10m,         // how long a worker may be silent before it's dropped
  data: cli.File?,                // the folder that keeps the run through a restart
} where floor <= rate, "--floor is above --rate"

fn Options.settings(self) -> Settings {
  Settings {
    first_rate: @rate,
    floor: @floor,
    factor: @factor,
    threshold: @threshold,
    patience: @patience,
    cooldown: @cooldown,
    window: @window,
  }
}

fn open_run(options: Options) -> (Journal?, Schedule) {
  folder = options.data?.path() else return (none, Schedule.new(options.settings()))
  (opened, restored) = journal.open(folder, options.settings()) catch e {
    fail match e {
      OtherSettings(other) => {
        changed = system.unquoted_line(changed_options(other.saved, options.settings()))
        config.exit_error(2, "the run in {folder} was started with {changed}")
      }
      error.Error(why) => config.exit_error(1, "can't keep the run in {folder}: {why}")
      io.Error(why) => config.exit_error(1, "can't keep the run in {folder}: {why}")
    }
  }

  (opened, restored)
}

// Names each option that differs, with its saved value.
fn changed_options(saved: Settings, given: Settings) -> Text {
  var changed = List<Text>()
  if given.first_rate != saved.first_rate { changed.push("--rate {saved.first_rate}") }
  if given.floor != saved.floor { changed.push("--floor {saved.floor}") }
  if given.factor != saved.factor { changed.push("--factor {saved.factor}") }
  if given.threshold != saved.threshold { changed.push("--threshold {saved.threshold}") }
  if given.patience != saved.patience { changed.push("--patience {saved.patience}") }
  if given.cooldown != saved.cooldown { changed.push("--cooldown {saved.cooldown}") }
  if given.window != saved.window { changed.push("--window {saved.window}") }
  changed.join(" ")
}

// The exit code is 2 for a bad option, and 1 for any other failure.
fn main() {
  options = cli.read<Options>("plateau")
  var (opened, restored) = open_run(options)
  var run = Run.new(take restored, options.workers, options.timeout)
  with Owner = mailbox.new(), Progress = StepCounter { count: run.schedule.history.size } {
    tasks.cancel_when(() => owner.serve(edit run, edit opened), () => listen(options))
  }

  // Every step is already safe, so the shutdown is a clean one even if this fails.
  if opened is some(kept) {
    kept.write_note() catch e { Log.line("can't note the last step: {e}") }
  }
}

// Returns once a shutdown has ended every connection.
fn listen(options: Options) {
  has_listened = listener.serve(
    options.listen.host,
    options.listen.port,
    talk.options,
    port => Console.line("listening on {options.listen.line_with_port(port)}"),
    connection => talk.handle_connection(edit connection, options.timeout),
    talk.send_goodbye,
    background: owner.keep_time,
  )
  if not has_listened { tasks.quit(1) }
}
