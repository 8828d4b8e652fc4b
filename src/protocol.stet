// The lines that clients send, and those that they get back.
import ./owner { Reply, Status }
import ./schedule { Step, StepNumber }

pub const max_line_size = 1024
const max_name_size = 128

pub const end_of_history = "end\n"

pub type Command =
  | join(name: Text, step: StepNumber?)
  | report(step: StepNumber, loss: F64)
  | status
  | history(first: StepNumber)

pub fn parse(line: [u8]) -> Command? {
  match (try line.utf8()).words().list() {
    ["join", name] if is_name(name) => :join(name, none)
    ["join", name, step] if is_name(name) => :join(name, try parse_step(step))
    ["report", step, loss] => :report(try parse_step(step), try parse_loss(loss))
    ["status"] => :status
    ["history"] => :history(1)
    ["history", first] => :history(try parse_step(first))
    else => none
  }
}

// Operators see names, so one can't hold anything that a terminal would act on.
fn is_name(word: Str) -> Bool {
  word.size <= max_name_size and word.bytes.all(byte => byte is '!'..='~')
}

fn parse_step(word: Str) -> StepNumber? { StepNumber.of(try word.parse_digits(10)) }

// Training that diverges gives losses that aren't finite, and its workers still need their rates.
fn parse_loss(word: Str) -> F64? { word.to_float() else word.bytes.to_inf_or_nan() }

pub fn format(reply: Reply) -> Text {
  match reply {
    :done => ""
    :rate(step, rate) => "rate {step} {rate}\n"
    :status(status) => format_status(status)
    :history(first, steps) => format_history(first, steps)
    :refused(refusal) => format_error(refusal.name)
  }
}

pub fn format_error(word: Str) -> Text { "error {word}\n" }

fn format_status(status: Status) -> Text {
  best = if status.best is some(loss) { "{loss}" } else { "none" }
  var line = "status step {status.step} rate {status.rate} best {best}"
  line.add(" live {status.live_count} reported {status.report_count}")
  if not status.awaited.is_empty() { line.add(" awaiting {status.awaited.join(" ")}") }
  line + "\n"
}

fn format_history(first: StepNumber, steps: [Step]) -> Text {
  var lines = ""
  for index, step in steps {
    lines.add("step {first + index} rate {step.rate} loss {step.loss}")
    lines.add(" workers {step.worker_count} {step.outcome.name}\n")
  }

  lines
}
