// What the scripts share. PROGRAM has the built server's path, and PORT a free port.
import error
import exec
import io
import net
import streams
import tasks
import server/wal

pub const batch_size = 100

// Starts the server with a rate of 1, runs `check`, and then expects it to stop cleanly.
pub fn with_server(port: net.Port, options: Str, memory: Setting, check: fn() fails error.Error) {
  server = start_server(port, options, memory)
  check()
  if exec.stop(server, :term, 10s) is not :exited(0) { panic("the server didn't stop cleanly") }
}

pub fn command_for(port: net.Port, options: Str) -> Command {
  program = Env.get("PROGRAM") else panic("PROGRAM isn't set")
  line = "--listen 127.0.0.1:{port} --rate 1 {options}"
  exec.any_program(program, line.words().map(word => copy word))
}

pub fn start_server(port: net.Port, options: Str, memory: Setting) -> exec.Child {
  start = exec.Start {
    output: :pipe,
    error: :inherit,
    settings: [exec.EnvVar { name: "STET_MEMORY", value: memory }],
  }

  :started(server) =
    exec.start(command_for(port, options), start) else panic("the server didn't start")
  if Exec.stream(server, :output)?.next() is none { panic("the server didn't start") }
  server
}

// ann reports from the open step until the history is full, or until the step `last`, which has to
// end a batch. Returns the number of steps that have then ended.
pub fn report_until_full(port: net.Port, open_step: Int = 1, last: Int? = none) -> Int {
  worker = connect_and_send(port, "join ann\n")
  var lines = streams.LineReader.new(1024), step = open_step
  while worker.next_line(edit lines) {
    if lines.line() == "error out_of_memory" { return step - 2 }
    if lines.line() != "rate {step} 1" { panic("wrong: {lines.line().utf8_lossy()}") }
    if step - 1 == last { return step - 1 }

    if (step - open_step) % batch_size == 0 { worker.add(reports_from(step)) }
    step += 1
  }

  panic("the connection ended with no error")
}

// Reads the whole history of a run whose steps `report_until_full` reported.
pub fn expect_history(port: net.Port, steps: Int) {
  operator = connect_and_send(port, "history\n")
  var lines = streams.LineReader.new(1024)
  for step in 1..=steps {
    expected = "step {step} rate 1 loss {-step} workers 1 improved"
    if not operator.next_line(edit lines) or lines.line() != expected { panic("no {expected}") }
  }

  if not operator.next_line(edit lines) or lines.line() != "end" { panic("no end") }
}

// Reports go a batch at a time, which is much faster than waiting for each reply.
pub fn reports_from(step: Int) -> Text {
  List.filled_by(batch_size, i => "report {step + i} {-step - i}\n").join("")
}

// Saves a run whose every loss is 2. A sync for each step would be slow, so the server only ends
// the first, and that record is then repeated.
pub fn save_run(port: net.Port, folder: Path, steps: Size, window: Int = 1) {
  io.remove_tree("sample")
  with_server(port, "--floor 1 --window {window} --data sample", "4G", () => {
    expect_lines(connect_and_send(port, "join ann\nreport 1 2\n"), ["rate 1 1", "rate 2 1"])
  })

  var records = List<List<u8>>()
  wal.read("sample", "run", record => {
    records.push(copy record)
    true
  })

  [first, step] = records else panic("the log isn't the settings and a step")

  var log = wal.open(folder, "run", _ => true)
  log.disable_checkpoints()
  with wal.Wal = edit log {
    tasks.cancel_when(
      () => {
        _ = wal.write(first)
        for _ in 0..steps { _ = wal.write(step) }
        if not wal.wait_synced(wal.last_seq()) { panic("the run wasn't saved") }
      },
      () => wal.run_writer(_ => false, _ => true),
    )
  }
}

pub fn join(port: net.Port, name: Str, open_step: Int = 1) -> net.Conn {
  worker = connect_and_send(port, "join {name}\n")
  expect_lines(worker, ["rate {open_step} 1"])
  worker
}

pub fn connect_and_send(port: net.Port, text: Str) -> net.Conn {
  client = net.connect("127.0.0.1", port)
  client.add(text)
  client
}

pub fn expect_lines(client: net.Conn, expected: [Text]) {
  var lines = streams.LineReader.new(1024)
  for line in expected {
    if not client.next_line(edit lines) { panic("no {line}") }
    if lines.line() != line {
      panic("expected {line}, and got {lines.line().utf8_lossy()}")
    }
  }
}

pub fn read_line(client: net.Conn) -> Text {
  var lines = streams.LineReader.new(2048)
  if not client.next_line(edit lines) { panic("the connection ended") }
  lines.line().utf8_lossy()
}
