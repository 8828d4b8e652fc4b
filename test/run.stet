// Checks the built server on real sockets, at its largest sizes. PROGRAM has its path, and PORT a
// free port.
import conns { Conns }
import error
import exec
import io
import net
import settings
import streams
import tasks
import server/wal

const worker_count = 10_000  // the most that the server allows
const step_count = 12
const batch_size = 100

fn main() {
  port = settings.port("PORT") else panic("PORT isn't set")
  check_many_workers(port)
  check_longest_run(port)
  check_crowd_near_limit(port)
  check_broken_connections(port)
  check_broken_replies(port)
  check_stopped_job(port)
  check_full_listener(port)
  for window in [1, 1000] { check_long_saved_run(port, window) }
  check_saved_run_near_limit(port)
}

// Starts the server with a rate of 1, runs `check`, and then expects it to stop cleanly.
fn with_server(port: net.Port, options: Str, memory: Setting, check: fn() fails error.Error) {
  server = start_server(port, options, memory)
  check()
  if exec.stop(server, :term, 10s) is not :exited(0) { panic("the server didn't stop cleanly") }
}

fn command_for(port: net.Port, options: Str) -> Command {
  program = Env.get("PROGRAM") else panic("PROGRAM isn't set")
  line = "--listen 127.0.0.1:{port} --rate 1 {options}"
  exec.any_program(program, line.words().map(word => copy word))
}

fn start_server(port: net.Port, options: Str, memory: Setting) -> exec.Child {
  start = exec.Start {
    output: :pipe,
    error: :inherit,
    settings: [exec.EnvVar { name: "STET_MEMORY", value: memory }],
  }

  :started(server) =
    exec.start(command_for(port, options), start) else panic("the server didn't start")
  if Exec.stream(server, :output)?.next() is none { panic("the server didn't start") }
  server
}

// The mean never improves after step 1, so every step after that halves the rate.
fn check_many_workers(port: net.Port) {
  options = "--workers {worker_count} --patience 1 --factor 0.5 --threshold 0"
  with_server(port, options, "4G", () => {
    var workers = Conns<Int>.new(conns.Limits {
      max_unsent_bytes: 1024,
      max_connections: worker_count,
      idle_timeout: 2m,
      write_timeout: 2m,
    })

    for worker in 0..worker_count {
      if not workers.add(worker, net.connect("127.0.0.1", port)) { panic("no room for a worker") }

      // The names come in no order, and differ only at their ends.
      send(edit workers, worker, "join {(worker * 7919 % worker_count).zero_pad(128)}\n")
    }

    began = Clock.monotonic()
    var steps = List.filled(worker_count, 1), unread = List.filled(worker_count, List<u8>())
    var finished = 0
    while finished < worker_count {
      workers.wait()
      while workers.next() is some(event) {
        :data(worker, bytes) = event else panic("a worker's connection ended")
        unread[worker].extend(bytes)
        if not unread[worker].ends_with("\n") { continue }

        step = steps[worker]
        reply = replace(edit unread[worker], []).utf8_lossy()
        if reply != "rate {step} {F64(0.5).powi(max(step - 2, 0))}\n" { panic("wrong: {reply}") }
        if step > step_count {
          finished += 1
          continue
        }

        // Each step has the same losses, from different workers.
        loss = 1.0 / F64((worker + 997 * step) % worker_count + 1)
        send(edit workers, worker, "report {step} {loss}\n")
        steps[worker] += 1
      }
    }

    check_heartbeats(edit workers, Clock.monotonic() - began)
    check_means(port)
    expect_lines(connect_and_send(port, "join extra\n"), ["error too_many_workers"])
    check_mass_exit(port, edit workers)
  })
}

// Every worker asks for the status at once. That's no more lines than a step has, so it has to be
// quicker than all the steps were together.
fn check_heartbeats(edit workers: Conns<Int>, time_for_steps: Duration) {
  began = Clock.monotonic()
  for worker in 0..worker_count { send(edit workers, worker, "status\n") }

  var answered = 0
  while answered < worker_count {
    workers.wait()
    while workers.next() is some(event) {
      :data(_, bytes) = event else panic("a worker's connection ended")
      if bytes.ends_with("\n") { answered += 1 }
    }
  }

  taken = Clock.monotonic() - began
  if taken > time_for_steps {
    panic("statuses took {taken}, and the steps {time_for_steps}")
  }
}

fn check_means(port: net.Port) {
  mean = List.filled_by(worker_count, i => 1.0 / F64(worker_count - i)).sum() / F64(worker_count)
  lines = List.filled_by(step_count, i => {
    rate = F64(0.5).powi(max(i - 1, 0))
    outcome = if i == 0 { "improved" } else { "cut" }
    "step {i + 1} rate {rate} loss {mean} workers {worker_count} {outcome}"
  })

  expect_lines(connect_and_send(port, "history\n"), lines + ["end"])
}

// All the workers but one go at once. If even one of them stayed live, the step wouldn't end.
fn check_mass_exit(port: net.Port, edit workers: Conns<Int>) {
  send(edit workers, 0, "report {step_count + 1} 0\n")
  for worker in 1..worker_count { workers.abort(worker) }

  rate = F64(0.5).powi(step_count - 1)
  var reply = List<u8>()
  while not reply.ends_with("\n") {
    workers.wait()
    while workers.next() is some(event) {
      if event is :data(0, bytes) { reply.extend(bytes) }
      if event is :closed(0, _) { panic("the last worker's connection ended") }
    }
  }

  if reply != "rate {step_count + 2} {rate}\n" { panic("wrong: {reply.utf8_lossy()}") }
  expect_lines(connect_and_send(port, "history {step_count + 1}\n"), [
    "step {step_count + 1} rate {rate} loss 0 workers 1 improved",
  ])
}

fn send(edit workers: Conns<Int>, worker: Int, line: Str) {
  if workers.send(worker, line) is not :queued { panic("a worker couldn't send") }
}

// One worker reports until the history has used the memory that it may, and then all of it is read.
fn check_longest_run(port: net.Port) {
  with_server(port, "", "32M", () => {
    steps = report_until_full(net.connect("127.0.0.1", port))
    if steps < 100_000 { panic("only {steps} steps fit") }

    operator = net.connect("127.0.0.1", port)
    operator.add("history\n")
    var lines = streams.LineReader.new(1024)
    for step in 1..=steps {
      expected = "step {step} rate 1 loss {-step} workers 1 improved"
      if not operator.next_line(edit lines) or lines.line() != expected { panic("no {expected}") }
    }

    if not operator.next_line(edit lines) or lines.line() != "end" { panic("no end") }
  })
}

// Returns the number of steps that ended.
fn report_until_full(worker: net.Conn) -> Int {
  worker.add("join ann\n")
  var lines = streams.LineReader.new(1024), step = 1
  while worker.next_line(edit lines) {
    if lines.line() == "error out_of_memory" { return step - 2 }
    if lines.line() != "rate {step} 1" { panic("wrong: {lines.line().utf8_lossy()}") }

    if step % batch_size == 1 { worker.add(reports_from(step)) }
    step += 1
  }

  panic("the connection ended with no error")
}

// Reports go a batch at a time, which is much faster than waiting for each reply.
fn reports_from(step: Int) -> Text {
  List.filled_by(batch_size, i => "report {step + i} {-step - i}\n").join("")
}

// Operators take memory too. With the history nearly full, another comes between the two workers'
// reports for each step, until there's room for the first report but not for the second.
fn check_crowd_near_limit(port: net.Port) {
  var most_steps = 0
  with_server(port, "", "20M", () => {
    most_steps = report_until_full(net.connect("127.0.0.1", port))
  })

  with_server(port, "", "20M", () => {
    ann = join(port, "ann")
    var step = 1
    while step < most_steps - 10_000 {
      ann.add(reports_from(step))
      expect_lines(ann, List.filled_by(batch_size, i => "rate {step + i + 1} 1"))
      step += batch_size
    }

    bo = connect_and_send(port, "join bo\n")
    expect_lines(bo, ["rate {step} 1"])

    var crowd = List<net.Conn>()
    loop {
      ann.add("report {step} {-step}\n")
      operator = connect_and_send(port, "status\n")
      if not read_line(operator).starts_with("status ") { panic("an operator was turned away") }
      crowd.push(operator)

      bo.add("report {step} {-step}\n")
      (to_ann, to_bo) = (read_line(ann), read_line(bo))
      if to_ann != to_bo {
        panic("at step {step}, ann got `{to_ann}` and bo got `{to_bo}`")
      }

      if to_ann == "error out_of_memory" { break }
      step += 1
    }

    // Now there's room again, but the step mustn't end without the workers that were refused.
    crowd.clear()
    _ = tasks.sleep(500ms)
    cy = connect_and_send(port, "join cy\nreport {step} 0\n")
    expect_lines(cy, ["rate {step} 1", "error out_of_memory"])
  })
}

// A simulated connection can only be closed. A real one can also be reset, or closed one way.
fn check_broken_connections(port: net.Port) {
  with_server(port, "", "4G", () => {
    ann = join(port, "ann")
    bo = join(port, "bo")
    cy = join(port, "cy")

    bo.add("report 1 4\n")
    _ = Net.shutdown(bo)
    if bo.next() is not none { panic("a worker that had left was answered") }

    net.reset(cy)
    ann.add("status\nreport 1 2\nstatus\n")
    expect_lines(ann, [
      "status step 1 rate 1 best none live 3 reported 1 awaiting ann cy",
      "rate 2 1",
      "status step 2 rate 1 best 3 live 1 reported 0 awaiting ann",
    ])
  })
}

// Three workers ask for more than their sockets hold, and read none of it. The one that stays
// connected times out, and leaves at once. Those whose connections break have three seconds.
fn check_broken_replies(port: net.Port) {
  with_server(port, "--timeout 1s", "4G", () => {
    ann = join(port, "ann")
    ann.add(reports_from(1))
    expect_lines(ann, List.filled_by(batch_size, i => "rate {i + 2} 1"))

    step = batch_size + 1
    hung = join(port, "hung", step)
    closed = join(port, "closed", step)
    broken = join(port, "broken", step)
    ann.add("report {step} {-step}\n")

    histories = "history\n".repeat(4000)
    hung.add(histories)
    broken.add(histories)
    closed.add(histories)
    _ = take closed
    _ = tasks.sleep(300ms)
    net.reset(broken)

    var status = ""
    while status == "" or status.ends_with(" hung") {
      _ = tasks.sleep(50ms)
      status = read_line(connect_and_send(port, "status\n"))
    }

    if not status.ends_with(" live 3 reported 1 awaiting broken closed") {
      panic("wrong: {status}")
    }

    expect_lines(ann, ["rate {step + 1} 1"])
  })
}

// A job is preempted with ann waiting for bo. His connection and the signal race to the server.
fn check_stopped_job(port: net.Port) {
  for attempt in 0..10 {
    options = "--workers 2 --data stopped-{attempt}"
    server = start_server(port, options, "4G")
    (ann, bo) = (join(port, "ann"), join(port, "bo"))
    ann.add("report 1 6\n")
    while not read_line(connect_and_send(port, "status\n")).contains(" reported 1 ") {}

    (ended, _) = tasks.all(
      () => {
        if attempt % 2 == 0 { _ = tasks.yield_now() }
        exec.stop(server, :term, 10s)
      },
      () => Net.shutdown(bo),
    )
    if ended is not :exited(0) { panic("the server didn't stop cleanly") }
    expect_lines(ann, ["error stopping"])
    with_server(port, options, "4G", () => {
      expect_lines(connect_and_send(port, "history\n"), ["end"])
    })
  }
}

// Operators connect until there's no room for another, and a worker in a long step keeps its place.
fn check_full_listener(port: net.Port) {
  with_server(port, "", "32M", () => {
    ann = join(port, "ann")
    _ = tasks.sleep(6s)  // After 5 s, a listener may take a quiet client for an idle one.

    var operators = List<net.Conn>()
    loop {
      operator = connect_and_send(port, "status\n")
      var lines = streams.LineReader.new(1024)
      if not operator.next_line(edit lines) { panic("an operator got no reply") }
      if lines.line() == "error busy" { break }
      operators.push(operator)
    }

    ann.add("report 1 2\n")
    expect_lines(ann, ["rate 2 1"])
  })
}

// Saves a run whose every loss is 2. A sync for each step would be slow, so the server only ends
// the first, and that record is then repeated.
fn save_run(port: net.Port, folder: Path, steps: Size, window: Int = 1) {
  io.remove_tree("sample")
  with_server(port, "--floor 1 --window {window} --data sample", "4G", () => {
    expect_lines(connect_and_send(port, "join ann\nreport 1 2\n"), ["rate 1 1", "rate 2 1"])
  })

  var records = List<List<u8>>()
  wal.read("sample", "run", record => {
    records.push(copy record)
    true
  })

  [first, step] = records else panic("the log isn't the settings and a step")

  var log = wal.open(folder, "run", _ => true)
  log.disable_checkpoints()
  with wal.Wal = edit log {
    tasks.cancel_when(
      () => {
        _ = wal.write(first)
        for _ in 0..steps { _ = wal.write(step) }
        if not wal.wait_synced(wal.last_seq()) { panic("the run wasn't saved") }
      },
      () => wal.run_writer(_ => false, _ => true),
    )
  }
}

// The server is killed after each step, and has to be back quickly with all of them.
fn check_long_saved_run(port: net.Port, window: Int) {
  save_run(port, "long-{window}", 100_000, window)
  for step in 100_001..=100_003 {
    began = Clock.monotonic()
    server = start_server(port, "--floor 1 --window {window} --data long-{window}", "4G")
    expect_lines(
      connect_and_send(port, "history\n"),
      List.filled_by(step - 1, i => {
        number = i + 1
        outcome = if number < window {
          "warming"
        } else if number == window {
          "improved"
        } else {
          "stalled"
        }

        "step {number} rate 1 loss 2 workers 1 {outcome}"
      }) + ["end"],
    )
    taken = Clock.monotonic() - began
    if taken > 3s { panic("the run took {taken} to come back") }

    ann = connect_and_send(port, "join ann 1\nreport {step} 2\n")
    expect_lines(ann, ["rate 1 1", "rate {step + 1} 1"])
    if exec.stop(server, :kill, 10s) is not :killed(_) { panic("the server wasn't killed") }
  }
}

// A run that doesn't fit is refused. One that filled its memory comes back under the same limit.
fn check_saved_run_near_limit(port: net.Port) {
  save_run(port, "large", 400_000)
  options = "--floor 1 --data large"
  small = exec.Start { settings: [exec.EnvVar { name: "STET_MEMORY", value: "16M" }] }
  refused = exec.run(command_for(port, options), small, 1m)
  if refused.code() != 1 or not refused.error.contains("400000 steps don't fit in memory") {
    panic("wrong: {refused.code()} {refused.error.utf8_lossy()}")
  }

  var step = 400_001
  for _ in 0..2 {
    with_server(port, options, "40M", () => {
      ann = connect_and_send(port, "join ann\n")
      expect_lines(ann, ["rate {step} 1"])
      loop {
        ann.add("report {step} 2\n")
        reply = read_line(ann)
        if reply == "error out_of_memory" { break }
        step += 1
        if reply != "rate {step} 1" { panic("wrong: {reply}") }
      }
    })
  }
}

fn join(port: net.Port, name: Str, open_step: Int = 1) -> net.Conn {
  worker = connect_and_send(port, "join {name}\n")
  expect_lines(worker, ["rate {open_step} 1"])
  worker
}

fn connect_and_send(port: net.Port, text: Str) -> net.Conn {
  client = net.connect("127.0.0.1", port)
  client.add(text)
  client
}

fn expect_lines(client: net.Conn, expected: [Text]) {
  var lines = streams.LineReader.new(1024)
  for line in expected {
    if not client.next_line(edit lines) { panic("no {line}") }
    if lines.line() != line {
      panic("expected {line}, and got {lines.line().utf8_lossy()}")
    }
  }
}

fn read_line(client: net.Conn) -> Text {
  var lines = streams.LineReader.new(2048)
  if not client.next_line(edit lines) { panic("the connection ended") }
  lines.line().utf8_lossy()
}
