// Checks the built server on real sockets, at its largest sizes.
import conns { Conns }
import exec
import net
import settings
import streams
import tasks
import ./harness { connect_and_send, expect_lines, join, save_run, start_server, with_server }

const worker_count = 10_000  // the most that the server allows
const step_count = 12

fn main() {
  port = settings.port("PORT") else panic("PORT isn't set")
  check_many_workers(port)
  check_full_listener(port)
  for window in [1, 1000] { check_long_saved_run(port, window) }
}

// The mean never improves after step 1, so every step after that halves the rate.
fn check_many_workers(port: net.Port) {
  options = "--workers {worker_count} --patience 1 --factor 0.5 --threshold 0"
  with_server(port, options, "4G", () => {
    var workers = Conns<Int>.new(conns.Limits {
      max_unsent_bytes: 1024,
      max_connections: worker_count,
      idle_timeout: 2m,
      write_timeout: 2m,
    })

    for worker in 0..worker_count {
      if not workers.add(worker, net.connect("127.0.0.1", port)) { panic("no room for a worker") }

      // The names come in no order, and differ only at their ends.
      send(edit workers, worker, "join {(worker * 7919 % worker_count).zero_pad(128)}\n")
    }

    began = Clock.monotonic()
    var steps = List.filled(worker_count, 1), unread = List.filled(worker_count, List<u8>())
    var finished = 0
    while finished < worker_count {
      workers.wait()
      while workers.next() is some(event) {
        :data(worker, bytes) = event else panic("a worker's connection ended")
        unread[worker].extend(bytes)
        if not unread[worker].ends_with("\n") { continue }

        step = steps[worker]
        reply = replace(edit unread[worker], []).utf8_lossy()
        if reply != "rate {step} {F64(0.5).powi(max(step - 2, 0))}\n" { panic("wrong: {reply}") }
        if step > step_count {
          finished += 1
          continue
        }

        // Each step has the same losses, from different workers.
        loss = 1.0 / F64((worker + 997 * step) % worker_count + 1)
        send(edit workers, worker, "report {step} {loss}\n")
        steps[worker] += 1
      }
    }

    check_heartbeats(edit workers, Clock.monotonic() - began)
    check_means(port)
    expect_lines(connect_and_send(port, "join extra\n"), ["error too_many_workers"])
    check_mass_exit(port, edit workers)
  })
}

// Every worker asks for the status at once. That's no more lines than a step has, so it has to be
// quicker than all the steps were together.
fn check_heartbeats(edit workers: Conns<Int>, time_for_steps: Duration) {
  began = Clock.monotonic()
  for worker in 0..worker_count { send(edit workers, worker, "status\n") }

  var answered = 0
  while answered < worker_count {
    workers.wait()
    while workers.next() is some(event) {
      :data(_, bytes) = event else panic("a worker's connection ended")
      if bytes.ends_with("\n") { answered += 1 }
    }
  }

  taken = Clock.monotonic() - began
  if taken > time_for_steps {
    panic("statuses took {taken}, and the steps {time_for_steps}")
  }
}

fn check_means(port: net.Port) {
  mean = List.filled_by(worker_count, i => 1.0 / F64(worker_count - i)).sum() / F64(worker_count)
  lines = List.filled_by(step_count, i => {
    rate = F64(0.5).powi(max(i - 1, 0))
    outcome = if i == 0 { "improved" } else { "cut" }
    "step {i + 1} rate {rate} loss {mean} workers {worker_count} {outcome}"
  })

  expect_lines(connect_and_send(port, "history\n"), lines + ["end"])
}

// All the workers but one go at once. If even one of them stayed live, the step wouldn't end.
fn check_mass_exit(port: net.Port, edit workers: Conns<Int>) {
  send(edit workers, 0, "report {step_count + 1} 0\n")
  for worker in 1..worker_count { workers.abort(worker) }

  rate = F64(0.5).powi(step_count - 1)
  var reply = List<u8>()
  while not reply.ends_with("\n") {
    workers.wait()
    while workers.next() is some(event) {
      if event is :data(0, bytes) { reply.extend(bytes) }
      if event is :closed(0, _) { panic("the last worker's connection ended") }
    }
  }

  if reply != "rate {step_count + 2} {rate}\n" { panic("wrong: {reply.utf8_lossy()}") }
  expect_lines(connect_and_send(port, "history {step_count + 1}\n"), [
    "step {step_count + 1} rate {rate} loss 0 workers 1 improved",
  ])
}

fn send(edit workers: Conns<Int>, worker: Int, line: Str) {
  if workers.send(worker, line) is not :queued { panic("a worker couldn't send") }
}

// Operators connect until there's no room for another, and a worker in a long step keeps its place.
fn check_full_listener(port: net.Port) {
  with_server(port, "", "32M", () => {
    ann = join(port, "ann")
    _ = tasks.sleep(6s)  // After 5 s, a listener may take a quiet client for an idle one.

    var operators = List<net.Conn>()
    loop {
      operator = connect_and_send(port, "status\n")
      var lines = streams.LineReader.new(1024)
      if not operator.next_line(edit lines) { panic("an operator got no reply") }
      if lines.line() == "error busy" { break }
      operators.push(operator)
    }

    ann.add("report 1 2\n")
    expect_lines(ann, ["rate 2 1"])
  })
}

// The server is killed after each step, and has to be back quickly with all of them.
fn check_long_saved_run(port: net.Port, window: Int) {
  save_run(port, "long-{window}", 100_000, window)
  for step in 100_001..=100_003 {
    began = Clock.monotonic()
    server = start_server(port, "--floor 1 --window {window} --data long-{window}", "4G")
    expect_lines(
      connect_and_send(port, "history\n"),
      List.filled_by(step - 1, i => {
        number = i + 1
        outcome = if number < window {
          "warming"
        } else if number == window {
          "improved"
        } else {
          "stalled"
        }

        "step {number} rate 1 loss 2 workers 1 {outcome}"
      }) + ["end"],
    )
    taken = Clock.monotonic() - began
    if taken > 3s { panic("the run took {taken} to come back") }

    ann = connect_and_send(port, "join ann 1\nreport {step} 2\n")
    expect_lines(ann, ["rate 1 1", "rate {step + 1} 1"])
    if exec.stop(server, :kill, 10s) is not :killed(_) { panic("the server wasn't killed") }
  }
}
