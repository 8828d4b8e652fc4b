// Checks the built server with connections that end as only real ones can.
import exec
import net
import settings
import tasks
import ./harness {
  batch_size, connect_and_send, expect_lines, join, read_line, reports_from, start_server,
  with_server,
}

fn main() {
  port = settings.port("PORT") else panic("PORT isn't set")
  check_broken_connections(port)
  check_broken_replies(port)
  check_stopped_job(port)
}

// A simulated connection can only be closed. A real one can also be reset, or closed one way.
fn check_broken_connections(port: net.Port) {
  with_server(port, "", "4G", () => {
    ann = join(port, "ann")
    bo = join(port, "bo")
    cy = join(port, "cy")

    bo.add("report 1 4\n")
    _ = Net.shutdown(bo)
    if bo.next() is not none { panic("a worker that had left was answered") }

    net.reset(cy)
    ann.add("status\nreport 1 2\nstatus\n")
    expect_lines(ann, [
      "status step 1 rate 1 best none live 3 reported 1 awaiting ann cy",
      "rate 2 1",
      "status step 2 rate 1 best 3 live 1 reported 0 awaiting ann",
    ])
  })
}

// Three workers ask for more than their sockets hold, and read none of it. The one that stays
// connected times out, and leaves at once. Those whose connections break have three seconds.
fn check_broken_replies(port: net.Port) {
  with_server(port, "--timeout 1s", "4G", () => {
    ann = join(port, "ann")
    ann.add(reports_from(1))
    expect_lines(ann, List.filled_by(batch_size, i => "rate {i + 2} 1"))

    step = batch_size + 1
    hung = join(port, "hung", step)
    closed = join(port, "closed", step)
    broken = join(port, "broken", step)
    ann.add("report {step} {-step}\n")

    histories = "history\n".repeat(4000)
    hung.add(histories)
    broken.add(histories)
    closed.add(histories)
    _ = take closed
    _ = tasks.sleep(300ms)
    net.reset(broken)

    var status = ""
    while status == "" or status.ends_with(" hung") {
      _ = tasks.sleep(50ms)
      status = read_line(connect_and_send(port, "status\n"))
    }

    if not status.ends_with(" live 3 reported 1 awaiting broken closed") {
      panic("wrong: {status}")
    }

    expect_lines(ann, ["rate {step + 1} 1"])
  })
}

// A job is preempted with ann waiting for bo. His connection and the signal race to the server.
fn check_stopped_job(port: net.Port) {
  for attempt in 0..10 {
    options = "--workers 2 --data stopped-{attempt}"
    server = start_server(port, options, "4G")
    (ann, bo) = (join(port, "ann"), join(port, "bo"))
    ann.add("report 1 6\n")
    while not read_line(connect_and_send(port, "status\n")).contains(" reported 1 ") {}

    (ended, _) = tasks.all(
      () => {
        if attempt % 2 == 0 { _ = tasks.yield_now() }
        exec.stop(server, :term, 10s)
      },
      () => Net.shutdown(bo),
    )
    if ended is not :exited(0) { panic("the server didn't stop cleanly") }
    expect_lines(ann, ["error stopping"])
    with_server(port, options, "4G", () => {
      expect_lines(connect_and_send(port, "history\n"), ["end"])
    })
  }
}
