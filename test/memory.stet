// Checks the built server near its memory limit.
import exec
import net
import settings
import tasks
import ./harness {
  batch_size, command_for, connect_and_send, expect_history, expect_lines, join, read_line,
  report_until_full, reports_from, save_run, with_server,
}

fn main() {
  port = settings.port("PORT") else panic("PORT isn't set")
  check_restart_near_limit(port)
  check_longest_run(port)
  check_crowd_near_limit(port)
  check_saved_run_near_limit(port)
}

// One worker reports until the history has used the memory that it may, and then all of it is read.
fn check_longest_run(port: net.Port) {
  with_server(port, "", "32M", () => {
    steps = report_until_full(port)
    if steps < 315_000 { panic("only {steps} steps fit") }
    expect_history(port, steps)
  })
}

// The build that these scripts get takes more memory for a step than `stet build`'s does.
// slow/full_runs.stet has the limits for that one, and syncs every step.
fn check_restart_near_limit(port: net.Port) {
  save_run(port, "restarted", 255_000)
  with_server(port, "--floor 1 --data restarted", "26M", () => {
    steps = report_until_full(port, 255_001, last: 261_000)
    if steps < 261_000 { panic("only {steps} steps fit after a restart") }
  })
}

// Operators take memory too. With the history nearly full, another comes between the two workers'
// reports for each step, until there's room for the first report but not for the second.
fn check_crowd_near_limit(port: net.Port) {
  var most_steps = 0
  with_server(port, "", "20M", () => { most_steps = report_until_full(port) })

  with_server(port, "", "20M", () => {
    ann = join(port, "ann")
    var step = 1
    while step < most_steps - 10_000 {
      ann.add(reports_from(step))
      expect_lines(ann, List.filled_by(batch_size, i => "rate {step + i + 1} 1"))
      step += batch_size
    }

    bo = connect_and_send(port, "join bo\n")
    expect_lines(bo, ["rate {step} 1"])

    var crowd = List<net.Conn>()
    loop {
      ann.add("report {step} {-step}\n")
      operator = connect_and_send(port, "status\n")
      if not read_line(operator).starts_with("status ") { panic("an operator was turned away") }
      crowd.push(operator)

      bo.add("report {step} {-step}\n")
      (to_ann, to_bo) = (read_line(ann), read_line(bo))
      if to_ann != to_bo {
        panic("at step {step}, ann got `{to_ann}` and bo got `{to_bo}`")
      }

      if to_ann == "error out_of_memory" { break }
      step += 1
    }

    // Now there's room again, but the step mustn't end without the workers that were refused.
    crowd.clear()
    _ = tasks.sleep(500ms)
    cy = connect_and_send(port, "join cy\nreport {step} 0\n")
    expect_lines(cy, ["rate {step} 1", "error out_of_memory"])
  })
}

// A run that doesn't fit is refused. One that filled its memory comes back under the same limit.
fn check_saved_run_near_limit(port: net.Port) {
  save_run(port, "large", 400_000)
  options = "--floor 1 --data large"
  small = exec.Start { settings: [exec.EnvVar { name: "STET_MEMORY", value: "16M" }] }
  refused = exec.run(command_for(port, options), small, 1m)
  if refused.code() != 1 or not refused.error.contains("400000 steps don't fit in memory") {
    panic("wrong: {refused.code()} {refused.error.utf8_lossy()}")
  }

  var step = 400_001
  for _ in 0..2 {
    with_server(port, options, "40M", () => {
      ann = connect_and_send(port, "join ann\n")
      expect_lines(ann, ["rate {step} 1"])
      loop {
        ann.add("report {step} 2\n")
        reply = read_line(ann)
        if reply == "error out_of_memory" { break }
        step += 1
        if reply != "rate {step} 1" { panic("wrong: {reply}") }
      }
    })
  }
}
