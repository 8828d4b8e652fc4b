// These tests run the real main on a simulated network and clock, so a wait takes no time and a
// race can be repeated.
import codec
import concurrency_check { Call, Timing }
import tasks
import server/scenarios {
  checkpoint, close, kill, power_loss, run_command, send_sigterm, set_disk_fault, start, wait,
  write_bytes, write_bytes_until,
}

// Starts the server with a rate of 1 and these other options, and runs `scenario` against it.
fn with_server(options: Str, scenario: fn()) {
  arguments = "--listen 127.0.0.1:8090 --rate 1 {options}"
  scenarios.run(main, settings: arguments.words().list(), scenario)
}

// Sends text on the named connection, which stays open, and returns what arrives within a second.
fn send(connection: Str, text: Str) -> Text {
  write_bytes(connection, text, 1s).bytes().utf8_lossy()
}

fn receive(connection: Str) -> Text { send(connection, "") }

// Each worker joins at step 1, on a connection of the same name.
fn join_all(names: [Str]) {
  for name in names { expect send(name, "join {name}\n") == "rate 1 1\n" }
}

// Closes a worker's connection, and waits until it has left.
fn leave(name: Str) {
  close(name)
  wait(3s)
}

test "status shows the first rate" with scenarios {
  with_server("", () => {
    expect send("operator", "status\n") == "status step 1 rate 1 best none live 0 reported 0\n"
  })
}

test "status names the first ten of the workers that are awaited, and counts them all"
    with scenarios {
  with_server("", () => {
    join_all(["l", "k", "j", "i", "h", "g", "f", "e", "d", "c", "b", "a"])
    expect send("b", "report 1 2\n") == ""
    expect send("operator", "status\n")
      == "status step 1 rate 1 best none live 12 reported 1 awaiting a c d e f g h i j k\n"
  })
}

test "workers get the next rate once all of them have reported" with scenarios {
  with_server("--patience 1 --factor 0.5", () => {
    join_all(["ann", "bo"])
    expect send("ann", "report 1 2\n") == ""
    expect send("operator", "status\n")
      == "status step 1 rate 1 best none live 2 reported 1 awaiting bo\n"
    expect send("bo", "report 1 4\n") == "rate 2 1\n"
    expect receive("ann") == "rate 2 1\n"

    expect send("bo", "report 2 1\n") == ""
    expect send("ann", "report 2 5\n") == "rate 3 0.5\n"
    expect receive("bo") == "rate 3 0.5\n"
    expect send("operator", "status\n")
      == "status step 3 rate 0.5 best 3 live 2 reported 0 awaiting ann bo\n"
  })
}

test "each option reaches the schedule" with scenarios {
  with_server("--patience 2 --cooldown 1 --factor 0.25 --floor 0.125 --threshold 1", () => {
    join_all(["ann"])
    for index, rate in [1.0, 1.0, 0.25, 0.25, 0.25, 0.125, 0.125, 0.125, 0.125] {
      loss = 5.0 - F64(index) / 10.0
      expect send("ann", "report {index + 1} {loss}\n") == "rate {index + 2} {rate}\n"
    }
  })
}

test "by default, each tenth step without improvement cuts the rate to a tenth" with scenarios {
  with_server("", () => {
    join_all(["ann"])
    for step in 1..=21 {
      rate = if step < 11 { "1" } else if step < 21 { "0.1" } else { "0.010000000000000002" }
      expect send("ann", "report {step} 2\n") == "rate {step + 1} {rate}\n"
    }
  })
}

test "by default, a gain of 0.0001 is an improvement, and no smaller one is" with scenarios {
  with_server("--patience 1", () => {
    join_all(["ann"])
    expect send("ann", "report 1 0\n") == "rate 2 1\n"
    expect send("ann", "report 2 -0.00009999999999999999\n") == "rate 3 0.1\n"
    expect send("ann", "report 3 -0.0001\n") == "rate 4 0.1\n"
  })
}

test "by default, the floor is 0" with scenarios {
  with_server("--patience 1 --factor 1e-160", () => {
    join_all(["ann"])
    expect send("ann", "report 1 2\nreport 2 2\nreport 3 2\nreport 4 2\n")
      == "rate 2 1\nrate 3 1e-160\nrate 4 1e-320\nrate 5 0\n"
  })
}

test "by default, a worker may be silent for ten minutes, and any other client for one"
    with scenarios {
  (line, limit) = each(("join ann\n", 10m), ("status\n", 1m))
  with_server("", () => {
    _ = send("client", line)
    wait(limit - 3s)
    expect receive("client") == ""
    wait(3s)
    expect receive("client") == "error timed_out\n"
  })
}

test "an option that's out of range is named, and the server doesn't start" with scenarios {
  (options, name) = each(
    ("", "--rate"),
    ("--rate -1", "--rate"),
    ("--rate nan", "--rate"),
    ("--rate 1 --floor 1.5", "--floor"),
    ("--rate 1 --floor -1", "--floor"),
    ("--rate 1 --factor 0", "--factor"),
    ("--rate 1 --factor 1", "--factor"),
    ("--rate 1 --threshold -1", "--threshold"),
    ("--rate 1 --patience 0", "--patience"),
    ("--rate 1 --cooldown -1", "--cooldown"),
    ("--rate 1 --window 0", "--window"),
    ("--rate 1 --window 1001", "--window"),
    ("--rate 1 --window 2.5", "--window"),
    ("--rate 1 --workers 0", "--workers"),
    ("--rate 1 --workers 10001", "--workers"),
    ("--rate 1 --timeout 0s", "--timeout"),
  )
  scenarios.run(main, autostart: false, () => {
    ended = run_command("--listen 127.0.0.1:8090 {options}")
    expect ended.exit_code == 2 and ended.stderr.contains(name)
  })
}

test "a second server on the same port exits with 1, and leaves the first alone" with scenarios {
  with_server("", () => {
    expect run_command("--listen 127.0.0.1:8090 --rate 2").exit_code == 1
    join_all(["ann"])
  })
}

test "the first worker waits for --workers, and a later one starts at the open step"
    with scenarios {
  with_server("--workers 2", () => {
    expect send("ann", "join ann\nreport 1 2\n") == "rate 1 1\n"
    expect send("bo", "join bo\nreport 1 2\n") == "rate 1 1\nrate 2 1\n"
    expect receive("ann") == "rate 2 1\n"
    expect send("cy", "join cy\n") == "rate 2 1\n"
  })
}

test "a worker that disconnects only holds up the step for three seconds" with scenarios {
  with_server("", () => {
    join_all(["ann", "bo"])
    expect send("ann", "report 1 2\n") == ""
    close("bo")
    expect_after(3s, "ann", "rate 2 1\n")
  })
}

test "a worker that goes before it has reported step 1 doesn't hold up the others" with scenarios {
  with_server("--workers 3 --timeout 2m", () => {
    join_all(["ann", "bo", "cy"])
    expect send("ann", "report 1 2\n") == ""
    expect send("bo", "report 1 4\n") == ""
    if each(true, false) { leave("cy") } else { wait(2m) }

    expect receive("ann") == "rate 2 1\n"
    expect receive("bo") == "rate 2 1\n"
    expect send("operator", "history\n") == "step 1 rate 1 loss 3 workers 2 improved\nend\n"
  })
}

test "a worker that drops while it waits can rejoin and send its report again" with scenarios {
  with_server("", () => {
    join_all(["ann", "bo"])
    expect send("ann", "report 1 2\n") == ""
    close("ann")
    expect send("operator", "status\n").contains("live 2 reported 1")
    if each(false, true) {
      wait(3s)
      expect send("operator", "status\n").contains("live 1 reported 1")
    }

    expect send("ann", "join ann\n") == "rate 1 1\n"
    expect send("bo", "report 1 4\n") == "rate 2 1\n"
    expect send("ann", "report 1 2\n") == "rate 2 1\n"
    expect send("operator", "status\n").contains("best 3 live 2 reported 0")
  })
}

test "a worker that comes back several steps late gets the rate that followed each report"
    with scenarios {
  with_server("--patience 1 --factor 0.5", () => {
    join_all(["ann", "bo"])
    expect send("ann", "report 1 2\n") == ""
    leave("ann")
    expect send("bo", "report 1 2\nreport 2 2\nreport 3 2\nreport 4 2\n")
      == "rate 2 1\nrate 3 0.5\nrate 4 0.25\nrate 5 0.125\n"

    expect send("ann", "join ann\n") == "rate 5 0.125\n"
    expect send("ann", "report 1 2\n") == "rate 2 1\n"
    expect send("ann", "report 2 0\nreport 3 0\nreport 4 0\n")
      == "rate 3 0.5\nrate 4 0.25\nrate 5 0.125\n"
    expect send("operator", "status\n")
      == "status step 5 rate 0.125 best 2 live 2 reported 0 awaiting ann bo\n"
  })
}

test "a worker that joins at a checkpoint replays the same rates, and is waited for"
    with scenarios {
  with_server("--patience 1 --factor 0.5", () => {
    expect send("ann", "join ann\nreport 1 2\nreport 2 2\nreport 3 2\n")
      == "rate 1 1\nrate 2 1\nrate 3 0.5\nrate 4 0.25\n"
    expect send("bo", "join bo 2\n") == "rate 2 1\n"
    expect send("ann", "report 4 2\n") == ""
    expect send("bo", "report 2 0\nreport 3 0\nreport 4 2\n")
      == "rate 3 0.5\nrate 4 0.25\nrate 5 0.125\n"
    expect receive("ann") == "rate 5 0.125\n"
  })
}

test "a join at a step that the run hasn't reached isn't counted" with scenarios {
  with_server("--workers 2", () => {
    expect send("early", "join ann 11\n") == "error future_step\n"
    expect send("bo", "join bo 1\n") == "rate 1 1\n"
    expect send("bo", "report 1 3\n") == ""
    expect send("ann", "join ann 1\n") == "rate 1 1\n"
    expect send("ann", "report 1 5\n") == "rate 2 1\n"
    expect receive("bo") == "rate 2 1\n"
  })
}

test "the history has a line for each step that has ended" with scenarios {
  with_server("--patience 2 --cooldown 1 --factor 0.5", () => {
    expect send("operator", "history\n") == "end\n"

    join_all(["ann", "bo"])
    _ = send("bo", "report 1 4\n")
    _ = send("ann", "report 1 1\n")
    leave("bo")
    _ = send("ann", "report 2 nan\nreport 3 3\nreport 4 3\n")
    lines = [
      "step 1 rate 1 loss 2.5 workers 2 improved\n",
      "step 2 rate 1 loss NaN workers 1 stalled\n",
      "step 3 rate 1 loss 3 workers 1 cut\n",
      "step 4 rate 0.5 loss 3 workers 1 cooling\n",
      "end\n",
    ]
    expect send("operator", "history\n") == lines.join("")
    expect send("operator", "history 4\n") == lines[3..].join("")
    expect send("operator", "history 5\nhistory 9223372036854775807\n") == "end\nend\n"
  })
}

test "a history of several pages has each step once" with scenarios {
  steps = 2 * owner.page_size + 1
  with_server("", () => {
    join_all(["ann"])
    _ = send("ann", List.filled_by(steps, i => "report {i + 1} {-i}\n").join(""))

    lines = List.filled_by(steps, i => "step {i + 1} rate 1 loss {-i} workers 1 improved\n")
    for first in [1, 2, 3] {
      expect send("operator", "history {first}\n") == lines[first - 1..].join("") + "end\n"
    }
  })
}

test "an error closes that connection, and leaves the other workers alone" with scenarios {
  (lines, replies) = each(
    ("join ann\n", "error name_taken\n"),
    ("join ann 1\n", "error name_taken\n"),
    ("join ann 2\n", "error future_step\n"),
    ("join bo\njoin bo 2\n", "rate 1 1\nerror already_joined\n"),
    ("report 1 2\n", "error not_joined\n"),
    ("join bo\njoin cy\n", "rate 1 1\nerror already_joined\n"),
    ("join bo\nreport 9223372036854775807 2\n", "rate 1 1\nerror future_step\n"),
    ("join bo\nreport 1 low\n", "rate 1 1\nerror bad_command\n"),
  )
  with_server("", () => {
    join_all(["ann"])
    reply = write_bytes("other", lines, 1s)
    expect reply.bytes() == replies and reply.is_closed()
    if replies.starts_with("rate") {
      expect status().contains(" live 2 ")
      wait(3s)
    }

    expect send("ann", "report 1 2\n") == "rate 2 1\n"
  })
}

test "a bad or overlong line closes the connection" with scenarios {
  with_server("", () => {
    for name, line in ["train", "x".repeat(2000)] {
      reply = write_bytes("client-{name}", "{line}\nstatus\n", 1s)
      expect reply.bytes() == "error bad_command\n"
      expect reply.is_closed()
    }
  })
}

test "a line may have 1,024 bytes, and no more" with scenarios {
  ending = each("\n", "\r\n")
  with_server("", () => {
    expect send("ann", "join ann".pad_end(1024) + ending) == "rate 1 1\n"
    expect send("bo", "join bo".pad_end(1025) + ending) == "error bad_command\n"
  })
}

test "a silent worker is dropped after --timeout, and one that waits for it isn't" with scenarios {
  last_words = each("", "report 1")
  with_server("--timeout 2m", () => {
    join_all(["ann", "bo"])
    expect send("ann", "report 1 2\n") == ""
    wait(60s)
    expect send("bo", "status\n{last_words}").starts_with("status ")  // Its time starts again.
    wait(115s)
    expect receive("ann") == ""

    wait(10s)
    expect receive("ann") == "rate 2 1\n"
    expect receive("bo") == "error timed_out\n"
  })
}

test "a worker that stops reading is dropped after --timeout too" with scenarios {
  timeout = each(10s, 2m)
  with_server("--timeout {timeout}", () => {
    join_all(["ann", "bo"])

    // Once the step ends, bo is sent more than a connection holds, and never reads it.
    expect send("bo", "report 1 2\n{"history\n".repeat(4000)}") == ""
    expect send("ann", "report 1 2\nreport 2 2\n") == "rate 2 1\n"
    wait(timeout - 3s)
    expect receive("ann") == ""
    wait(3s)
    expect receive("ann") == "rate 3 1\n"
  })
}

test "a shutdown tells every client at once, and gives nobody a rate" with scenarios {
  with_server(each("", "--workers 3"), () => {
    _ = send("operator", "status\n")
    join_all(["ann", "bo"])
    expect send("ann", "report 1 2\n") == ""

    since = checkpoint()
    send_sigterm()
    expect since.exit_codes() == [0]
    expect checkpoint().at - since.at < 1000
    for name in ["operator", "ann", "bo"] { expect receive(name) == "error stopping\n" }
  })
}

test "a report that comes after a shutdown has dropped the others gets no rate" with scenarios {
  with_server("", () => {
    join_all(["ann", "bo"])
    expect send("ann", "report 1 ") == ""  // A shutdown waits for the rest of this line.
    _ = tasks.all(
      () => send_sigterm(),
      () => {
        wait(100ms)
        expect send("bo", "status\n").ends_with("error stopping\n")
        expect send("ann", "2\n") == "error stopping\n"
      },
    )
  })
}

test "no command sees a step end because a worker went during a shutdown" with scenarios {
  (command, reply) = each(
    ("join cy", "rate 2 1\n"),
    ("status", "status step 2 rate 1 best 5 live 2 reported 1 awaiting bo\n"),
    ("history 2", "end\n"),
  )
  closes_itself = each(false, true)
  with_server("--patience 1", () => {
    expect send("ann", "join ann\nreport 1 5\n") == "rate 1 1\nrate 2 1\n"
    expect send("bo", "join bo\n") == "rate 2 1\n"
    expect send("ann", "report 2 6\n") == ""
    expect send("cy", command) == ""  // A shutdown waits for the rest of this line.
    _ = tasks.all(
      () => send_sigterm(),
      () => {
        wait(100ms)
        if closes_itself {
          close("bo")
          wait(100ms)
        } else {
          expect send("bo", "status\n").ends_with("error stopping\n")
        }

        expect send("cy", "\n") == "{reply}error stopping\n"
      },
    )
  })
}

test "without --data, after a restart, a worker can't carry on with the old run" with scenarios {
  with_server("", () => {
    expect send("ann", "join ann\nreport 1 2\n") == "rate 1 1\nrate 2 1\n"
    send_sigterm()
    start(["--listen", "127.0.0.1:8090", "--rate", "1"])
    expect send("again", "join ann\nreport 2 2\n") == "rate 1 1\nerror future_step\n"
  })
}

// ## A window of losses

// Starts a server that halves the rate after two steps without improvement, and has ann join it.
fn with_ann(options: Str, scenario: fn()) {
  with_server("--factor 0.5 --patience 2 {options}", () => {
    join_all(["ann"])
    scenario()
  })
}

// ann reports these losses, for the steps from `first` on. Returns her replies.
fn report_from(first: Int, losses: Str) -> List<Text> {
  var reports = ""
  for index, loss in losses.words().list() { reports.add("report {first + index} {loss}\n") }
  send("ann", reports).lines().map(line => copy line)
}

// The last word of each step's line in the history.
fn outcomes() -> Text {
  history = send("operator", "history\n").trim_suffix("end\n")
  history.lines().filter_map(line => line.words().last()).join(" ")
}

fn best() -> Text {
  copy send("operator", "status\n").words().get(6) else panic("it's no status")
}

test "steps are warming until the window is full, and are then judged by its average"
    with scenarios {
  with_ann("--window 3", () => {
    _ = report_from(1, "6 3")
    expect send("operator", "status\n")
      == "status step 3 rate 1 best none live 1 reported 0 awaiting ann\n"
    expect report_from(3, "9 3 6 0").last() == "rate 7 1"
    expect best() == "3"
    expect send("operator", "history\n") == """
      step 1 rate 1 loss 6 workers 1 warming
      step 2 rate 1 loss 3 workers 1 warming
      step 3 rate 1 loss 9 workers 1 improved
      step 4 rate 1 loss 3 workers 1 improved
      step 5 rate 1 loss 6 workers 1 stalled
      step 6 rate 1 loss 0 workers 1 improved
      end

      """
  })
}

test "with a window of 1, as by default, each step is judged by its own loss" with scenarios {
  with_ann(each("--window 1", ""), () => {
    expect report_from(1, "6 3 9 3 6 0").last() == "rate 7 0.5"
    expect outcomes() == "improved improved stalled cut stalled improved"
    expect best() == "0"
  })
}

test "with a window, the patience, the cooldown and the floor still work step by step"
    with scenarios {
  with_ann("--window 2 --cooldown 1 --floor 0.3", () => {
    replies = report_from(1, "4 ".repeat(10))
    expect replies[3] == "rate 5 0.5" and replies[6] == "rate 8 0.3" and replies[9] == "rate 11 0.3"
    expect outcomes() == "warming improved stalled cut cooling stalled cut cooling stalled stalled"
  })
}

test "a cut doesn't empty the window" with scenarios {
  with_ann("--window 2", () => {
    expect report_from(1, "4 4 4 8 2 2").last() == "rate 7 0.5"
    expect outcomes() == "warming improved stalled cut stalled improved"
    expect best() == "2"
  })
}

test "a mean that isn't finite keeps its place in the window, and is left out of the average"
    with scenarios {
  with_ann("--window 3", () => {
    _ = report_from(1, "6 nan 2")
    expect best() == "4"
    _ = report_from(4, "inf 1")
    expect best() == "1.5"
    expect outcomes() == "warming warming improved stalled improved"
  })
}

test "each step in a window has the same weight, however many workers it had" with scenarios {
  with_ann("--window 2 --workers 2", () => {
    expect report_from(1, "1") == []
    expect send("bo", "join bo\nreport 1 3\n") == "rate 1 1\nrate 2 1\n"
    leave("bo")
    expect report_from(2, "8") == ["rate 2 1", "rate 3 1"]
    expect best() == "5"
    expect send("operator", "history 2\n") == "step 2 rate 1 loss 8 workers 1 improved\nend\n"
  })
}

test "the largest window has 1,000 steps" with scenarios {
  with_ann("--window 1000", () => {
    expect report_from(1, "4 ".repeat(1002)).last() == "rate 1003 0.5"
    expect outcomes() == "warming ".repeat(999) + "improved stalled cut"
  })
}

// ## Keeping the run

const run_options = "--rate 1 --factor 0.5 --patience 2 --cooldown 1"

fn saving(options: Str) -> Text { "--listen 127.0.0.1:8090 --data runs/one {options}" }

// Starts a server that keeps its run, with `run_options` and these.
fn start_saving(options: Str = "") {
  start(saving("{run_options} {options}").words().map(word => copy word))
  drop_connections()
}

// Only a connection that's open can be closed.
fn drop_connections() {
  for name in ["ann", "bo", "cy", "operator"] {
    _ = write_bytes(name, "", 0s)
    close(name)
  }
}

fn with_saving_server(options: Str, scenario: fn()) {
  scenarios.run(main, autostart: false, () => {
    start_saving(options)
    scenario()
  })
}

type Stop = kill | sigterm | power_loss

fn stop(how: Stop) {
  match how {
    :kill => kill()
    :sigterm => send_sigterm()
    :power_loss => power_loss()
  }
}

test "a restart keeps the history, the rate, the best loss, the patience and the cooldown"
    with scenarios {
  (first_stop, second_stop) = (each(Stop.all), each(Stop.all))
  with_saving_server("", () => {
    expect send("ann", "join ann\nreport 1 5\nreport 2 4\nreport 3 4\n").ends_with("rate 4 1\n")
    stop(first_stop)
    start_saving()
    expect send("operator", "status\n") == "status step 4 rate 1 best 4 live 0 reported 0\n"
    expect send("ann", "join ann\nreport 4 4\n") == "rate 4 1\nrate 5 0.5\n"

    stop(second_stop)
    start_saving()
    expect send("ann", "join ann\nreport 5 4\nreport 6 4\nreport 7 4\n")
      == "rate 5 0.5\nrate 6 0.5\nrate 7 0.5\nrate 8 0.25\n"
    expect send("operator", "history 4\n") == """
      step 4 rate 1 loss 4 workers 1 cut
      step 5 rate 0.5 loss 4 workers 1 cooling
      step 6 rate 0.5 loss 4 workers 1 stalled
      step 7 rate 0.5 loss 4 workers 1 cut
      end

      """

    leave("ann")
    expect send("bo", "join bo 4\nreport 4 0.1\n") == "rate 4 1\nrate 5 0.5\n"
    expect send("operator", "status\n")
      == "status step 8 rate 0.25 best 4 live 1 reported 0 awaiting bo\n"
    for line, word in Map.of_pairs([
      ("join cy 9", "future_step"),
      ("join bo 9", "future_step"),
      ("join bo 8", "name_taken"),
      ("join cy 0", "bad_command"),
    ]) {
      expect send(line, "{line}\n") == "error {word}\n"
    }
  })
}

test "the first command after a restart can read the history, whatever its losses were"
    with scenarios {
  with_saving_server("", () => {
    join_all(["ann"])
    for index, loss in ["nan", "inf", "-inf", "-0", "5e-324", "0.30000000000000004", "1e308"] {
      expect send("ann", "report {index + 1} {loss}\n").starts_with("rate {index + 2} ")
    }

    history = send("operator", "history\n")
    kill()
    start_saving()
    expect send("operator", "history\n") == history
  })
}

test "a restart keeps the window's losses, and can't change its size" with scenarios {
  how = each(Stop.all)
  with_saving_server("--window 3", () => {
    join_all(["ann"])
    _ = report_from(1, "6 nan")
    stop(how)
    for other in ["", "--window 1", "--window 4"] {
      expect_refusal("{run_options} {other}", 2, "was started with --window 3\n")
    }

    start_saving("--window 3")
    expect send("ann", "join ann\nreport 3 2\n") == "rate 3 1\nrate 4 1\n"
    expect outcomes() == "warming warming improved" and best() == "4"
  })
}

test "the run is found however its folder is spelled" with scenarios {
  folder = each("runs/one/", "runs/one/.", "./runs/one")
  with_saving_server("", () => {
    train_to_step_8()
    start("--listen 127.0.0.1:8090 --data {folder} {run_options}".words().map(word => copy word))
    expect send("again", "join ann\n") == "rate 8 0.25\n"
  })
}

// Takes a new run with `run_options` to step 8, where its rate is 0.25 and its best loss is 4.
fn train_to_step_8() {
  reports = List.filled_by(6, i => "report {i + 2} 4\n").join("")
  expect send("ann", "join ann\nreport 1 5\n{reports}").ends_with("rate 8 0.25\n")
}

test "a restart forgets the open step's reports, and waits for --workers again" with scenarios {
  how = each(Stop.all)
  with_saving_server("", () => {
    train_to_step_8()
    stop(how)
    start_saving("--workers 2")
    expect send("ann", "join ann\nreport 8 1\n") == "rate 8 0.25\n"

    stop(how)
    start_saving("--workers 2")
    expect send("ann", "join ann\nreport 8 2\n") == "rate 8 0.25\n"
    expect send("operator", "status\n") == "status step 8 rate 0.25 best 4 live 1 reported 1\n"
    expect send("bo", "join bo\nreport 8 3\n") == "rate 8 0.25\nrate 9 0.25\n"
    expect receive("ann") == "rate 9 0.25\n"
    expect send("operator", "history 8\n") == "step 8 rate 0.25 loss 2.5 workers 2 improved\nend\n"
  })
}

test "after a restart, the wait for --workers is over once --timeout has passed since the first join"
    with scenarios {
  with_saving_server("", () => {
    train_to_step_8()
    expect send("ann", "report 8 2.5\n") == "rate 9 0.25\n"
    kill()
    start_saving("--workers 2 --timeout 2s")
    expect send("cy", "join cy 10\n") == "error future_step\n"  // This doesn't start the time.
    wait(3s)

    expect write_bytes("ann", "join ann\nreport 9 2.5\n", 0s).bytes() == ""
    wait(1800ms)
    expect write_bytes("ann", "", 10ms).bytes() == "rate 9 0.25\n"
    wait(200ms)
    expect write_bytes("ann", "", 10ms).bytes() == "rate 10 0.25\n"
    expect send("operator", "history 9\n") == "step 9 rate 0.25 loss 2.5 workers 1 stalled\nend\n"

    send_sigterm()
    start_saving()
    expect send("operator", "status\n") == "status step 10 rate 0.25 best 2.5 live 0 reported 0\n"
    expect send("ann", "join ann\nreport 10 2.5\n") == "rate 10 0.25\nrate 11 0.125\n"
  })
}

test "a later join doesn't prolong that wait, and a live worker is still awaited after it"
    with scenarios {
  with_saving_server("", () => {
    train_to_step_8()
    start_saving("--workers 3 --timeout 60s")
    expect send("ann", "join ann\nreport 8 1\n") == "rate 8 0.25\n"
    wait(40s)
    expect send("bo", "join bo\n") == "rate 8 0.25\n"
    wait(25s)
    expect receive("ann") == ""
    expect send("bo", "report 8 3\n") == "rate 9 0.25\n"
    expect send("operator", "history 8\n") == "step 8 rate 0.25 loss 2 workers 2 improved\nend\n"
  })
}

test "step 1 waits for --workers without limit, even after a restart" with scenarios {
  with_saving_server("--workers 2 --timeout 2s", () => {
    if each(false, true) { start_saving("--workers 2 --timeout 2s") }
    expect send("ann", "join ann\nreport 1 2\n") == "rate 1 1\n"
    wait(1m)
    expect receive("ann") == ""
    expect send("bo", "join bo\nreport 1 4\n") == "rate 1 1\nrate 2 1\n"
  })
}

test "a shutdown saves no step without the workers that it drops or keeps out" with scenarios {
  has_bo_come = each(false, true)
  with_saving_server("", () => {
    train_to_step_8()
    start_saving("--workers 2 --timeout 10s")
    expect send("ann", "join ann\nreport 8 1\n") == "rate 8 0.25\n"
    wait(7s)
    if has_bo_come { expect send("bo", "join bo\n") == "rate 8 0.25\n" }

    // The shutdown waits for the rest of this line, until after --timeout has passed.
    expect send("cy", "status") == ""
    since = checkpoint()
    send_sigterm()
    expect checkpoint().at - since.at > 3000

    start_saving()
    expect send("operator", "history 8\n") == "end\n"
  })
}

// Each file in the run's folder, with its contents.
fn saved_files() -> List<(Text, List<u8>)> {
  scenarios.main_host().edit_disk(disk => {
    names = disk.files.keys().filter(name => name.contains("runs/one/")).sorted()
    names.map(name => (name, copy disk.files.get(name) else panic("it was listed")))
  })
}

// Expects the server to say why and exit before it listens, with the folder as it was.
fn expect_refusal(options: Str, exit_code: Int, reason: Str) {
  before = saved_files()
  ended = run_command(saving(options))
  expect ended.exit_code == exit_code and ended.stdout == "" and ended.stderr.contains(reason)
  expect not before.is_empty() and saved_files() == before
}

test "a start that changes one of the run's options exits with 2, and gives the saved value"
    with scenarios {
  (how, has_steps) = (each(Stop.all), each(false, true))
  with_saving_server("", () => {
    if has_steps { train_to_step_8() }
    stop(how)
    for (options, saved) in [
      ("--rate 2 --factor 0.5 --patience 2 --cooldown 1", "--rate 1"),
      ("--rate 1 --factor 0.5 --patience 2 --cooldown 1 --floor 0.3", "--floor 0"),
      ("--rate 1 --factor 0.25 --patience 2 --cooldown 1", "--factor 0.5"),
      ("--rate 1 --factor 0.5 --patience 2 --cooldown 1 --threshold 0", "--threshold 0.0001"),
      ("--rate 1 --factor 0.5 --cooldown 1", "--patience 2"),
      ("--rate 1 --factor 0.5 --patience 2 --cooldown 2", "--cooldown 1"),
      ("--rate 1 --factor 0.5 --patience 2 --cooldown 1 --window 2", "--window 1"),
      ("--rate 1", "--factor 0.5 --patience 2 --cooldown 1"),
    ] {
      expect_refusal(options, 2, "was started with {saved}\n")
    }

    same = "--rate 1.0 --factor 5e-1 --patience 2 --cooldown 1 --floor -0 --workers 3 --timeout 1s"
    start(saving(same).words().map(word => copy word))
    state = if has_steps { "step 8 rate 0.25 best 4" } else { "step 1 rate 1 best none" }
    expect send("operator", "status\n").starts_with("status {state} live 0 reported 0\n")
  })
}

test "a second server on the same folder exits with 1, and leaves the first alone" with scenarios {
  with_saving_server("", () => {
    train_to_step_8()
    ended = run_command("--listen 127.0.0.1:8091 --data runs/one {each(run_options, "--rate 2")}")
    expect ended.exit_code == 1 and ended.stdout == ""
    expect ended.stderr.contains("another server is using it")
    expect send("ann", "report 8 4\n") == "rate 9 0.25\n"
  })
}

test "a step that can't be saved is shown to nobody, and the server exits with 1" with scenarios {
  fault = each(scenarios.DiskFault.full, :error)
  is_ended_by_leaving = each(false, true)
  with_saving_server("", () => {
    join_all(["ann", "bo"])
    expect send("ann", "report 1 2\n") == ""

    since = checkpoint()
    set_disk_fault(fault)
    if is_ended_by_leaving { leave("bo") } else { expect send("bo", "report 1 4\nstatus\n") == "" }
    expect receive("ann") == ""
    expect since.exit_codes() == [1] and since.was_logged("can't save step 1")

    set_disk_fault(:ok)
    start_saving()
    expect send("ann", "join ann\nreport 1 2\n") == "rate 1 1\nrate 2 1\n"
  })
}

const log_path = "runs/one/run.0"

// Returns the log, without the zeros that it keeps at its end for later steps.
fn read_log() -> List<u8> {
  var log = scenarios.read_file_bytes(log_path) else panic("there's no log")
  while log.last() == 0 { _ = log.pop() }
  log
}

// The log that a build without --window wrote, with `run_options` and the losses 5, 4, 4 and 4.
const old_log_in_hex: List<Text> = [
  "0a323138343231333439362031200a0a3136343033353730333720313520c10e1386bf063022e38829af",
  "fab4c1bae2000000000000f03f0102e2000000000000e03fe20000000000000000e22d431cebe2361a3f",
  "0a0a3131363730353234333720383520c24bdde20000000000001440010a0a3833313735383236312031",
  "313420c24bdde20000000000001040010a0a3932303633323135302031343320c24bdde2000000000000",
  "1040010a0a313131383338313733322031373220c24bdde20000000000001040010a0a31373633333731",
  "343032203d3230320a",
]

test "a run that was saved before there were windows carries on as it was" with scenarios {
  log = codec.from_hex(old_log_in_hex.join("")) else panic("it's hex")
  spare = "\n{"-".repeat(62)}\n"  // The log's second file, which holds no records.
  files = [(log_path, log[..]), ("runs/one/run.1", spare.bytes)]
  scenarios.run(main, autostart: false, files: files, () => {
    ended = run_command(saving("{run_options} --window 2"))
    expect ended.exit_code == 2 and ended.stderr.contains("was started with --window 1\n")

    start_saving()
    expect send("ann", "join ann\nreport 5 3\n") == "rate 5 0.5\nrate 6 0.5\n"
    expect send("operator", "status\n").contains(" best 3 ")
    expect send("operator", "history\n") == """
      step 1 rate 1 loss 5 workers 1 improved
      step 2 rate 1 loss 4 workers 1 improved
      step 3 rate 1 loss 4 workers 1 stalled
      step 4 rate 1 loss 4 workers 1 cut
      step 5 rate 0.5 loss 3 workers 1 improved
      end

      """
  })
}

type Damage = flip | cut | zeros | noise

fn damaged(log: [u8], damage: Damage, at: Size) -> List<u8> {
  rest = match damage {
    :flip => concat([[log[at] ^ 1], log[at + 1..]])
    :cut => []
    :zeros => List.filled(log.size - at, u8(0))
    :noise => log[at..].map(byte => ~byte)
  }

  concat([log[..at], rest])
}

test "a damaged run is refused with 1, and left as it was" with scenarios {
  (how, damage, tenths) = (each(Stop.kill, :sigterm), each(Damage.all), each(0, 1, 5, 7))
  with_saving_server("", () => {
    train_to_step_8()
    stop(how)
    log = read_log()
    scenarios.write_file(log_path, damaged(log, damage, log.size * tenths / 10))
    expect_refusal(run_options, 1, "damaged")
  })
}

test "a run whose log is gone isn't taken for a new one" with scenarios {
  with_saving_server("", () => {
    train_to_step_8()
    kill()
    scenarios.remove_file(log_path)
    if each(false, true) { scenarios.remove_file("runs/one/run.1") }
    expect_refusal(run_options, 1, "damaged")
  })
}

test "a run that has lost its note and one of its log's files is refused, whatever the options"
    with scenarios {
  with_saving_server("", () => {
    train_to_step_8()
    kill()
    for name in [each("run.0", "run.1"), "run.count"] { scenarios.remove_file("runs/one/{name}") }
    expect_refusal("{run_options} {each("", "--window 2")}", 1, "damaged")
  })
}

test "a first start that crashed between making the log's two files is no damage" with scenarios {
  scenarios.run(main, autostart: false, files: [(log_path, "".bytes)], () => {
    start_saving()
    join_all(["ann"])
  })
}

test "a broken last step is a write that was cut short after a crash, and damage after a shutdown"
    with scenarios {
  (how, damage) = (each(Stop.all), each(Damage.all))
  with_saving_server("", () => {
    train_to_step_8()
    in_last_step = read_log().size  // The next step is written over a short mark at the log's end.
    expect send("ann", "report 8 1\n") == "rate 9 0.25\n"
    stop(how)
    scenarios.write_file(log_path, damaged(read_log(), damage, in_last_step))

    // A kill keeps the mark after the last step, which shows that it was whole. A flip spares that.
    if how is :sigterm or (how is :kill and damage is :flip) {
      expect_refusal(run_options, 1, "damaged")
      return
    }

    expect_refusal("--rate 2", 2, "--rate 1")  // Even this doesn't repair the log.
    start_saving()
    expect send("ann", "join ann\nreport 8 3\n") == "rate 8 0.25\nrate 9 0.25\n"
    power_loss()
    start_saving()
    expect send("operator", "history 8\n") == "step 8 rate 0.25 loss 3 workers 1 improved\nend\n"
  })
}

test "a note that a power failure has spoiled doesn't keep the run from starting" with scenarios {
  with_saving_server("", () => {
    train_to_step_8()
    power_loss()
    scenarios.write_file("runs/one/run.count", each("", "x", "x".repeat(12), "x".repeat(99)))
    start_saving()
    expect send("ann", "join ann\n") == "rate 8 0.25\n"
  })
}

test "a folder that can't be made or written is refused with 1" with scenarios {
  (file, fault) = each(("runs/one", scenarios.DiskFault.ok), ("other", :full), ("other", :error))
  scenarios.run(main, autostart: false, files: [(file, "a file".bytes)], () => {
    set_disk_fault(fault)
    ended = run_command(saving(run_options))
    expect ended.exit_code == 1 and ended.stdout == ""
    expect ended.stderr.contains("can't keep the run in")
  })
}

// ## A job that stops, restarts or loses a connection

// Like `send`, but it only waits 5 ms for a reply to begin. One that does still takes 100 ms.
fn send_briefly(connection: Str, text: Str) -> Text {
  write_bytes_until(connection, text, 5ms, _ => false).bytes().utf8_lossy()
}

// Expects nothing on the connection until `time` has passed, and then `reply`.
fn expect_after(time: Duration, connection: Str, reply: Str) {
  wait(time - 20ms)
  expect send_briefly(connection, "") == ""
  wait(40ms)
  expect send_briefly(connection, "") == reply
}

fn status() -> Text { send_briefly("operator", "status\n") }

fn start_job(options: Str = "--data runs/one") {
  arguments = "--listen 127.0.0.1:8090 --rate 1 --factor 0.5 --patience 1 --workers 2 {options}"
  start(arguments.words().map(word => copy word))
  drop_connections()
}

// ann and bo have each reported 5 for step 1. Their losses for step 2 are 6 and 0, so it brings a
// cut if it ends without bo's.
fn with_job_at_step_2(options: Str = "--data runs/one", scenario: fn()) {
  scenarios.run(main, autostart: false, () => {
    start_job(options)
    join_all(["ann", "bo"])
    expect send("ann", "report 1 5\n") == ""
    expect send("bo", "report 1 5\n") == "rate 2 1\n"
    expect receive("ann") == "rate 2 1\n"
    scenario()
  })
}

// ann is waiting, and bo reports.
fn expect_bo_completes_step_2() {
  expect send("bo", "report 2 0\n") == "rate 3 1\n"
  expect receive("ann") == "rate 3 1\n"
  expect send("operator", "history 2\n") == "step 2 rate 1 loss 3 workers 2 improved\nend\n"
}

// The workers come back under these names, four seconds apart.
fn expect_job_completes_step_2(first: Str = "ann", second: Str = "bo") {
  expect send("ann", "join {first} 2\nreport 2 6\n") == "rate 2 1\n"
  wait(4s)
  expect receive("ann") == ""
  expect send("bo", "join {second} 2\n") == "rate 2 1\n"
  expect_bo_completes_step_2()
}

test "a job that's stopped with its server leaves the step open, whichever goes first"
    with scenarios {
  how = each(Stop.all)
  bo_goes_earlier_by: Duration? = each(none, some(0s), some(1s), some(2980ms))
  with_job_at_step_2(scenario: () => {
    expect send("ann", "report 2 6\n") == ""
    if bo_goes_earlier_by is some(time) {
      close("bo")
      wait(time)
      stop(how)
    } else {
      _ = tasks.all(() => stop(how), () => close("bo"))
    }

    expect receive("ann") == if how is :sigterm { "error stopping\n" } else { "" }
    start_job()
    expect_job_completes_step_2()
  })
}

test "a worker's three seconds don't run out during a shutdown" with scenarios {
  with_job_at_step_2(scenario: () => {
    expect send("ann", "report 2 6\n") == ""
    expect send("cy", "status") == ""  // A shutdown waits for the rest of this line.
    close("bo")
    wait(2s)
    since = checkpoint()
    send_sigterm()
    expect checkpoint().at - since.at > 3000

    start_job()
    expect_job_completes_step_2()
  })
}

test "what came in time still counts if the server is paused past a deadline" with scenarios {
  is_stopped = each(false, true)
  has_job_restarted = each(false, true)  // The deadline is then that of the wait for --workers.
  with_job_at_step_2("--data runs/one --timeout 3s", () => {
    close("bo")
    if has_job_restarted {
      close("ann")
      expect send("ann", "join ann\n") == "rate 2 1\n"
    }

    expect send("ann", "report 2 6\n") == ""
    scenarios.main_host().pause(4s)
    if is_stopped {
      send_sigterm()
      expect receive("ann") == "error stopping\n"
      start_job()
      expect_job_completes_step_2()
    } else {
      expect write_bytes("bo", "join bo 2\n", 5s).bytes() == "rate 2 1\n"
      expect_bo_completes_step_2()
    }
  })
}

test "a worker whose connection drops stays live, and can take its place again" with scenarios {
  time_away = each(10ms, 1s, 2880ms)
  with_job_at_step_2(scenario: () => {
    expect send("ann", "report 2 6\n") == ""
    close("bo")
    wait(time_away)
    expect status() == "status step 2 rate 1 best 5 live 2 reported 1 awaiting bo\n"
    expect send("bo", "join bo 2\n") == "rate 2 1\n"
    wait(4s)
    expect_bo_completes_step_2()
  })
}

test "a worker that has gone for good holds up the others for three seconds" with scenarios {
  has_dropped_before = each(false, true)
  with_job_at_step_2(scenario: () => {
    expect send("ann", "report 2 6\n") == ""
    if has_dropped_before {
      close("bo")
      wait(1s)
      expect send("bo", "join bo\n") == "rate 2 1\n"
    }

    close("bo")
    expect_after(3s, "ann", "rate 3 0.5\n")
    expect send("operator", "history 2\n") == "step 2 rate 1 loss 6 workers 1 cut\nend\n"
    expect send_briefly("ann", "report 3 4\n") == "rate 4 0.5\n"
  })
}

test "a worker that's dropped for --timeout leaves at once" with scenarios {
  // It never reads those histories.
  last_words = each("status\n", "report 2", "history\n".repeat(4000))
  with_job_at_step_2("--timeout 10s", () => {
    expect send("ann", "report 2 6\n") == ""
    _ = write_bytes_until("bo", last_words, 0s, _ => true)
    expect_after(10s, "ann", "rate 3 0.5\n")
  })
}

test "a worker whose connection ends in the middle of a reply still has three seconds"
    with scenarios {
  with_job_at_step_2("--timeout 10s", () => {
    expect send("ann", "report 2 6\n") == ""
    _ = write_bytes_until("bo", "history\n".repeat(4000), 0s, _ => true)
    wait(9s)
    close("bo")
    expect_after(3s, "ann", "rate 3 0.5\n")
  })
}

test "a worker that drops after its report doesn't hold up that step, and is awaited in the next"
    with scenarios {
  with_job_at_step_2(scenario: () => {
    expect send("bo", "report 2 0\n") == ""
    close("bo")
    expect send_briefly("ann", "report 2 6\n") == "rate 3 1\n"
    expect send("ann", "report 3 2\n") == ""

    expect send("bo", "join bo 2\nreport 2 0\n") == "rate 2 1\nrate 3 1\n"
    expect send("bo", "report 3 2\n") == "rate 4 1\n"
    expect send("operator", "history 3\n") == "step 3 rate 1 loss 2 workers 2 improved\nend\n"
  })
}

const nobody_at_step_2 = "status step 2 rate 1 best 5 live 0 reported 0\n"

test "a job that restarts while the server stays up waits for --workers again" with scenarios {
  options = each("--data runs/one", "")
  (first, second) = each(("ann", "bo"), ("cy", "di"))
  with_job_at_step_2(options, () => {
    close("ann")
    close("bo")
    expect status() == nobody_at_step_2
    expect_job_completes_step_2(first, second)
  })
}

test "a job that dies in the middle of a step leaves it open, with no reports" with scenarios {
  (first, last) = each(("bo", "ann"), ("ann", "bo"))
  with_job_at_step_2(scenario: () => {
    expect send("ann", "report 2 100\n") == ""
    close(first)
    wait(1s)
    close(last)
    expect status() == nobody_at_step_2
    wait(4s)
    expect status() == nobody_at_step_2
    expect_job_completes_step_2()
  })
}

test "the last worker ends no step by timing out, or by an error" with scenarios {
  last_words = each("status\n", "history\n".repeat(4000), "bye\n", "report 3 0\n")
  with_job_at_step_2("--timeout 10s", () => {
    expect send("ann", "report 2 100\n") == ""
    close("ann")
    _ = write_bytes_until("bo", last_words, 0s, _ => true)
    wait(11s)
    expect status() == nobody_at_step_2
    close("bo")
    expect_job_completes_step_2()
  })
}

test "once everyone has gone, the wait for --workers is over --timeout after the first new join"
    with scenarios {
  // A join that was followed by everyone going again doesn't count.
  has_false_start = each(false, true)
  with_job_at_step_2("--data runs/one --timeout 2s", () => {
    close("ann")
    close("bo")
    wait(3s)
    if has_false_start {
      expect send("cy", "join cy\n") == "rate 2 1\n"
      wait(1s)
      close("cy")
    }

    _ = write_bytes_until("ann", "join ann\nreport 2 6\n", 0s, _ => true)
    wait(1s)
    expect send_briefly("ann", "") == "rate 2 1\n"
    expect_after(900ms, "ann", "rate 3 0.5\n")
  })
}

test "step 1 still waits without limit for a job that has gone and begun to come back"
    with scenarios {
  with_server("--workers 2 --timeout 2s", () => {
    join_all(["ann", "bo"])
    close("ann")
    close("bo")
    expect send("ann", "join ann\nreport 1 2\n") == "rate 1 1\n"
    wait(1m)
    expect receive("ann") == ""
    expect send("bo", "join bo\nreport 1 4\n") == "rate 1 1\nrate 2 1\n"
  })
}

// ## Workers that act at the same time

// A report has two effects: the loss is taken, and later the worker collects its rate. So has
// quitting: the connection ends, and later the worker leaves.
type Act =
  | join(Text)
  | report(Text, step: Int, loss: Int)
  | collect(step: Int)
  | quit(Text)
  | leave(Text)
  | status

const model_options = "--patience 2 --cooldown 1 --factor 0.5 --floor 0.25 --threshold 0.5"

type ShortWindow = Int where 1 <= it <= 3

// A plain version of the server with those options, written from the spec.
data Model {
  window: ShortWindow,
  starting_workers: Int = 1,
  ever_joined: Set<Text> = Set(),  // since this start, or since everyone went
  is_wait_over: Bool = false,
  live: Set<Text> = Set(),
  away_since: Map<Text, Int> = Map(),  // when each live worker's connection ended, if it has, in ms
  losses: Map<Text, Int> = Map(),
  means: List<F64> = [],
  rates: List<F64> = [1.0],
  best: F64? = none,
  bad_steps: Int = 0,
  cooldown_left: Int = 0,
}

fn Model.is_connected(self, name: Str) -> Bool { @live.has(name) and not @away_since.has(name) }

// Returns false if the name is taken.
fn Model.join(edit self, name: Str) -> Bool {
  if @is_connected(name) { return false }
  @ever_joined.add(name)
  @live.add(name)
  @away_since.swap_remove(name)
  true
}

fn Model.disconnect(edit self, name: Str, now: Int) {
  @away_since[name] = now
  @forget_job_if_gone()
}

fn Model.time_out(edit self, name: Str) {
  @live.swap_remove(name)
  @forget_job_if_gone()
  @settle()
}

fn Model.forget_job_if_gone(edit self) {
  if @live.any(name => @is_connected(name)) { return }
  @live.clear()
  @away_since.clear()
  @losses.clear()
  @ever_joined.clear()
  @is_wait_over = false
}

fn Model.leave(edit self, name: Str) {
  @live.swap_remove(name)
  @away_since.swap_remove(name)
  @settle()
}

fn Model.settle(edit self) {
  if @losses.is_empty() or @live.any(name => not @losses.has(name)) { return }
  if @ever_joined.size < @starting_workers and not @is_wait_over { return }
  @means.push(F64(@losses.values().sum()) / F64(@losses.size))
  @losses.clear()
  if @means.size < @window {
    @rates.push(1.0)
    return
  }

  average = @means.last_items(@window).sum() / F64(@window)
  if @best is none or (@best is some(best) and best - average >= 0.5) {
    @best = average
    @bad_steps = 0
  } else if @cooldown_left == 0 {
    @bad_steps += 1
  }

  if @cooldown_left > 0 { @cooldown_left -= 1 }
  var rate = @rates[@rates.size - 1]
  if @bad_steps == 2 {
    rate = max(rate / 2.0, 0.25)
    @bad_steps = 0
    @cooldown_left = 1
  }

  @rates.push(rate)
}

// Applies the call, and returns whether the model would have given its reply.
fn Model.fits(edit self, call: Call<Act, Text>) -> Bool {
  reply = call.result else return false
  open = @rates.size
  match call.request {
    :join(name) => @join(name) and reply == "rate {open} {@rates[open - 1]}\n"
    :report(name, step, loss) => {
      if step == open and not @losses.has(name) { @losses[name] = loss }
      @settle()
      step <= open
    }
    :collect(step) => step < open and reply == "rate {step + 1} {@rates[step]}\n"
    :quit(name) => {
      @disconnect(name, call.end_ms)
      reply == "error bad_command\n"
    }
    :leave(name) => {
      @leave(name)
      true
    }
    :status => reply.starts_with("status step {open} rate {@rates[open - 1]} ")
      and reply.contains(" live {@live.size} reported {@losses.size}")
  }
}

fn call_with(connection: Str, act: Act, line: Str) -> Call<Act, Text> {
  concurrency_check.call(act, Timing { gaps: [0s, 0s, 1ms, 20ms] }, _ => {
    reply = write_bytes_until(connection, "{line}\n", 1m, sofar => sofar.bytes().has('\n'))
    reply.bytes().utf8_lossy()
  })
}

type Loss = Int where 0 <= it <= 3
type Losses = List<Loss> where it.size <= 8

// Joins, reports a loss for each step, and leaves. It leaves by a bad line, as that has a reply.
fn train(name: Str, losses: [Loss]) -> List<Call<Act, Text>> {
  joined = call_with(name, :join(name), "join {name}")
  first = (joined.result else "").words().get(1)?.to_int() else panic("join gave no step")
  var calls: List<Call<Act, Text>> = [joined]
  for index, loss in losses {
    step = first + index
    reported = call_with(name, :report(name, step, loss), "report {step} {loss}")
    calls.append(reported.split([:report(name, step, loss), :collect(step)]))
  }

  calls.push(call_with(name, :quit(name), "bye"))
  _ = tasks.sleep(2800ms)
  calls + [
    concurrency_check.call(Act.leave(name), Timing {}, _ => {
      _ = tasks.sleep(300ms)
      ""
    }),
  ]
}

test "what concurrent workers and an operator are told fits some order of their calls" (
  ann: Losses,
  bo: Losses,
  cy: Losses,
  window: ShortWindow,
) with scenarios {
  with_server("{model_options} --window {window}", () => {
    (a, b, c, operator) = tasks.all(
      () => train("ann", ann),
      () => train("bo", bo),
      () => train("cy", cy),
      () => List.filled_by(4, _ => call_with("operator", :status, "status")),
    )
    calls = concurrency_check.merge([a, b, c, operator])
    expect calls.all(call => call.result is not none)
    expect concurrency_check.find_violation(Model { window }, calls, Model.fits) is none
  })
}

test "a report that races with a lost connection and its own repeat is counted once"
    with scenarios {
  with_server("--workers 2", () => {
    join_all(["ann", "bo", "cy"])
    (ann, bo, _) = simulate(
      only: [],
      () => tasks.all(
        () => {
          _ = write_bytes("ann", "report 1 2\n", 0s)
          close("ann")
          while send("ann", "join ann\n") == "error name_taken\n" { close("ann") }
          send("ann", "report 1 2\n")
        },
        () => send("bo", "report 1 4\n"),
        () => close("cy"),
      ),
    )

    wait(3s)
    expect ann + receive("ann") == "rate 2 1\n"
    expect bo + receive("bo") == "rate 2 1\n"
    expect send("operator", "history\n") == "step 1 rate 1 loss 3 workers 2 improved\nend\n"
  })
}

test "workers get the same rates, whatever order the server's tasks run in" with scenarios {
  with_server("--workers 3 --patience 1 --factor 0.5 --threshold 0", () => {
    // The mean is the same at each step, but only if these are always added in one order.
    losses = [0.1, 0.2, 0.3]
    replies = simulate(only: [], () => tasks.map_index(3, worker => {
      name = "worker-{worker}"
      reports = List.filled_by(3, i => "report {i + 1} {losses[(worker + i) % 3]}\n").join("")
      send(name, "join {name}\n{reports}")
    }))

    expect replies.all(reply => reply == "rate 1 1\nrate 2 1\nrate 3 0.5\nrate 4 0.25\n")
  })
}

test "of the clients that ask for one name at once, one gets it and keeps it" with scenarios {
  with_server("", () => {
    replies = simulate(only: [], () => tasks.map_index(3, i => send("client-{i}", "join ann\n")))
    expect replies.sorted() == ["error name_taken\n", "error name_taken\n", "rate 1 1\n"]
    expect send("operator", "status\n").ends_with("live 1 reported 0 awaiting ann\n")
  })
}

// ## Workers that drop out, come back and repeat themselves

type Name = ann | bo | cy
type Lag = Int where -1 <= it <= 3
type Seconds = Int where 1 <= it <= 3

type Move =
  | join(Name)
  | join_at(Name, steps_behind: Lag)
  | report(Name, Loss, steps_behind: Lag)
  | train_all(Loss)  // Every worker that isn't waiting reports the open step.
  | disconnect(Name)
  | restart_job(first_back: Name)  // Every connection ends, and then one worker joins.
  | wait(Seconds)

type Moves = List<Move> where it.size <= 24

// The model, and the step that each waiting worker has reported.
data Clients { model: Model, waiting: Map<Text, Int> = Map() }

fn Clients.is_ready(self, name: Str) -> Bool {
  @model.is_connected(name) and not @waiting.has(name)
}

fn Clients.join(edit self, name: Str, checkpoint_step: Int? = none) {
  step = checkpoint_step else @model.rates.size
  if step < 1 { return }

  line = if checkpoint_step is none { "join {name}\n" } else { "join {name} {step}\n" }
  is_future = step > @model.rates.size
  if not is_future and @model.join(name) {
    expect send_briefly(name, line) == "rate {step} {@model.rates[step - 1]}\n"
  } else {
    word = if is_future { "future_step" } else { "name_taken" }
    expect send_briefly("impostor", line) == "error {word}\n"
    close("impostor")
  }
}

fn Clients.report(edit self, name: Str, step: Int, loss: Loss) {
  if not @is_ready(name) or step < 1 { return }
  reply = send_briefly(name, "report {step} {loss}\n")
  if step > @model.rates.size {
    expect reply == "error future_step\n"
    @disconnect(name)
    return
  }

  if step == @model.rates.size and not @model.losses.has(name) { @model.losses[name] = loss }
  @model.settle()
  @waiting[name] = step
  expect reply == @collect(name)
}

fn Clients.disconnect(edit self, name: Str) {
  if not @model.is_connected(name) { return }
  close(name)
  @waiting.swap_remove(name)
  @model.disconnect(name, scenarios.now())
}

// A worker leaves three seconds after its connection ends. A check and a move take under a second,
// so if that time is any closer, this waits for it.
fn Clients.pass_deadlines(edit self) {
  for away in @model.away_since.entry_list().sorted_by(away => away.value) {
    time_left = 3s - 1ms * (scenarios.now() - away.value)
    if time_left > 1s { return }
    wait(max(time_left, 0s) + 10ms)
    @model.leave(away.key)
  }
}

// Returns what the worker should have been sent by now, which may be nothing.
fn Clients.collect(edit self, name: Str) -> Text {
  step = @waiting.get(name) else return ""
  rate = @model.rates.get(step) else return ""
  @waiting.swap_remove(name)
  "rate {step + 1} {rate}\n"
}

fn Model.status(self) -> Text {
  open = @rates.size
  best = @best.map(loss => "{loss}") else "none"
  awaited = @live.keys().filter(name => not @losses.has(name)).sorted()
  names = if awaited.is_empty() { "" } else { " awaiting {awaited.join(" ")}" }
  "status step {open} rate {@rates[open - 1]} best {best}"
    + " live {@live.size} reported {@losses.size}{names}\n"
}

fn Clients.play(edit self, move: Move) {
  open = @model.rates.size
  match move {
    :join(worker) => @join(worker.name)
    :join_at(worker, steps_behind) => @join(worker.name, open - steps_behind)
    :report(worker, loss, steps_behind) => @report(worker.name, open - steps_behind, loss)
    :train_all(loss) => for worker in Name.all { @report(worker.name, open, loss) }
    :disconnect(worker) => @disconnect(worker.name)
    :restart_job(first_back) => {
      for worker in Name.all { @disconnect(worker.name) }
      @join(first_back.name)
    }
    :wait(seconds) => wait(1s * seconds)
  }
}

fn Clients.check(edit self) {
  @pass_deadlines()
  for name in @model.live.keys() {
    if @model.is_connected(name) { expect send_briefly(name, "") == @collect(name) }
  }

  expect status() == @model.status()
}

test "after each move, every worker and an operator have been told just what the model says" (
  moves: Moves,
  waits_for_two: Bool,
  window: ShortWindow,
) with scenarios {
  starting_workers = if waits_for_two { 2 } else { 1 }
  with_server("{model_options} --window {window} --workers {starting_workers}", () => {
    var clients = Clients { model: Model { window, starting_workers } }
    for move in [Move.join(:ann)] + moves {
      clients.play(move)
      clients.check()
    }
  })
}

// ## Restarts among those moves

type JobSize = Int where 1 <= it <= 3
type Interruption = restart(Stop, workers: JobSize) | outlast_timeout(silent: Name?)
type FewMoves = List<Move> where it.size <= 5
type Rounds = List<(Interruption, Name, FewMoves)> where it.size <= 4

fn Clients.restart(edit self, how: Stop, starting_workers: JobSize) {
  stop(how)
  start_saving("--floor 0.25 --threshold 0.5 --window {@model.window} --workers {starting_workers}")
  self = Clients {
    model: Model {
      window: @model.window,
      starting_workers,
      means: @model.means,
      rates: @model.rates,
      best: @model.best,
      bad_steps: @model.bad_steps,
      cooldown_left: @model.cooldown_left,
    },
  }
}

// Lets more than the default timeout pass, while heartbeats keep every worker live but `silent`.
fn Clients.outlast_timeout(edit self, silent: Name?) {
  wait(3s)
  @check()
  close("operator")
  for index, time in [6m, 5m] {
    for name in @model.live {
      if @is_ready(name) and (index == 0 or silent?.name != name) {
        expect send(name, "status\n") == @model.status()
      }
    }

    wait(time, jumps: 2)
  }

  // The wait for --workers began before anyone fell silent, so it runs out first.
  dropped = if silent is some(worker) and @is_ready(worker.name) { silent } else { none }
  if @model.rates.size > 1 and not @model.ever_joined.is_empty() { @model.is_wait_over = true }
  @model.settle()
  if dropped is some(worker) {
    expect receive(worker.name) == "error timed_out\n"
    close(worker.name)
    @model.time_out(worker.name)
  }
}

test "through restarts, every worker and an operator are told just what the model says" (
  first_moves: FewMoves,
  rounds: Rounds,
  window: ShortWindow,
) with scenarios {
  with_saving_server("--floor 0.25 --threshold 0.5 --window {window}", () => {
    var clients = Clients { model: Model { window } }
    for move in [Move.join(:ann)] + first_moves {
      clients.play(move)
      clients.check()
    }

    for (interruption, first_back, moves) in rounds {
      match interruption {
        :restart(how, workers) => clients.restart(how, workers)
        :outlast_timeout(silent) => clients.outlast_timeout(silent)
      }

      clients.check()
      for move in [Move.join(first_back)] + moves {
        clients.play(move)
        clients.check()
      }
    }
  })
}

type StepsAndStops = List<(F64, Stop?)> where it.size <= 8

test "a run with restarts has exactly the rates and history of a run with none" (
  steps: StepsAndStops,
  window: ShortWindow,
) with scenarios {
  arguments = "--listen 127.0.0.1:8090 {run_options} --window {window}"
  scenarios.run(main, settings: arguments.words().list(), () => {
    join_all(["ann"])
    reports = List.filled_by(steps.size, i => "report {i + 1} {steps[i].0}\n")
    rates = reports.map(report => send("ann", report))
    history = send("operator", "history\n")

    start_saving("--window {window}")
    join_all(["ann"])
    for index, (_, how) in steps {
      expect send("ann", reports[index]) == rates[index]
      stop(how else continue)
      start_saving("--window {window}")
      expect send("ann", "join ann\n") == rates[index]
    }

    expect send("operator", "history\n") == history
  })
}

// ## Crashes and a bad disk, at any write

const halving_history = """
  step 1 rate 1 loss 3 workers 2 improved
  step 2 rate 1 loss 3 workers 2 cut
  step 3 rate 0.5 loss 3 workers 2 cut

  """

// Reports steps 1 to 3, from the checkpoint at step 1, and returns what the worker was sent.
fn try_to_train(name: Str, loss: Int) -> Text {
  reports = List.filled_by(3, i => "report {i + 1} {loss}\n").join("")
  send(name, "join {name} 1\n{reports}")
}

fn ended_steps() -> Int {
  history = send("operator", "history\n").trim_suffix("end\n")
  expect halving_history.starts_with(history)
  history.count("\n")
}

test "whatever fails, a step that anyone was told of is kept, with each loss once" with scenarios {
  set_time_limit(120s)
  arguments = saving("--rate 1 --factor 0.5 --patience 1 --workers 2").words().map(w => copy w)
  rates = "rate 1 1\nrate 2 1\nrate 3 0.5\nrate 4 0.25\n"
  scenarios.run(main, autostart: false, () => {
    // Those two just end a connection. Its worker has then left, and steps rightly go on without
    // it.
    (ann, bo, status) = simulate(except: [:cancel, :task_panic], () => {
      start(arguments)
      told = tasks.all(
        () => try_to_train("ann", 2),
        () => try_to_train("bo", 4),
        () => send("operator", "status\n".repeat(8)),
      )
      start(arguments)
      told
    })

    drop_connections()
    kept = ended_steps()
    for told in [ann, bo] {
      expect rates.starts_with(told) and told.count("\n") <= kept + 1
    }

    for line in status.lines() {
      expect line.words().get(2)?.to_int() is some(step) and step <= kept + 1
    }

    // What that server showed has to last too, even if it was never synced before the crash.
    power_loss()
    start(arguments)
    drop_connections()
    expect ended_steps() == kept

    replies = tasks.all(() => try_to_train("ann", 2), () => try_to_train("bo", 4))
    expect replies.0 == rates and replies.1 == rates
    power_loss()
    start(arguments)
    drop_connections()
    expect ended_steps() == 3
  })
}
