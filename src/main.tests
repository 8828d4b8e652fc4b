// These tests run the real main on a simulated network and clock, so a wait takes no time and a
// race can be repeated.
import server/scenarios { checkpoint, close, send_sigterm, start, wait, write_bytes }

// Starts the server with a rate of 1 and these other options, and runs `scenario` against it.
fn with_server(options: Str, scenario: fn()) {
  arguments = "--listen 127.0.0.1:8090 --rate 1 {options}"
  scenarios.run(main, settings: arguments.words().list(), scenario)
}

// Sends text on the named connection, which stays open, and returns what arrives within a second.
fn send(connection: Str, text: Str) -> Text {
  write_bytes(connection, text, 1s).bytes().utf8_lossy()
}

fn receive(connection: Str) -> Text { send(connection, "") }

// Each worker joins at step 1, on a connection of the same name.
fn join_all(names: [Str]) {
  for name in names { expect send(name, "join {name}\n") == "rate 1 1\n" }
}

test "status shows the first rate" with scenarios {
  with_server("", () => {
    expect send("operator", "status\n") == "status step 1 rate 1 best none live 0 reported 0\n"
  })
}

test "workers get the next rate once all of them have reported" with scenarios {
  with_server("--patience 1 --factor 0.5", () => {
    join_all(["ann", "bo"])
    expect send("ann", "report 1 2\n") == ""
    expect send("operator", "status\n")
      == "status step 1 rate 1 best none live 2 reported 1 awaiting bo\n"
    expect send("bo", "report 1 4\n") == "rate 2 1\n"
    expect receive("ann") == "rate 2 1\n"

    expect send("bo", "report 2 1\n") == ""
    expect send("ann", "report 2 5\n") == "rate 3 0.5\n"
    expect receive("bo") == "rate 3 0.5\n"
    expect send("operator", "status\n")
      == "status step 3 rate 0.5 best 3 live 2 reported 0 awaiting ann bo\n"
  })
}

test "each option reaches the schedule" with scenarios {
  with_server("--patience 2 --cooldown 1 --factor 0.25 --floor 0.125 --threshold 1", () => {
    join_all(["ann"])
    for index, rate in [1.0, 1.0, 0.25, 0.25, 0.25, 0.125, 0.125, 0.125, 0.125] {
      loss = 5.0 - F64(index) / 10.0
      expect send("ann", "report {index + 1} {loss}\n") == "rate {index + 2} {rate}\n"
    }
  })
}

test "the first worker waits for --workers, and a later one starts at the open step"
    with scenarios {
  with_server("--workers 2", () => {
    expect send("ann", "join ann\nreport 1 2\n") == "rate 1 1\n"
    expect send("bo", "join bo\nreport 1 2\n") == "rate 1 1\nrate 2 1\n"
    expect receive("ann") == "rate 2 1\n"
    expect send("cy", "join cy\n") == "rate 2 1\n"
  })
}

test "a worker that disconnects doesn't hold up the step" with scenarios {
  with_server("", () => {
    join_all(["ann", "bo"])
    expect send("ann", "report 1 2\n") == ""
    close("bo")
    expect receive("ann") == "rate 2 1\n"
  })
}

test "a worker that drops while it waits can rejoin and send its report again" with scenarios {
  with_server("", () => {
    join_all(["ann", "bo"])
    expect send("ann", "report 1 2\n") == ""
    close("ann")
    expect send("operator", "status\n").contains("live 1 reported 1")
    expect send("ann", "join ann\n") == "rate 1 1\n"
    expect send("bo", "report 1 4\n") == "rate 2 1\n"
    expect send("ann", "report 1 2\n") == "rate 2 1\n"
    expect send("operator", "status\n").contains("best 3 live 2 reported 0")
  })
}

test "the history has a line for each step that has ended" with scenarios {
  with_server("--patience 2 --cooldown 1 --factor 0.5", () => {
    expect send("operator", "history\n") == "end\n"

    join_all(["ann", "bo"])
    _ = send("bo", "report 1 4\n")
    _ = send("ann", "report 1 1\n")
    close("bo")
    _ = send("ann", "report 2 nan\nreport 3 3\nreport 4 3\n")
    lines = [
      "step 1 rate 1 loss 2.5 workers 2 improved\n",
      "step 2 rate 1 loss NaN workers 1 stalled\n",
      "step 3 rate 1 loss 3 workers 1 cut\n",
      "step 4 rate 0.5 loss 3 workers 1 cooling\n",
      "end\n",
    ]
    expect send("operator", "history\n") == lines.join("")
    expect send("operator", "history 4\n") == lines[3..].join("")
    expect send("operator", "history 5\nhistory 9223372036854775807\n") == "end\nend\n"
  })
}

test "a history of several pages has each step once" with scenarios {
  steps = 2 * owner.page_size + 1
  with_server("", () => {
    join_all(["ann"])
    _ = send("ann", List.filled_by(steps, i => "report {i + 1} {-i}\n").join(""))

    lines = List.filled_by(steps, i => "step {i + 1} rate 1 loss {-i} workers 1 improved\n")
    for first in [1, 2, 3] {
      expect send("operator", "history {first}\n") == lines[first - 1..].join("") + "end\n"
    }
  })
}

test "an error closes that connection, and leaves the other workers alone" with scenarios {
  (lines, replies) = each(
    ("join ann\n", "error name_taken\n"),
    ("report 1 2\n", "error not_joined\n"),
    ("join bo\njoin cy\n", "rate 1 1\nerror already_joined\n"),
    ("join bo\nreport 9223372036854775807 2\n", "rate 1 1\nerror future_step\n"),
    ("join bo\nreport 1 low\n", "rate 1 1\nerror bad_command\n"),
  )
  with_server("", () => {
    join_all(["ann"])
    reply = write_bytes("other", lines, 1s)
    expect reply.bytes() == replies and reply.is_closed()
    expect send("ann", "report 1 2\n") == "rate 2 1\n"
  })
}

test "a bad or overlong line closes the connection" with scenarios {
  with_server("", () => {
    for name, line in ["train", "x".repeat(2000)] {
      reply = write_bytes("client-{name}", "{line}\nstatus\n", 1s)
      expect reply.bytes() == "error bad_command\n"
      expect reply.is_closed()
    }
  })
}

test "a silent worker is dropped after --timeout, and one that waits for it isn't" with scenarios {
  last_words = each("", "report 1")
  with_server("--timeout 2m", () => {
    join_all(["ann", "bo"])
    expect send("ann", "report 1 2\n") == ""
    wait(60s)
    expect send("bo", "status\n{last_words}").starts_with("status ")  // Its time starts again.
    wait(115s)
    expect receive("ann") == ""

    wait(10s)
    expect receive("ann") == "rate 2 1\n"
    expect receive("bo") == "error timed_out\n"
  })
}

test "a shutdown tells every client at once, and gives nobody a rate" with scenarios {
  with_server(each("", "--workers 3"), () => {
    _ = send("operator", "status\n")
    join_all(["ann", "bo"])
    expect send("ann", "report 1 2\n") == ""

    since = checkpoint()
    send_sigterm()
    expect since.exit_codes() == [0]
    expect checkpoint().at - since.at < 1000
    for name in ["operator", "ann", "bo"] { expect receive(name) == "error stopping\n" }
  })
}

test "after a restart, a worker can't carry on with the old run" with scenarios {
  with_server("", () => {
    expect send("ann", "join ann\nreport 1 2\n") == "rate 1 1\nrate 2 1\n"
    send_sigterm()
    start(["--listen", "127.0.0.1:8090", "--rate", "1"])
    expect send("again", "join ann\nreport 2 2\n") == "rate 1 1\nerror future_step\n"
  })
}
