// These tests run the real main on a simulated network and clock, so a wait takes no time and a
// race can be repeated.
import server/scenarios { checkpoint, send_sigterm, write_bytes }

// Starts the server with a rate of 1 and these other options, and runs `scenario` against it.
fn with_server(options: Str, scenario: fn()) {
  arguments = "--listen 127.0.0.1:8090 --rate 1 {options}"
  scenarios.run(main, settings: arguments.words().list(), scenario)
}

// Sends text on the named connection, which stays open, and returns what arrives within a second.
fn send(connection: Str, text: Str) -> Text {
  write_bytes(connection, text, 1s).bytes().utf8_lossy()
}

test "status shows the first rate" with scenarios {
  with_server("", () => { expect send("operator", "status\n") == "status rate 1\n" })
}

test "a bad or overlong line closes the connection" with scenarios {
  with_server("", () => {
    for name, line in ["train", "x".repeat(2000)] {
      reply = write_bytes("client-{name}", "{line}\nstatus\n", 1s)
      expect reply.bytes() == "error bad_command\n"
      expect reply.is_closed()
    }
  })
}

test "a shutdown doesn't wait for an idle client" with scenarios {
  with_server("", () => {
    _ = send("operator", "status\n")
    since = checkpoint()
    send_sigterm()
    expect since.exit_codes() == [0]
    expect checkpoint().at - since.at < 1000
  })
}
