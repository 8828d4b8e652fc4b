// Fills the built server's memory with a saved run, with and without a restart. That's over two
// million syncs, so the gate leaves it out. After `stet build`, run it as README.md says.
import io
import net
import settings
import ../test/harness { expect_history, report_until_full, with_server }

fn main() {
  port = settings.port("PORT") else panic("PORT isn't set")
  check(port, "22M", restart_after: 200_000, must_pass: 260_000)
  check(port, "26M", restart_after: 260_000, must_pass: 315_000)
  check(port, "28M", restart_after: 260_000, must_pass: 315_000)
  check(port, "30M", restart_after: 260_000, must_pass: 315_000)
}

fn check(port: net.Port, memory: Setting, restart_after: Int, must_pass: Int) {
  for saved_steps in [0, restart_after] {
    io.remove_tree("tmp/full-run")
    options = "--data tmp/full-run"
    if saved_steps > 0 {
      with_server(port, options, memory, () => { _ = report_until_full(port, last: saved_steps) })
    }

    with_server(port, options, memory, () => {
      steps = report_until_full(port, saved_steps + 1)
      Console.print("from step {saved_steps + 1}, the run reached step {steps}")
      if steps <= must_pass { panic("it didn't get past step {must_pass}") }
      expect_history(port, steps)
    })
  }

  io.remove_tree("tmp/full-run")
}
