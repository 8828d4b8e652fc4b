// Checks that how far a run gets before its memory is full depends only on the limit, and never
// falls as that rises.
import io
import net
import settings
import ./harness { report_until_full, save_run, with_server }

fn main() {
  port = settings.port("PORT") else panic("PORT isn't set")

  // These span a doubling, so they meet the history's list at every stage of its growth.
  limits: List<Setting> = ["16M", "18M", "20M", "23M", "26M", "29M", "32M"]
  var best_so_far = 0
  for limit in limits {
    var steps = 0
    with_server(port, "", limit, () => { steps = report_until_full(port) })
    if steps * 100 < best_so_far * 99 {
      panic("a higher limit gave {steps} steps, and a lower one {best_so_far}")
    }

    best_so_far = max(best_so_far, steps)
    check_restart(port, limit, steps)
  }
}

// The restart comes late, since every step after it is synced.
fn check_restart(port: net.Port, limit: Setting, steps_without: Int) {
  saved_steps = steps_without * 98 / 100 - Random.below(2000)
  io.remove_tree("run")
  save_run(port, "run", saved_steps)
  with_server(port, "--floor 1 --data run", limit, () => {
    steps = report_until_full(port, saved_steps + 1)
    if (steps - steps_without).abs() * 100 > steps_without {
      panic("restarted after {saved_steps}, it got to {steps}, and not {steps_without}")
    }
  })
}
