const halving = Settings {
  first_rate: 8.0,
  floor: 0.0,
  factor: 0.5,
  threshold: 1.0,
  patience: 2,
  cooldown: 0,
}

fn schedule_after(settings: Settings, losses: [F64]) -> Schedule {
  var schedule = Schedule.new(settings)
  for loss in losses { schedule.end_step(loss, 1) }
  schedule
}

// The rate that follows each loss.
fn rates(settings: Settings, losses: [F64]) -> List<F64> {
  schedule = schedule_after(settings, losses)
  List.filled_by(losses.size, i => schedule.rate_for(i + 2) else panic("the step has a rate"))
}

test "the rate is cut each time the patience runs out" {
  expect rates(halving, [9.0, 9.0, 9.0, 9.0, 9.0]) == [8.0, 8.0, 4.0, 4.0, 2.0]
}

test "an improvement starts the count again" {
  expect rates(halving, [9.0, 9.0, 8.0, 8.0, 8.0]) == [8.0, 8.0, 8.0, 8.0, 4.0]
}

test "a gain under the threshold doesn't count, until the gains add up" {
  expect rates(halving, [9.0, 8.75, 8.5]) == [8.0, 8.0, 4.0]
  expect rates(halving, [9.0, 8.5, 8.0, 7.5, 7.0]) == [8.0, 8.0, 8.0, 8.0, 8.0]
}

test "an equal loss isn't an improvement, even with a threshold of 0" {
  expect rates(Settings { ..halving, threshold: 0.0 }, [9.0, 9.0, 9.0]) == [8.0, 8.0, 4.0]
}

test "a cooldown isn't counted, and an improvement doesn't shorten it" {
  settings = Settings { ..halving, patience: 1, cooldown: 3 }
  outcomes = schedule_after(settings, [9.0, 9.0, 5.0, 5.0, 5.0, 5.0]).history.map(s => s.outcome)
  expect outcomes == [Outcome.improved, :cut, :improved, :cooling, :cooling, :cut]
}

test "the last cut stops at the floor" {
  settings = Settings { ..halving, patience: 1, floor: 3.0 }
  expect rates(settings, [9.0, 9.0, 9.0, 9.0]) == [8.0, 4.0, 3.0, 3.0]
  expect schedule_after(settings, [9.0, 9.0, 9.0, 9.0]).history[3].outcome == :stalled
}

test "a loss that isn't finite never becomes the best" {
  diverged = each(F64.nan(), F64.infinity(), -F64.infinity())
  expect rates(halving, [diverged, diverged]) == [8.0, 4.0]
  expect schedule_after(halving, [diverged, 9.0, diverged]).best == 9.0
}

type Few = Int where 0 <= it <= 4

test "the schedule agrees with a model that counts down" (
  losses: List<Few>,
  patience: Few,
  cooldown: Few,
  threshold: Few,
  floor: Few,
) {
  settings = Settings {
    ..halving,
    floor: F64(floor),
    threshold: F64(threshold),
    patience: patience + 1,
    cooldown,
  }

  var expected = List<F64>(), rate = 8.0, best = 1000, bad_steps = 0, cooldown_left = 0
  for loss in losses {
    if loss < best and best - loss >= threshold {
      best = loss
      bad_steps = 0
    } else if cooldown_left == 0 {
      bad_steps += 1
    }

    if cooldown_left > 0 { cooldown_left -= 1 }
    if bad_steps == settings.patience {
      rate = max(rate / 2.0, F64(floor))
      bad_steps = 0
      cooldown_left = cooldown
    }

    expected.push(rate)
  }

  expect rates(settings, losses.map(loss => F64(loss))) == expected
}
