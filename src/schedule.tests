const halving = Settings {
  first_rate: 8.0,
  floor: 0.0,
  factor: 0.5,
  threshold: 1.0,
  patience: 2,
  cooldown: 0,
}

fn schedule_after(settings: Settings, losses: [F64]) -> Schedule {
  var schedule = Schedule.new(settings)
  for loss in losses { schedule.end_step(loss, 1) }
  schedule
}

// The rate that follows each loss.
fn rates(settings: Settings, losses: [F64]) -> List<F64> {
  schedule = schedule_after(settings, losses)
  List.filled_by(losses.size, i => schedule.rate_for(i + 2) else panic("the step has a rate"))
}

test "the rate is cut each time the patience runs out" {
  expect rates(halving, [9.0, 9.0, 9.0, 9.0, 9.0]) == [8.0, 8.0, 4.0, 4.0, 2.0]
}

test "an improvement starts the count again" {
  expect rates(halving, [9.0, 9.0, 8.0, 8.0, 8.0]) == [8.0, 8.0, 8.0, 8.0, 4.0]
}

test "a gain under the threshold doesn't count, until the gains add up" {
  expect rates(halving, [9.0, 8.75, 8.5]) == [8.0, 8.0, 4.0]
  expect rates(halving, [9.0, 8.5, 8.0, 7.5, 7.0]) == [8.0, 8.0, 8.0, 8.0, 8.0]
}

test "an equal loss isn't an improvement, even with a threshold of 0" {
  expect rates(Settings { ..halving, threshold: 0.0 }, [9.0, 9.0, 9.0]) == [8.0, 8.0, 4.0]
}

test "a cooldown isn't counted, and an improvement doesn't shorten it" {
  settings = Settings { ..halving, patience: 1, cooldown: 3 }
  outcomes = schedule_after(settings, [9.0, 9.0, 5.0, 5.0, 5.0, 5.0]).history.map(s => s.outcome)
  expect outcomes == [Outcome.improved, :cut, :improved, :cooling, :cooling, :cut]
}

test "the last cut stops at the floor" {
  settings = Settings { ..halving, patience: 1, floor: 3.0 }
  expect rates(settings, [9.0, 9.0, 9.0, 9.0]) == [8.0, 4.0, 3.0, 3.0]
  expect schedule_after(settings, [9.0, 9.0, 9.0, 9.0]).history[3].outcome == :stalled
}

test "a loss that isn't finite never becomes the best" {
  diverged = each(F64.nan(), F64.infinity(), -F64.infinity())
  expect rates(halving, [diverged, diverged]) == [8.0, 4.0]
  expect schedule_after(halving, [diverged, 9.0, diverged]).best == 9.0
}

fn outcomes_of(schedule: Schedule) -> List<Outcome> { schedule.history.map(step => step.outcome) }

test "a warming step isn't judged, whatever its loss" {
  loss = each(0.0, 9.0, F64.nan(), F64.infinity(), -F64.infinity())
  schedule = schedule_after(Settings { ..halving, patience: 1, window: 4 }, [loss, loss, loss])
  expect outcomes_of(schedule) == [Outcome.warming, :warming, :warming]
  expect schedule.best is none and schedule.rate == 8.0
}

test "the patience starts with the first step that's judged" {
  settings = Settings { ..halving, window: 3 }
  expect rates(settings, List.filled(4, F64.nan())) == [8.0, 8.0, 8.0, 4.0]
}

test "a step whose own loss isn't finite doesn't improve, even if the rest of its window would" {
  diverged = each(F64.nan(), F64.infinity(), -F64.infinity())
  schedule = schedule_after(Settings { ..halving, window: 2 }, [9.0, 1.0, diverged])
  expect outcomes_of(schedule) == [Outcome.warming, :improved, :stalled] and schedule.best == 5.0
}

test "a window is added from its oldest loss" {
  settings = Settings { ..halving, window: 3 }
  expect schedule_after(settings, [1e17, -1e17, 3.0]).best == 1.0
  expect schedule_after(settings, [3.0, -1e17, 1e17]).best == 0.0
}

test "a huge loss leaves no trace once it's out of the window" {
  huge = each(1e17, F64.max_value())
  expect schedule_after(Settings { ..halving, window: 2 }, [huge, huge, 1.0, 2.0]).best == 1.5
}

test "a window whose sum overflows never becomes the best" {
  huge = each(F64.max_value(), -F64.max_value())
  schedule = schedule_after(Settings { ..halving, window: 2 }, [huge, huge])
  expect outcomes_of(schedule) == [Outcome.warming, :stalled] and schedule.best is none
}

test "a window of one gives the loss itself, to the last bit" {
  loss = each(0.0, -0.0, 5e-324, 0.1, F64.max_value())
  expect schedule_after(halving, [loss]).best?.bits() == loss.bits()
}

type Few = Int where 0 <= it <= 4

// A loss of none stands for NaN.
test "the schedule agrees with a model that counts down" (
  losses: List<Few?>,
  window: Few,
  patience: Few,
  cooldown: Few,
  threshold: Few,
  floor: Few,
) {
  settings = Settings {
    ..halving,
    floor: F64(floor),
    threshold: F64(threshold),
    patience: patience + 1,
    cooldown,
    window: window + 1,
  }

  var expected = List<F64>(), rate = 8.0, best = 1000.0, bad_steps = 0, cooldown_left = 0
  for index, loss in losses {
    if index + 1 < settings.window {
      expected.push(rate)
      continue
    }

    finite = losses[index + 1 - settings.window..index + 1].filter_map(mean => mean)
    average = F64(finite.sum()) / F64(finite.size)
    if loss is not none and average < best and best - average >= F64(threshold) {
      best = average
      bad_steps = 0
    } else if cooldown_left == 0 {
      bad_steps += 1
    }

    if cooldown_left > 0 { cooldown_left -= 1 }
    if bad_steps == settings.patience {
      rate = max(rate / 2.0, F64(floor))
      bad_steps = 0
      cooldown_left = cooldown
    }

    expected.push(rate)
  }

  expect rates(settings, losses.map(loss => loss.map(n => F64(n)) else F64.nan())) == expected
}
