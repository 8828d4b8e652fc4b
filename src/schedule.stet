// The plateau rule, which turns each step's mean loss into the next step's rate.
must only panic explicitly  // The owner runs this, and a panic there would end the server.

import ./plain_rule

pub type StepNumber = Int where it >= 1
pub type Rate = F64 where 0.0 <= it <= F64.max_value(), "must be 0 or more"
pub type Factor = F64 where 0.0 < it < 1.0, "must be between 0 and 1"
pub type Threshold = F64 where 0.0 <= it <= F64.max_value(), "must be 0 or more"
pub type Patience = Int where it >= 1
pub type Window = Int where 1 <= it <= 1000

pub data Settings {
  first_rate: Rate,
  floor: Rate,
  factor: Factor,
  threshold: Threshold,
  patience: Patience,
  cooldown: Size,
  window: Window = 1,  // A run that was saved without one judged each step by its own loss.
} where floor <= first_rate

pub type Outcome =
  | warming   // The window isn't full yet, so the step wasn't judged.
  | improved  // The window's average is the new best.
  | cooling   // It didn't improve, but the step was in a cooldown, so it doesn't count.
  | stalled   // It didn't improve.
  | cut       // It didn't improve and the patience ran out, so the next step has a lower rate.

// A step that has ended. `rate` is the one that it ran with, and `loss` is its workers' mean.
pub data Step { rate: Rate, loss: F64, worker_count: Size, outcome: Outcome }

pub type Schedule {
  pub readonly settings: Settings,
  pub readonly history: List<Step> = [],  // Step 1 is at index 0.
  pub readonly rate: Rate,                // for the open step
  pub readonly best: F64? = none,         // the window's average at the latest improvement

  // Only the steps after this one count against the patience. It's the latest step that was warming
  // or improved, or the end of the latest cooldown, whichever is later.
  count_after: Int = 0,
}
  // The rate never rises, and never goes below the floor.
  claim @settings.floor <= @rate
  claim every step in @history { @rate <= step.rate }
  claim every later in 0..@history.size {
    every earlier in 0..later { @history[later].rate <= @history[earlier].rate }
  }

  // The rate only changes at a cut, and cuts are a cooldown and a patience apart.
  claim every index, step in @history {
    (step.outcome is :cut) == ((@history.get(index + 1)?.rate else @rate) < step.rate)
  }
  claim every later in 0..@history.size {
    every earlier in 0..later {
      if @history[earlier].outcome is :cut and @history[later].outcome is :cut {
        later - earlier >= @settings.cooldown + @settings.patience
      }
    }
  }

  // The steps before the window is full are warming, and no others. They leave the best unset and
  // the rate alone, and a whole patience has to follow them before a cut.
  claim every index, step in @history {
    (step.outcome is :warming) == (index + 1 < @settings.window)
  }
  claim if @history.size < @settings.window { @best is none and @rate == @settings.first_rate }
  claim every index, step in @history {
    if step.outcome is :cut { index + 1 >= @settings.window - 1 + @settings.patience }
  }

  // No later average could beat a best that's NaN or -inf.
  claim if @best is some(low) { low.is_finite() }

  // `count_after` is what its comment says.
  claim 0 <= @count_after <= @history.size + @settings.cooldown
  claim every index, step in @history { count_resumes(@settings, index + 1, step) <= @count_after }
  claim @count_after == 0
    or any index, step in @history { count_resumes(@settings, index + 1, step) == @count_after }

  // Every rate is the one that the plain rule gives for the losses before it.
  claim agrees(plain_after(@settings, @history), @rate, @best, @history.size - @count_after)
  claim every index, step in @history {
    identical(step.rate, plain_after(@settings, @history[..index]).rate)
  }

spec fn losses_of(steps: [Step]) -> [F64] { steps.map(step => step.loss) }

spec fn plain_after(settings: Settings, steps: [Step]) -> plain_rule.State {
  plain_rule.after(settings, losses_of(steps))
}

// `counted` is how many steps have counted against the patience. It's negative in a cooldown.
spec fn agrees(plain: plain_rule.State, rate: F64, best: F64?, counted: Int) -> Bool {
  identical(plain.rate, rate)
    and identical(plain.best, best)
    and plain.bad_steps == max(counted, 0)
    and plain.cooldown_left == max(-counted, 0)
}

// The last step that's excused from the patience because of this one, or 0 if there's none.
spec fn count_resumes(settings: Settings, number: Int, step: Step) -> Int {
  match step.outcome {
    :warming | :improved => number
    :cut => number + settings.cooldown
    :cooling | :stalled => 0
  }
}

pub fn Schedule.new(settings: Settings) -> Schedule {
  claim result.history.is_empty() and result.rate == settings.first_rate and result.best is none
  claim result.settings == settings

  Schedule { settings, rate: settings.first_rate }
}

// Takes just the memory for this many more steps, where a list that grows might take twice that.
pub fn Schedule.reserve(edit self, steps: Size) {
  claim identical(self, old self)

  @history.reserve_exact(steps)
}

// The step that the workers are running now.
pub fn Schedule.open_step(self) -> StepNumber { @history.size + 1 }

// Returns none for a step after the open one, whose rate isn't decided yet.
pub fn Schedule.rate_for(self, step: StepNumber) -> Rate? {
  claim (result is not none) == (step <= @history.size + 1)
  claim if result is some(rate) {
    identical(rate, plain_after(@settings, @history[..step - 1]).rate)
  }

  if step == @open_step() { @rate } else { @history.get(step - 1)?.rate }
}

// Ends the open step, and decides the rate for the next.
pub fn Schedule.end_step(edit self, loss: F64, worker_count: Size) {
  spec settings = old @settings
  spec number = (old @history).size + 1
  spec is_warming = number < settings.window
  spec average = plain_rule.average(settings, losses_of(old @history) + [loss])
  spec has_improved =
    not is_warming and loss.is_finite() and is_improvement(average, old @best, settings.threshold)

  // The patience has run out if none of the last `patience` steps was warming, improved or was in a
  // cooldown.
  spec is_plateau = not is_warming
    and not has_improved
    and number >= settings.patience
    and every index, step in old @history {
      count_resumes(settings, index + 1, step) <= number - settings.patience
    }

  // The rate is cut on a plateau, and only then.
  claim @rate == if is_plateau { reduced(old @rate, settings) } else { old @rate }
  claim identical(@best, if has_improved { some(average) } else { old @best })

  // The history gains this step, and nothing in it changes.
  claim @history.size == number and identical(@history[..number - 1], old @history)
  claim @history.last() is some(step)
    and identical(step, Step { rate: old @rate, loss, worker_count, outcome: step.outcome })
    and (step.outcome is :warming) == is_warming
    and (step.outcome is :improved) == has_improved
    and (step.outcome is :cut) == (@rate < old @rate)
  claim identical(@settings, settings)

  judged = judged_loss(@settings, @history, loss)
  outcome = @outcome_of(judged)
  @history.reserve_exact(capacity_for(@open_step()) - @history.size)
  @history.push(Step { rate: @rate, loss, worker_count, outcome })
  match outcome {
    :warming => @count_after = @history.size
    :improved => {
      @best = judged
      @count_after = max(@count_after, @history.size)
    }
    :cut => {
      @rate = reduced(@rate, @settings)
      @count_after = @history.size + @settings.cooldown
    }
    :cooling | :stalled => {}
  }
}

// The room that the history takes for this many steps. It depends on nothing else, and little of it
// is spare. A list that grew by itself might double, at sizes that depend on restarts and on the
// memory limit, and so fill the run early.
fn capacity_for(steps: Size) -> Int {
  claim steps <= result <= steps + steps / 256

  var increment = 1
  while increment * 512 <= steps { increment *= 2 }

  steps.round_up(increment)
}

// The average of the finite losses in the window that ends with `loss`. If that loss isn't finite,
// it's returned as it is, so that its step can't improve.
fn judged_loss(settings: Settings, history: [Step], loss: F64) -> F64 {
  claim identical(
    result,
    if loss.is_finite() { plain_rule.average(settings, losses_of(history) + [loss]) } else { loss },
  )
  claim if settings.window == 1 { identical(result, loss) }

  if not loss.is_finite() { return loss }
  earlier = history.last_items(settings.window - 1)

  // A running total would keep the rounding errors of steps that have left the window. Starting
  // from -0 gives a window of one exactly its loss, even if that's -0.
  var total = -0.0, count = 0
  for at, step in earlier {
    invariant count == plain_rule.finite(losses_of(earlier[..at])).size
    invariant identical(total, plain_rule.total(plain_rule.finite(losses_of(earlier[..at]))))

    if not step.loss.is_finite() { continue }
    total += step.loss
    count += 1
  }

  prove if settings.window == 1 { identical(total, -0.0) and count == 0 }
  prove identical((-0.0 + loss) / 1.0, loss)
  (total + loss) / F64(count + 1)
}

fn Schedule.outcome_of(self, judged: F64) -> Outcome {
  if @open_step() < @settings.window { return :warming }
  if is_improvement(judged, @best, @settings.threshold) { return :improved }

  stalled_steps = @open_step() - @count_after
  if stalled_steps <= 0 { return :cooling }
  if stalled_steps >= @settings.patience and reduced(@rate, @settings) < @rate { return :cut }
  :stalled
}

// A loss that's infinite or NaN comes from training that has diverged. It's never the best, since
// no later loss could beat it.
pub fn is_improvement(loss: F64, best: F64?, threshold: Threshold) -> Bool {
  claim result
    == (loss.is_finite() and if best is some(low) { loss < low and low - loss >= threshold })

  if not loss.is_finite() { return false }
  lowest = best else return true
  loss < lowest and lowest - loss >= threshold
}

// The rate after a cut.
pub fn reduced(rate: Rate, settings: Settings) -> Rate {
  claim if settings.floor <= rate { settings.floor <= result <= rate }
  claim result == max(rate * settings.factor, settings.floor)

  max(rate * settings.factor, settings.floor)
}

// ## What a worker sees, in any schedule

pub proof fn rate_never_rises(schedule: Schedule, earlier: StepNumber, later: StepNumber) {
  require earlier <= later

  claim if schedule.rate_for(later) is some(low) {
    schedule.rate_for(earlier) is some(high) and schedule.settings.floor <= low <= high
  }
}

spec fn changes_after(schedule: Schedule, step: Int) -> Bool {
  1 <= step <= schedule.history.size and schedule.rate_for(step + 1) != schedule.rate_for(step)
}

pub proof fn cuts_are_spaced(schedule: Schedule, earlier: StepNumber, later: StepNumber) {
  require earlier < later, changes_after(schedule, earlier), changes_after(schedule, later)

  claim later - earlier >= schedule.settings.cooldown + schedule.settings.patience
}

// Two runs with the same options and the same losses before a step have the same rate for it,
// whatever else differs, and whatever comes later.
pub proof fn rate_depends_only_on_earlier_losses(a: Schedule, b: Schedule, step: StepNumber) {
  require identical(a.settings, b.settings), step <= a.open_step(), step <= b.open_step()
  require identical(losses_of(a.history[..step - 1]), losses_of(b.history[..step - 1]))

  claim identical(a.rate_for(step), b.rate_for(step))
}

// A restart keeps only the options and the losses. Those are enough to give the same rate, best
// loss, patience used and cooldown left, and so every later rate.
pub proof fn losses_restore_the_state(a: Schedule, b: Schedule) {
  require identical(a.settings, b.settings), identical(losses_of(a.history), losses_of(b.history))

  claim identical(a.rate, b.rate) and identical(a.best, b.best) and a.count_after == b.count_after
}
