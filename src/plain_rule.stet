// The plateau rule as the spec words it, with a count of bad steps and a countdown. The schedule is
// proved to agree with it, so it must share no code with the schedule.
import ./schedule { Settings }

pub spec data State { rate: F64, best: F64?, bad_steps: Int, cooldown_left: Int }

// The state once steps with these mean losses have ended. Until they fill the window, it's the
// state that the run began with.
pub spec fn after(settings: Settings, losses: [F64]) -> State {
  if losses.size >= settings.window and losses.last() is some(loss) {
    next(settings, after(settings, losses[..losses.size - 1]), loss, average(settings, losses))
  } else {
    State { rate: settings.first_rate, best: none, bad_steps: 0, cooldown_left: 0 }
  }
}

// The average of those that are finite among the last `window` losses.
pub spec fn average(settings: Settings, losses: [F64]) -> F64 {
  counted = finite(losses[max(losses.size - settings.window, 0)..])
  total(counted) / F64(counted.size)
}

pub spec fn finite(losses: [F64]) -> [F64] { losses.filter(loss => loss.is_finite()) }

// Adds from the oldest. The total of no losses is -0, since adding that changes no float.
pub spec fn total(losses: [F64]) -> F64 {
  if losses.last() is some(loss) { total(losses[..losses.size - 1]) + loss } else { -0.0 }
}

spec fn next(settings: Settings, state: State, loss: F64, judged: F64) -> State {
  cooldown_left = max(state.cooldown_left - 1, 0)
  if loss.is_finite() and beats(judged, state.best, settings.threshold) {
    State { ..state, best: judged, bad_steps: 0, cooldown_left }
  } else if state.cooldown_left > 0 {
    State { ..state, cooldown_left }
  } else if state.bad_steps + 1 >= settings.patience and lowered(settings, state) < state.rate {
    State {
      ..state,
      rate: lowered(settings, state),
      bad_steps: 0,
      cooldown_left: settings.cooldown,
    }
  } else {
    State { ..state, bad_steps: state.bad_steps + 1 }
  }
}

spec fn beats(loss: F64, best: F64?, threshold: F64) -> Bool {
  loss.is_finite() and if best is some(low) { loss < low and low - loss >= threshold }
}

spec fn lowered(settings: Settings, state: State) -> F64 {
  max(state.rate * settings.factor, settings.floor)
}
