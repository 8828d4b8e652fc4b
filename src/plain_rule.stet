// The plateau rule as the spec words it, with a count of bad steps and a countdown. The schedule is
// proved to agree with it, so it must share no code with the schedule.
import ./schedule { Settings }

pub spec data State { rate: F64, best: F64?, bad_steps: Int, cooldown_left: Int }

// The state once steps with these mean losses have ended.
pub spec fn after(settings: Settings, losses: [F64]) -> State {
  if losses.last() is some(loss) {
    next(settings, after(settings, losses[..losses.size - 1]), loss)
  } else {
    State { rate: settings.first_rate, best: none, bad_steps: 0, cooldown_left: 0 }
  }
}

spec fn next(settings: Settings, state: State, loss: F64) -> State {
  cooldown_left = max(state.cooldown_left - 1, 0)
  if beats(loss, state.best, settings.threshold) {
    State { ..state, best: loss, bad_steps: 0, cooldown_left }
  } else if state.cooldown_left > 0 {
    State { ..state, cooldown_left }
  } else if state.bad_steps + 1 >= settings.patience and lowered(settings, state) < state.rate {
    State {
      ..state,
      rate: lowered(settings, state),
      bad_steps: 0,
      cooldown_left: settings.cooldown,
    }
  } else {
    State { ..state, bad_steps: state.bad_steps + 1 }
  }
}

spec fn beats(loss: F64, best: F64?, threshold: F64) -> Bool {
  loss.is_finite() and if best is some(low) { loss < low and low - loss >= threshold }
}

spec fn lowered(settings: Settings, state: State) -> F64 {
  max(state.rate * settings.factor, settings.floor)
}
