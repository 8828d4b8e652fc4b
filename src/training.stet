// A training run: who is live, who has reported the open step, and when that step ends.
must only panic explicitly  // The owner runs this, and a panic there would end the server.

import ./losses { Losses }
import ./names { Names }
import ./schedule { Schedule, StepNumber }

// The most workers in one step, including those that reported it and then left.
pub const max_workers = 10_000

// How long a worker stays live after its connection ends, in case it comes back.
const grace_period = 3s

pub type WorkerCount = Int where 1 <= it <= max_workers

// `session` tells apart the connections that have asked for the same name.
pub data Worker { name: Text, session: u64 }

pub type Refusal = name_taken | too_many_workers | not_joined | future_step | out_of_memory

pub type Run {
  pub readonly schedule: Schedule,

  // No step ends until this many workers have joined, or the first to connect would run ahead of
  // the others. `starters` has the names of the first so many since nobody was connected, whether
  // or not they're still live.
  pub readonly starting_workers: WorkerCount,
  pub readonly starters: Set<Text> = Set(),

  // After step 1, some of those workers may be gone for good. So that wait is given up at a
  // deadline, which is `wait_limit` after the first join.
  pub readonly wait_limit: Duration,
  pub readonly wait_deadline: MonotonicTime? = none,
  pub readonly has_given_up: Bool = false,

  // A live worker is either connected, with a session, or away, with the time when it will leave.
  pub readonly connected: Map<Text, u64> = Map(),
  pub readonly away: Map<Text, MonotonicTime> = Map(),

  pub readonly awaited: Names = Names.new(),   // the live workers that haven't reported
  pub readonly losses: Losses = Losses.new(),  // for the open step

  pub readonly is_full: Bool = false,  // There's no memory for another step.
}
  claim every name: Text { not (@connected.has(name) and @away.has(name)) }
  claim every name: Text {
    @awaited.has(name) == (@is_live(name) and not @losses.has(name))
  }

  // The run has started, or else every worker that it knows of has been counted toward that.
  claim @has_started() or every name: Text {
    if @is_live(name) or @losses.has(name) { @starters.has(name) }
  }

  // Step 1 waits for the whole job, however long that takes.
  claim if @has_given_up or @wait_deadline is not none { not @schedule.history.is_empty() }

  // Nothing is left of a job whose last connection has gone, so nothing of it can end a step.
  claim if @connected.is_empty() { has_no_job(self) }

  // A step never stays open once it has all that it needs.
  claim not is_complete(self, @losses)

  // A run only stops for lack of memory between steps, and then for good. So no step ends without
  // the loss of a worker that was refused.
  claim if @is_full { @losses.count() == 0 }
  claim every method { stays_full(old self, self) }

  // A rate that has been decided never changes, whatever is reported later.
  claim every method { keeps_rates(old @schedule, @schedule) }
  claim every method { keeps_record(old self, self) }

pub spec fn keeps_rates(before: Schedule, after: Schedule) -> Bool {
  every step: StepNumber {
    if before.rate_for(step) is some(rate) { after.rate_for(step) == rate }
  }
}

// The options stay as they were, and so does every step that has ended.
pub spec fn keeps_record(before: Run, after: Run) -> Bool {
  identical(after.schedule.settings, before.schedule.settings)
    and after.starting_workers == before.starting_workers
    and after.wait_limit == before.wait_limit
    and before.schedule.history.size <= after.schedule.history.size
    and identical(after.schedule.history[..before.schedule.history.size], before.schedule.history)
}

pub spec fn stays_full(before: Run, after: Run) -> Bool {
  if before.is_full { after.is_full and identical(after.schedule, before.schedule) }
}

// Says that a name counts toward the start once, from when it first joins, and that nothing else
// does.
pub spec fn counts_starter(before: Run, after: Run, name: Str) -> Bool {
  is_new = not before.has_started() and not before.starters.has(name)
  after.starters.size == before.starters.size + (if is_new { 1 } else { 0 }) and every other: Text {
    after.starters.has(other) == (before.starters.has(other) or (is_new and other == name))
  }
}

// Says that no worker but the one with this name has come, gone or had its time changed.
pub spec fn keeps_others(before: Run, after: Run, name: Str) -> Bool {
  every other: Text {
    other == name
      or (after.connected.get(other) == before.connected.get(other)
        and after.away.get(other) == before.away.get(other))
  }
}

pub spec fn keeps_workers(before: Run, after: Run) -> Bool {
  identical(after.connected, before.connected)
    and identical(after.away, before.away)
    and keeps_wait(before, after)
}

// Says that the wait for `starting_workers` is as it was.
pub spec fn keeps_wait(before: Run, after: Run) -> Bool {
  identical(after.starters, before.starters)
    and after.wait_deadline == before.wait_deadline
    and after.has_given_up == before.has_given_up
}

// Says that nobody is live or has reported, and that the wait for `starting_workers` hasn't begun.
pub spec fn has_no_job(run: Run) -> Bool {
  run.connected.is_empty()
    and run.away.is_empty()
    and run.losses.count() == 0
    and run.starters.is_empty()
    and run.wait_deadline is none
    and not run.has_given_up
}

// Says that the first join starts the wait's time, except at step 1, and that no other changes it.
pub spec fn times_wait(before: Run, after: Run, now: MonotonicTime) -> Bool {
  is_first = before.connected.is_empty() and not before.schedule.history.is_empty()
  after.has_given_up == before.has_given_up
    and after.wait_deadline
      == if is_first { some(now + before.wait_limit) } else { before.wait_deadline }
}

// Says that the wait is given up if its deadline had passed by `now`, and not otherwise.
pub spec fn ends_overdue_wait(before: Run, after: Run, now: MonotonicTime) -> Bool {
  if before.wait_deadline is some(deadline) and deadline <= now {
    after.has_given_up
      and after.wait_deadline is none
      and identical(after.starters, before.starters)
  } else {
    keeps_wait(before, after)
  }
}

pub spec fn is_last(run: Run, worker: Worker) -> Bool {
  run.is_connected(worker) and run.connected.size == 1
}

spec fn is_overdue(away: Map<Text, MonotonicTime>, name: Str, now: MonotonicTime) -> Bool {
  away.get(name) is some(deadline) and deadline <= now
}

// Says that the workers whose time was up by `now` have left, and no others.
pub spec fn drops_overdue(before: Run, after: Run, now: MonotonicTime) -> Bool {
  identical(after.connected, before.connected) and every name: Text {
    after.away.get(name)
      == if is_overdue(before.away, name, now) { none } else { before.away.get(name) }
  }
}

spec fn is_complete(run: Run, losses: Losses) -> Bool {
  run.has_started() and losses.count() >= 1 and every name: Text {
    if run.is_live(name) { losses.has(name) }
  }
}

// Says that `after` has ended the step with the mean of `losses` if those complete it, and that
// otherwise it has kept them.
pub spec fn settles(before: Schedule, losses: Losses, after: Run) -> Bool {
  if is_complete(after, losses) {
    after.schedule.history.size == before.history.size + 1
      and after.schedule.history.last() is some(step)
      and identical(step.loss, losses.mean())
      and step.worker_count == losses.count()
      and after.losses.count() == 0
  } else {
    identical(after.schedule, before) and identical(after.losses, losses)
  }
}

pub fn with_loss(take losses: Losses, name: Str, loss: F64) -> Losses {
  losses.add(name, loss)
  losses
}

// The schedule may be one that was saved. Nothing else outlasts a restart.
pub fn Run.new(
  take schedule: Schedule,
  starting_workers: WorkerCount,
  wait_limit: Duration,
) -> Run {
  claim identical(result.schedule, schedule)
  claim result.starting_workers == starting_workers and result.wait_limit == wait_limit
  claim has_no_job(result) and not result.is_full

  Run { schedule, starting_workers, wait_limit }
}

pub fn Run.has_started(self) -> Bool { @has_given_up or @starters.size >= @starting_workers }

pub fn Run.is_live(self, name: Str) -> Bool { @connected.has(name) or @away.has(name) }

pub fn Run.is_connected(self, worker: Worker) -> Bool {
  @connected.get(worker.name) == worker.session
}

// The open step then waits for this worker too, unless that name has already reported it. If a
// worker of that name is away, this one takes its place.
pub fn Run.join(edit self, worker: Worker, now: MonotonicTime) fails Refusal {
  claim if succeeds {
    not (old @connected).has(worker.name) and @is_connected(worker)
  }

  claim if succeeds {
    counts_starter(old self, self, worker.name) and times_wait(old self, self, now)
  }

  claim if fails { identical(self, old self) }
  claim if fails {
    @connected.has(worker.name)
      or (not @away.has(worker.name) and @awaited.count() + @losses.count() >= max_workers)
  }

  claim keeps_others(old self, self, worker.name)
  claim identical(@schedule, old @schedule) and identical(@losses, old @losses)
  claim @is_full == old @is_full

  if @connected.has(worker.name) { fail Refusal.name_taken }

  has_started = @has_started()
  if not @away.has(worker.name) and not @losses.has(worker.name) {
    if @awaited.count() + @losses.count() >= max_workers { fail Refusal.too_many_workers }
    @awaited.add(worker.name)
  }

  if @connected.is_empty() and not @schedule.history.is_empty() {
    @wait_deadline = now + @wait_limit
  }

  @away.swap_remove(worker.name)
  @connected[worker.name] = worker.session
  if not has_started { @starters.add(worker.name) }
}

// A report for a step that has ended is accepted and ignored, so that a worker that lost its
// connection can safely send its last one again.
pub fn Run.report(edit self, worker: Worker, step: StepNumber, loss: F64) fails Refusal {
  spec open_step = (old @schedule).open_step()
  claim succeeds
    == ((old self).is_connected(worker)
      and (step < open_step or (step == open_step and not old @is_full)))
  claim if fails Refusal.out_of_memory { @is_full }
  claim if succeeds and step == open_step {
    settles(old @schedule, with_loss(old @losses, worker.name, loss), self)
  } else {
    identical(self, old self)
  }

  claim keeps_workers(old self, self) and @is_full == old @is_full

  if not @is_connected(worker) { fail Refusal.not_joined }
  if step > @schedule.open_step() { fail Refusal.future_step }
  if step < @schedule.open_step() { return }
  if @is_full { fail Refusal.out_of_memory }

  has_started = @has_started()
  @losses.add(worker.name, loss)
  @awaited.remove(worker.name)
  end_step_if_complete(edit @schedule, edit @losses, edit @awaited, @connected, @away, has_started)
}

// The worker stays live for the grace period, unless it was the last one connected. Either way, the
// end of a connection ends no step.
pub fn Run.disconnect(edit self, worker: Worker, now: MonotonicTime) {
  claim identical(@schedule, old @schedule) and @is_full == old @is_full
  claim if is_last(old self, worker) {
    has_no_job(self)
  } else if (old self).is_connected(worker) {
    @away.get(worker.name) == now + 3s
      and keeps_others(old self, self, worker.name)
      and keeps_wait(old self, self)
      and identical(@losses, old @losses)
  } else {
    identical(self, old self)
  }

  if not @is_connected(worker) { return }
  if @connected.size == 1 { return @forget_job() }

  @connected.swap_remove(worker.name)
  @away[worker.name] = now + grace_period
}

// The worker leaves at once. A loss that it has reported still counts, if another is connected.
pub fn Run.time_out(edit self, worker: Worker) {
  claim @is_full == old @is_full
  claim if is_last(old self, worker) {
    has_no_job(self) and identical(@schedule, old @schedule)
  } else if (old self).is_connected(worker) {
    not @is_live(worker.name)
      and keeps_others(old self, self, worker.name)
      and keeps_wait(old self, self)
      and settles(old @schedule, old @losses, self)
  } else {
    identical(self, old self)
  }

  if not @is_connected(worker) { return }
  if @connected.size == 1 { return @forget_job() }

  has_started = @has_started()
  @connected.swap_remove(worker.name)
  @awaited.remove(worker.name)
  end_step_if_complete(edit @schedule, edit @losses, edit @awaited, @connected, @away, has_started)
}

// The whole job has gone, and may come back. So the run waits for it as it would after a restart.
fn Run.forget_job(edit self) {
  @connected.clear()
  @away.clear()
  @awaited = Names.new()
  @losses = Losses.new()
  @starters.clear()
  @wait_deadline = none
  @has_given_up = false
}

// When `pass_time` next has something to do, which may be in the distant future.
pub fn Run.next_deadline(self) -> MonotonicTime {
  claim every _, deadline in @away { result <= deadline }
  claim if @wait_deadline is some(deadline) { result <= deadline }

  var earliest = @wait_deadline else MonotonicTime.distant_future()
  for _, deadline in @away { earliest = min(earliest, deadline) }

  earliest
}

// The workers whose grace period is over leave, and losses that they reported still count. If the
// wait for `starting_workers` has run out, it's given up, but live workers are still awaited.
pub fn Run.pass_time(edit self, now: MonotonicTime) {
  claim drops_overdue(old self, self, now) and ends_overdue_wait(old self, self, now)
  claim settles(old @schedule, old @losses, self) and @is_full == old @is_full

  var has_started = @has_started()
  if @wait_deadline is some(deadline) and deadline <= now {
    @wait_deadline = none
    @has_given_up = true
    has_started = true
  }

  remove_overdue(edit @away, edit @awaited, now)
  end_step_if_complete(edit @schedule, edit @losses, edit @awaited, @connected, @away, has_started)
}

// This does nothing in a step that already has a loss, so that the rest of its reports are taken.
pub fn Run.mark_full(edit self) {
  claim @is_full == ((old @losses).count() == 0)
  claim identical(@schedule, old @schedule) and identical(@losses, old @losses)
  claim keeps_workers(old self, self)

  if @losses.count() == 0 { @is_full = true }
}

fn remove_overdue(edit away: Map<Text, MonotonicTime>, edit awaited: Names, now: MonotonicTime) {
  claim every name: Text {
    if is_overdue(old away, name, now) {
      not away.has(name) and not awaited.has(name)
    } else {
      away.get(name) == (old away).get(name) and awaited.has(name) == (old awaited).has(name)
    }
  }

  for name, deadline in away {
    invariant every other: Text {
      awaited.has(other)
        == ((old awaited).has(other) and (_rest.has(other) or not is_overdue(away, other, now)))
    }

    if deadline <= now { awaited.remove(name) }
  }

  away.retain((_, deadline) => now < deadline)
}

// This takes a Run's fields, since the Run's claims don't hold until it has returned.
fn end_step_if_complete(
  edit schedule: Schedule,
  edit losses: Losses,
  edit awaited: Names,
  connected: Map<Text, u64>,
  away: Map<Text, MonotonicTime>,
  has_started: Bool,
) {
  if not has_started or not awaited.is_empty() or losses.count() == 0 { return }

  schedule.end_step(losses.mean(), losses.count())
  losses = Losses.new()
  awaited = live_names(connected, away)
}

fn live_names(connected: Map<Text, u64>, away: Map<Text, MonotonicTime>) -> Names {
  claim every name: Text { result.has(name) == (connected.has(name) or away.has(name)) }

  var names = Names.of(connected.keys())
  for name, _ in away { names.add(name) }

  names
}
