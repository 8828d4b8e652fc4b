// The one task that owns the run. Connections reach it through a mailbox, and it answers their
// requests one at a time, without ever waiting for a worker.
must only panic explicitly  // A panic here would end the server, and the run with it.

import io
import tasks
import server/listener
import server/mailbox
import ./journal { Journal }
import ./memory
import ./schedule { Rate, Step, StepNumber }
import ./training {
  Refusal, Run, Worker, counts_starter, drops_overdue, ends_overdue_wait, has_no_job, is_last,
  keeps_others, keeps_rates, keeps_record, keeps_wait, keeps_workers, settles, stays_full,
  times_wait, with_loss,
}

// A status names only this many of the workers that the open step is waiting for.
const max_names_shown = 10

// The history is read a page at a time, so that an operator doesn't hold up the workers.
pub const page_size = 256

// If the server was paused across a deadline, joins that came in time may still be unread. So they
// get this long to go first.
const catch_up_time = 10ms

pub shared port Owner = mailbox.Mailbox<Request, Reply>

pub type Request =
  | join(Worker, step: StepNumber?, now: MonotonicTime)  // With no step, it starts at the open one.
  | report(Worker, step: StepNumber, loss: F64)
  | disconnect(Worker, now: MonotonicTime)
  | time_out(Worker)
  | pass_time(now: MonotonicTime)
  | rate(StepNumber)
  | status
  | history(first: StepNumber, last: StepNumber)

pub type Reply =
  | done
  | rate(StepNumber, Rate)
  | status(Status)
  | history(first: StepNumber, steps: List<Step>)
  | refused(Refusal)

pub data Status {
  step: StepNumber,
  rate: Rate,
  best: F64?,
  live_count: Size,
  report_count: Size,
  awaited: List<Text>,
}

// The owner publishes its progress here, so that a connection can wait for a step to end while it
// also watches its socket, and `keep_time` for the next deadline.
pub shared port Progress = StepCounter { ended_steps, publish, next_deadline, publish_deadline }
pub const step_ended = tasks.Notify.new()
const deadline_moved = tasks.Notify.new()

pub data StepCounter { count: Size, deadline: MonotonicTime = MonotonicTime.distant_future() }

fn StepCounter.ended_steps(self) -> Size { @count }

fn StepCounter.publish(edit self, count: Size) {
  if count == @count { return }
  @count = count
  step_ended.wake_all()
}

fn StepCounter.next_deadline(self) -> MonotonicTime { @deadline }

fn StepCounter.publish_deadline(edit self, deadline: MonotonicTime) {
  if deadline == @deadline { return }
  @deadline = deadline
  deadline_moved.wake_all()
}

// Tells the owner the time whenever one of the run's deadlines has passed. A shutdown keeps out the
// workers that the run is waiting for, so once one has begun, their time doesn't run out.
pub fn keep_time() {
  while tasks.may_wait() {
    (now, deadline) = (Clock.monotonic(), Progress.next_deadline())
    if now < deadline {
      _ = deadline_moved.wait_until(deadline - now, () => Progress.next_deadline() != deadline)
      continue
    }

    if tasks.sleep(catch_up_time) is not :woke or listener.is_stopping() { return }
    _ = mailbox.call(Owner, :pass_time(now)) catch _ { return }  // The server is stopping.
  }
}

// Answers requests until the task is canceled.
pub fn serve(edit run: Run, edit journal: Journal?) {
  mailbox.serve(Owner, request => handle(edit run, edit journal, request))
}

fn handle(edit run: Run, edit journal: Journal?, request: Request) -> Reply {
  claim before Run.mark_full(_) { last has_room(_) returned false }

  // Every step that has ended is saved before a waiting worker is woken, and before any reply.
  claim before Progress.publish(count) {
    (old journal) is none or (last Journal.save(_, history) returned _ and count == history.size)
  }

  claim has_saved(journal, run.schedule.history.size)
    and (journal is none) == ((old journal) is none)

  if request is :report(_, _, _) and not has_room(run) { run.mark_full() }
  reply = answer(edit run, request) catch refusal { Reply.refused(refusal) }
  if edit journal is some(opened) { save_or_quit(edit opened, run) }
  Progress.publish(run.schedule.history.size)
  Progress.publish_deadline(run.next_deadline())
  reply
}

spec fn has_saved(journal: Journal?, steps: Int) -> Bool {
  if journal is some(opened) { opened.saved_steps >= steps }
}

// Any later reply could show a step that wasn't saved, so the server can't go on without it.
fn save_or_quit(edit journal: Journal, run: Run) {
  journal.save(run.schedule.history) catch e {
    tasks.quit(io.report(1, "error: can't save step {journal.saved_steps + 1}: {e}"))
  }
}

fn answer(edit run: Run, request: Request) -> Reply fails Refusal {
  // Whoever asks, and however, a step's rate is the one in the schedule.
  claim if succeeds and result is :rate(step, rate) { run.schedule.rate_for(step) == rate }

  // The rate is for the step that was asked for, and is refused only if it isn't decided yet.
  claim if request is :rate(asked) {
    if asked <= run.schedule.open_step() {
      succeeds and result is :rate(step, _) and step == asked
    } else {
      fails Refusal.future_step
    }
  }

  claim if request is :join(_, asked, _) and succeeds {
    result is :rate(step, _) and step == (asked else run.schedule.open_step())
  }

  claim if request is :join(_, some(asked), _) and asked > (old run).schedule.open_step() {
    fails Refusal.future_step
  }

  claim if request is :history(first, last) {
    succeeds
      and result is :history(start, steps)
      and start == first
      and identical(steps, page_of(run.schedule.history, first, last))
  }

  // No request changes what has been decided, and one that's refused changes nothing at all.
  claim keeps_rates(old run.schedule, run.schedule) and keeps_record(old run, run)
  claim if fails { identical(run, old run) }
  claim if succeeds { does_as_asked(old run, request, run) }

  // A refused worker is dropped, so the others' losses would then end the step without its own.
  claim if fails Refusal.out_of_memory { run.is_full and run.losses.count() == 0 }
  claim stays_full(old run, run) and run.is_full == old run.is_full

  // No step ends without a worker that's there or may yet come back, or when nobody is connected.
  claim if run.schedule.history.size > (old run).schedule.history.size {
    not run.connected.is_empty() and every name: Text { is_accounted_for(old run, request, name) }
  }

  // A request is never refused without a cause.
  claim if fails {
    match request {
      :join(worker, step, _) => run.connected.has(worker.name)
        or (step is some(asked) and asked > run.schedule.open_step())
        or (not run.away.has(worker.name)
          and run.awaited.count() + run.losses.count() >= training.max_workers)
      :report(worker, step, _) => not run.is_connected(worker)
        or step > run.schedule.open_step()
        or (step == run.schedule.open_step() and run.is_full)
      :rate(step) => step > run.schedule.open_step()
      :disconnect(_, _) | :time_out(_) | :pass_time(_) | :status | :history(_, _) => false
    }
  }

  match request {
    :join(worker, asked, now) => {
      step = asked else run.schedule.open_step()
      rate = run.schedule.rate_for(step) else fail Refusal.future_step
      run.join(worker, now)
      :rate(step, rate)
    }
    :report(worker, step, loss) => {
      run.report(worker, step, loss)
      :done
    }
    :disconnect(worker, now) => {
      run.disconnect(worker, now)
      :done
    }
    :time_out(worker) => {
      run.time_out(worker)
      :done
    }
    :pass_time(now) => {
      run.pass_time(now)
      :done
    }
    :rate(step) => :rate(step, run.schedule.rate_for(step) else fail Refusal.future_step)
    :status => :status(status_of(run))
    :history(first, last) => :history(first, page_of(run.schedule.history, first, last))
  }
}

// Says that the request did what it asks for, and nothing else.
spec fn does_as_asked(before: Run, request: Request, after: Run) -> Bool {
  match request {
    :join(worker, _, now) => after.is_connected(worker)
      and not before.connected.has(worker.name)
      and counts_starter(before, after, worker.name)
      and times_wait(before, after, now)
      and keeps_others(before, after, worker.name)
      and identical(after.schedule, before.schedule)
      and identical(after.losses, before.losses)
    :report(worker, step, loss) if step == before.schedule.open_step() => before.is_connected(
      worker
    )
      and keeps_workers(before, after)
      and settles(before.schedule, with_loss(before.losses, worker.name, loss), after)
    :disconnect(worker, _) | :time_out(worker) if is_last(before, worker) =>
      has_no_job(after) and identical(after.schedule, before.schedule)
    :disconnect(worker, now) if before.is_connected(worker) => after.away.get(worker.name)
        == now + 3s
      and keeps_others(before, after, worker.name)
      and keeps_wait(before, after)
      and identical(after.schedule, before.schedule)
      and identical(after.losses, before.losses)
    :time_out(worker) if before.is_connected(worker) => not after.is_live(worker.name)
      and keeps_others(before, after, worker.name)
      and keeps_wait(before, after)
      and settles(before.schedule, before.losses, after)
    :pass_time(now) => drops_overdue(before, after, now)
      and ends_overdue_wait(before, after, now)
      and settles(before.schedule, before.losses, after)
    else => identical(after, before)
  }
}

// Says that a step which this request ends won't wrongly lack this name's loss. Either the step has
// it, or the worker has timed out, has used up its time away, or isn't there at all.
spec fn is_accounted_for(before: Run, request: Request, name: Str) -> Bool {
  before.losses.has(name) or not before.is_live(name) or match request {
    :report(worker, _, _) | :time_out(worker) => worker.name == name
    :pass_time(now) => before.away.get(name) is some(deadline) and deadline <= now
    else => false
  }
}

// With any step the history may have to move, and then it needs room for a second copy.
fn has_room(run: Run) -> Bool { memory.has_room_for(run.schedule.history.size) }

fn status_of(run: Run) -> Status {
  Status {
    step: run.schedule.open_step(),
    rate: run.schedule.rate,
    best: run.schedule.best,
    live_count: run.connected.size + run.away.size,
    report_count: run.losses.count(),
    awaited: run.awaited.first(max_names_shown),
  }
}

// Returns the steps from `first` to `last` that have ended, or as many of them as fit in a page.
fn page_of(history: [Step], first: StepNumber, last: StepNumber) -> List<Step> {
  claim result.size == max(min(min(last, history.size) - first + 1, page_size), 0)
  claim every index, step in result { identical(step, history[first - 1 + index]) }

  end = min(last, history.size)
  if first > end { return [] }
  copy history[first - 1..end].first_items(page_size)
}
