import ./schedule { Settings }

// Any step that doesn't improve halves the rate.
const settings = Settings {
  first_rate: 8.0,
  floor: 0.0,
  factor: 0.5,
  threshold: 0.0,
  patience: 1,
  cooldown: 0,
}

const ann = Worker { name: "ann", session: 1 }
const bo = Worker { name: "bo", session: 2 }
const cy = Worker { name: "cy", session: 3 }

fn run_with(workers: [Worker], starting_workers: WorkerCount = 1) -> Run {
  var run = Run.new(Schedule.new(settings), starting_workers, 10m)
  for worker in workers { run.join(worker, dawn) }
  run
}

const dawn = MonotonicTime.distant_past()

// The worker's connection ends, and it doesn't come back in time.
fn Run.leave(edit self, worker: Worker) {
  @disconnect(worker, dawn)
  @pass_time(dawn + 3s)
}

fn Run.means(self) -> List<F64> { @schedule.history.map(step => step.loss) }

test "a step ends with the mean, once every live worker has reported" {
  var run = run_with([ann, bo])
  run.report(ann, 1, 1.0)
  expect run.means() == []
  run.report(bo, 1, 3.0)
  expect run.means() == [2.0] and run.awaited.count() == 2
}

test "only step 1 waits for the starting number of workers" {
  var run = run_with([ann], starting_workers: 2)
  run.report(ann, 1, 1.0)
  expect run.means() == []
  run.join(bo, dawn)
  run.report(bo, 1, 3.0)
  run.leave(bo)
  run.report(ann, 2, 5.0)
  expect run.means() == [2.0, 5.0]
}

test "a worker that leaves isn't waited for, and what it reported still counts" {
  var run = run_with([ann, bo, cy])
  run.report(ann, 1, 1.0)
  run.leave(ann)
  run.report(bo, 1, 3.0)
  run.leave(cy)
  expect run.means() == [2.0]

  run.leave(bo)
  expect run.means() == [2.0]
}

test "a report that's sent again changes nothing, before or after its step ends" {
  var run = run_with([ann, bo])
  run.report(ann, 1, 1.0)
  run.leave(ann)
  run.join(ann, dawn)
  run.report(ann, 1, 100.0)
  run.report(bo, 1, 3.0)
  run.report(ann, 1, 100.0)
  expect run.means() == [2.0] and run.losses.count() == 0
}

test "a second session can't take a name, report under it or release it" {
  var run = run_with([ann])
  other = Worker { ..ann, session: 9 }
  expect run.join(other, dawn) fails :name_taken
  expect run.report(other, 1, 1.0) fails :not_joined
  run.leave(other)
  expect run.is_connected(ann)
}

test "a report can't run ahead of the open step" {
  var run = run_with([ann])
  expect run.report(ann, 2, 1.0) fails :future_step
}

test "workers that reported and left count toward the limit, and may come back" {
  var run = run_with([ann, bo])
  run.report(bo, 1, 1.0)
  run.leave(bo)
  for index in 2..max_workers {
    run.join(Worker { name: "worker-{index}", session: 0 }, dawn)
  }

  expect run.join(cy, dawn) fails :too_many_workers
  expect run.join(bo, dawn) succeeds
}

test "a worker that's away keeps its place in a step that has no room for another" {
  var run = run_with([ann, bo])
  run.disconnect(bo, dawn)
  for index in 2..max_workers {
    run.join(Worker { name: "worker-{index}", session: 0 }, dawn)
  }

  expect run.join(cy, dawn) fails :too_many_workers
  expect run.join(Worker { ..bo, session: 9 }, dawn) succeeds
}

test "each worker that's away has its own three seconds" {
  var run = run_with([ann, bo, cy])
  run.report(ann, 1, 1.0)
  run.disconnect(bo, dawn)
  run.disconnect(cy, dawn + 1s)
  expect run.next_deadline() == dawn + 3s
  run.pass_time(dawn + 4s - 1us)
  expect run.means() == [] and run.next_deadline() == dawn + 4s
  run.pass_time(dawn + 4s)
  expect run.means() == [1.0] and run.next_deadline() == MonotonicTime.distant_future()
}

test "a session that was refused isn't the last worker to go" {
  var run = run_with([ann], starting_workers: 2)
  run.report(ann, 1, 1.0)
  run.disconnect(Worker { ..ann, session: 9 }, dawn)
  run.time_out(bo)
  expect run.is_connected(ann) and run.losses.count() == 1
}

test "a run that's short of memory finishes the step that it has begun, and takes no other" {
  var run = run_with([ann, bo])
  run.report(ann, 1, 1.0)
  run.mark_full()
  run.report(bo, 1, 3.0)

  run.mark_full()
  expect run.report(ann, 2, 1.0) fails :out_of_memory
  run.leave(ann)
  expect run.report(bo, 2, 3.0) fails :out_of_memory
  expect run.report(bo, 1, 3.0) succeeds
  expect run.means() == [2.0]
}

test "the order of the reports doesn't decide a cut" {
  workers = [ann, bo, cy]
  reported = [0.1, 0.2, 0.3]
  order = each([0, 1, 2], [0, 2, 1], [1, 0, 2], [1, 2, 0], [2, 0, 1], [2, 1, 0])

  // If they were added as they arrived, some orders would make step 2 improve by a rounding error.
  var run = run_with(workers)
  for index in 0..3 { run.report(workers[index], 1, reported[index]) }
  for index in order { run.report(workers[index], 2, reported[index]) }
  expect run.schedule.rate_for(3) == 4.0
}

type Start = join_and_stay | join_and_leave
type Finish = report | report_and_leave | leave
type Fates = List<(Start, Finish)> where 1 <= it.size <= 6

test "once the whole job has joined, step 1 waits only for those that are still there" (
  fates: Fates,
) {
  workers = List.filled_by(fates.size, i => Worker { name: "worker-{i}", session: 0 })

  // ann stays throughout, or the job could go as a whole.
  var run = run_with([ann], starting_workers: fates.size + 1), report_count = 1
  run.report(ann, 1, 1.0)
  for index, (start, _) in fates {
    run.join(workers[index], dawn)
    if start is :join_and_leave { run.leave(workers[index]) }
  }

  for index, (start, finish) in fates {
    if start is :join_and_leave { continue }
    expect run.means() == []
    if finish is not :leave {
      run.report(workers[index], 1, 1.0)
      report_count += 1
    }

    if finish is not :report { run.leave(workers[index]) }
  }

  counts = run.schedule.history.map(step => step.worker_count)
  expect counts == [report_count]
}

test "a worker that joins again doesn't stand in for one that hasn't come" {
  var run = run_with([ann, bo], starting_workers: 3)
  run.report(bo, 1, 1.0)
  run.leave(ann)
  run.join(Worker { ..ann, session: 9 }, dawn)
  run.report(Worker { ..ann, session: 9 }, 1, 1.0)
  expect run.means() == []
}
