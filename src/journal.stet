// The run on disk: a log of its settings, and then of each step that has ended. The rest of the
// schedule follows from those, so a restart ends the same steps again.
must only panic explicitly  // The owner runs this, and a panic there would end the server.

import bytes { Bytes }
import crc
import error
import io
import server/wal
import ./memory
import ./schedule { Schedule, Settings, Step }

const log_name = "run"

// The log takes any damage that reaches its end for a write that a crash cut short, however many
// steps that loses. So this file notes how many it has at least. It's never synced, since a note
// that's old or unreadable only tells less.
const note_name = "run.count"

type Entry = settings(Settings) | step(loss: F64, worker_count: Size)
Entry is Bytes { is_saved = true }

pub unique type Journal {
  lock: io.Lock,
  log: wal.BlockingLog,
  note: io.File,
  pub readonly saved_steps: Size,
}

// The folder has a run with these settings, which aren't the ones that were given.
pub data OtherSettings { saved: Settings }

// Returns the folder's run, or begins one with these settings if it has none.
pub fn open(folder: Path, settings: Settings) -> (Journal, Schedule) {
  claim before wal.open_blocking(_, _, _) { io.Folder.lock returned _ and check returned _ }
  claim if succeeds { result.0.saved_steps == result.1.history.size }

  io.make_folders(folder)
  lock = io.Folder.open_to_edit(folder).lock(0s) catch io.Error { reason: :busy, .. } {
    fail error.other("another server is using it")
  }

  // Opening the log may repair its end, so every reason to refuse the run is looked for first.
  saved = survey(folder)
  check(saved, read_note(folder), settings)

  var restored = Schedule.new(saved.settings else settings)
  restored.reserve(saved.step_count)
  var log = wal.open_blocking(folder, log_name, record => replay(edit restored, record))
  if not log.is_ok() { fail error.other("the disk has no room to recover it") }

  note = io.open_to_write("{folder}/{note_name}")
  if saved.settings is none { log.append(bytes.encode(Entry.settings(settings))) }
  (Journal { lock, log, note, saved_steps: restored.history.size }, restored)
}

// What the log holds. It has no settings until a run has begun.
data Survey { settings: Settings? = none, step_count: Size = 0 }

fn survey(folder: Path) -> Survey {
  var saved = Survey {}
  wal.read(folder, log_name, record => saved.add(record)) catch e {
    if e.cause is not :missing { fail e }
    if has_written_log(folder) {
      fail error.other("it's damaged: one of its log's files is gone")
    }
  }

  saved
}

// A log is two files, and reads as missing if either is. But opening it would replay the other,
// with settings that weren't checked. A crash during the first start can only leave that one empty.
fn has_written_log(folder: Path) -> Bool {
  [0, 1].any(half => io.stat("{folder}/{log_name}.{half}") is some(file) and file.size > 0)
}

// Returns false for a record that can't come next.
fn Survey.add(edit self, record: [u8]) -> Bool {
  match bytes.try_decode<Entry>(record) {
    some(:settings(settings)) if @settings is none => @settings = settings
    some(:step(_, _)) if @settings is not none => @step_count += 1
    else => return false
  }

  true
}

fn check(saved: Survey, noted: u64?, given: Settings) {
  claim if succeeds and saved.settings is some(settings) { settings == given }

  if noted is some(count) and saved.step_count < count {
    fail error.other("it's damaged: {count} steps were saved, and {saved.step_count} are left")
  }

  if saved.settings is some(settings) and settings != given {
    fail OtherSettings { saved: settings }
  }

  if not memory.has_room_for(saved.step_count) {
    fail error.other("its {saved.step_count} steps don't fit in memory")
  }
}

fn record_of(step: Step) -> List<u8> { bytes.encode(Entry.step(step.loss, step.worker_count)) }

pub proof fn step_reads_back(step: Step) {
  claim bytes.try_decode<Entry>(record_of(step)) is some(:step(loss, worker_count))
    and identical(loss, step.loss)
    and worker_count == step.worker_count
}

// Returns false for a record that can't be read.
fn replay(edit restored: Schedule, record: [u8]) -> Bool {
  claim if bytes.try_decode<Entry>(record) is some(:step(loss, worker_count)) {
    restored.history.last() is some(step)
      and identical(restored.history, (old restored).history + [step])
      and identical(step.loss, loss)
      and step.worker_count == worker_count
  } else {
    identical(restored, old restored)
  }

  entry = bytes.try_decode<Entry>(record) else return false
  if entry is :step(loss, worker_count) { restored.end_step(loss, worker_count) }
  true
}

// Saves the steps that are new in `history`, and returns once they'd survive a power failure.
pub fn Journal.save(edit self, history: [Step]) fails error.Error {
  // Each new step is appended once, in order, and only counts as saved if that succeeded.
  claim before wal.BlockingLog.append(_, record) {
    history.get(old @saved_steps + wal.BlockingLog.append.calls.size) is some(step)
      and record == record_of(step)
  }

  claim if succeeds {
    @saved_steps == max(old @saved_steps, history.size)
      and wal.BlockingLog.append.calls.size == @saved_steps - old @saved_steps
      and wal.BlockingLog.append never failed
  }

  while history.get(@saved_steps) is some(step) {
    @write_note() catch e { fail e.error() }
    @log.append(record_of(step))
    @saved_steps += 1
  }
}

// A save notes the steps before its own. At a shutdown, call this to have the last one noted too.
pub fn Journal.write_note(self) { @note.write_at(0, note_of(u64(@saved_steps))) }

fn note_of(count: u64) -> List<u8> {
  concat([count.le_bytes(), crc.crc32(0, count.le_bytes()).le_bytes()])
}

// Returns none if there's no note, or if a power failure has spoiled it.
fn read_note(folder: Path) -> u64? {
  note = io.read("{folder}/{note_name}") catch io.Error { reason: :missing, .. } { return none }
  count = try note.le64(0)
  if note.starts_with(note_of(count)) { count } else { none }
}
