// Journals the importer's offsets until it ends.
import io
import sockets
import tasks
import ./fingerprint { Fingerprint }
import ./importer { Importer }
import ./journal { Ending, Writer }
import ./positions { Sample }
import ./proc { FileId }

// Samples start this close together, and slow down to the operator's interval, so that even an
// importer that dies early has been seen.
const first_pause = 1ms

const sync_interval = 1s

pub data Watched {
  input: Path,
  input_id: FileId,
  fingerprint: Fingerprint,
  output: Path,
  output_start: Size,
  interval: Duration,
}

type InputChange = unseen | seen | noted

type Watcher {
  watched: Watched,
  latest: Sample? = none,
  is_latest_repeated: Bool = false,
  unsynced_since: MonotonicTime? = none,
  loses_counts: Bool = false,
  input_change: InputChange = :unseen,
  warnings: Set<Text> = Set(),
}

// A signal from `signals` is passed on to the importer, and the watch goes on until that has ended.
pub fn follow(
  take importer: Importer,
  watched: Watched,
  edit writer: Writer,
  signals: sockets.SignalQueue,
) {
  var watcher = Watcher { watched }, pause = first_pause
  while not importer.has_ended() {
    // Failing here would kill the import, and a missed sample only makes the reach less exact.
    watcher.take_sample(importer.root, edit writer) catch e {
      watcher.warn("a sample was lost: {e}")
    }

    watcher.check_input(edit writer) catch e { watcher.warn("a check of the input was lost: {e}") }
    (_, signal) = tasks.race(() => importer.wait(pause), () => signals.next())
    if signal is some(received) { importer.send(received) }
    pause = min(pause * 2, watched.interval)
  }

  (fate, total_read) = importer.reap()
  watcher.note_input_change(edit writer)
  output_size = size_of(watched.output)
  writer.end(Ending {
    fate,
    total_read: if watcher.loses_counts { none } else { total_read },
    output_size,
    output_sha256: if output_size is some(end) { watcher.hash_output(end) } else { none },
  })
}

// Returns none if the file is missing.
pub fn size_of(path: Path) -> Size? { Size.of((try io.stat(path)).size) }

fn Watcher.take_sample(edit self, root: Int, edit writer: Writer) {
  observation = proc.observe(root, @watched.input_id, @watched.output)
  if observation.loses_counts { @loses_counts = true }
  if observation.is_stopped {
    @warn("the importer is paused. If it wants a password, give it one without the terminal")
  }

  @record(observation.sample, edit writer)
  if @unsynced_since is some(since) and Clock.monotonic() - since >= sync_interval {
    writer.sync()
    @unsynced_since = none
  }
}

// The importer may read a change that's undone before the records are divided.
fn Watcher.check_input(edit self, edit writer: Writer) {
  if @input_change is :unseen
      and io.stat(@watched.input) is some(stat)
      and not @watched.fingerprint.fits(stat) {
    @warn("the input has changed, so this run will get no resume file")
    @input_change = :seen
  }

  @note_input_change(edit writer)
}

// If this fails, it's tried again, even if the input has been put back by then.
fn Watcher.note_input_change(edit self, edit writer: Writer) {
  if @input_change is not :seen { return }
  writer.add_input_change()
  @input_change = :noted
}

// An idle importer's sample is written just twice, since a reach needs two, and more add nothing.
fn Watcher.record(edit self, sample: Sample, edit writer: Writer) {
  is_repeat = @latest == sample
  if is_repeat and @is_latest_repeated { return }
  if @unsynced_since is none { @unsynced_since = Clock.monotonic() }
  writer.add_sample(sample) catch e {
    @warn("a sample was lost: {e}")
    return  // It may have been parked, so the caller still has to sync.
  }

  (@latest, @is_latest_repeated) = (sample, is_repeat)
}

// The output is synced first, or a power cut could make it look like another run's.
fn Watcher.hash_output(edit self, end: Size) -> Text? {
  {
    io.sync(@watched.output)
    fingerprint.sha256_between(io.open(@watched.output), @watched.output_start, end)
  } catch e {
    @warn("a later change to the output won't be noticed: {e}")
    none
  }
}

fn Watcher.warn(edit self, message: Str) {
  if @warnings.has(message) { return }
  @warnings.add(message)
  io.print_error("resume-import: {message}")
}
