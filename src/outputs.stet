// Decides which of the output's bytes are this run's, by what the journal knows of it.
import error
import io
import system
import ./fingerprint
import ./journal { Journal, nanos_of }

// An output that's modified later than this after the journal may be another run's.
const grace_seconds = 10

// An importer may die before it makes its output. But if there was one, it has been moved.
pub fn open(path: Path, history: Journal) -> io.File {
  io.open(path) catch e {
    if e.reason is not :missing or size_seen(history) > 0 { fail e }
    io.open("/dev/null")
  }
}

// Another run's output may have taken its name. This comes after the search, to cover that too.
pub fn check_hash(output: io.File, history: Journal) {
  original = history.ending?.output_sha256 else return
  now = fingerprint.sha256_between(output, history.beginning.output_start, end_of_run(history))
  if now != original {
    fail error.other("{history.beginning.output} no longer holds what this run wrote")
  }
}

// Refuses a late output, unless the operator trusts it. Returns whether that trust was needed.
pub fn check_time(output: io.File, history: Journal, is_trusted: Bool) -> Bool {
  is_late = needs_vouching(history, output.stat())
  if is_late and not is_trusted {
    fail error.other(
      "{history.beginning.output} was modified more than {grace_seconds} seconds after the journal, so it may be another run's. If its lines are this run's, divide with --trust-output"
    )
  }

  is_late
}

// If the journal has no hash of this run's lines, only the output's time can show that they're
// another run's. /dev/null, which stands in for one that was never made, has none.
fn needs_vouching(history: Journal, output: system.Stat) -> Bool {
  is_in_doubt = match history.ending {
    some(ending) if ending.output_size is none => size_seen(history) > 0
    some(ending) => ending.output_sha256 is none
    none => true
  }

  delay = nanos_of(output.modified) - nanos_of(history.last_written)
  is_in_doubt and output.kind is :file and delay > grace_seconds * 1_000_000_000
}

// What comes after this offset isn't from this run.
pub fn end_of_run(history: Journal) -> Size {
  ending = history.ending else return system.no_limit
  ending.output_size else size_seen(history)
}

// The size that the output is known to have reached.
pub fn size_seen(history: Journal) -> Size {
  sampled = history.trail.longest_output
  max(max(history.ending?.output_size else 0, sampled), history.beginning.output_start)
}
