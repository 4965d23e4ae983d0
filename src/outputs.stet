// Decides which of the output's bytes are this run's, by what the journal knows of it.
import error
import io
import system
import ./fingerprint
import ./journal { Journal, nanos_of }
import ./lines { Lines }

// An output that's modified later than this after the journal may be another run's.
pub const grace_seconds = 10

pub fn lines_of_run(output: io.File, history: Journal) -> Lines {
  Lines.of(output, history.beginning.output_start, end_of_run(history))
}

// Another run's output may have taken its name. This comes after the search, to cover that too.
pub fn check_hash(output: io.File, history: Journal) {
  original = history.ending?.output_sha256 else return
  now = fingerprint.sha256_between(output, history.beginning.output_start, end_of_run(history))
  if now != original {
    fail error.other("{history.beginning.output} no longer holds what this run wrote")
  }
}

// If the journal has no hash of this run's lines, only the output's time can show that they're
// another run's. /dev/null, which stands in for one that was never made, has none.
pub fn needs_vouching(history: Journal, output: system.Stat) -> Bool {
  is_in_doubt = match history.ending {
    some(ending) if ending.output_size is none => size_seen(history) > 0
    some(ending) => ending.output_sha256 is none
    none => true
  }

  delay = nanos_of(output.modified) - nanos_of(history.last_written)
  is_in_doubt and output.kind is :file and delay > grace_seconds * 1_000_000_000
}

// What comes after this offset isn't from this run.
fn end_of_run(history: Journal) -> Size {
  ending = history.ending else return system.no_limit
  ending.output_size else size_seen(history)
}

// The size that the output is known to have reached.
pub fn size_seen(history: Journal) -> Size {
  sampled = history.trail.longest_output
  max(max(history.ending?.output_size else 0, sampled), history.beginning.output_start)
}
