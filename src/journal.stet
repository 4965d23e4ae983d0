// The journal has a line for each entry: a CRC-32 in hex, a space, and the entry as JSON.
import crc
import file_details
import io
import json { Json }
import system { FileTime }
import ./fingerprint { Fingerprint }
import ./positions { Sample, Trail }

// All that's needed to divide the records later. Both paths are absolute.
pub data Beginning {
  input: Text,
  input_key: Text,
  header_lines: Size,
  fingerprint: Fingerprint,
  output: Text,
  output_key: Text,
  output_start: Size,  // What comes before this offset is from an earlier run.
}

pub type Fate = exited(Int) | killed(Int)

pub data Ending {
  fate: Fate,
  total_read: Size?,  // the final count for `Sample.bytes_read`, if Linux gave one
  // What comes after this offset is from a later run. It's none if the file was missing.
  output_size: Size?,
  output_sha256: Text? = none,  // of this run's part of the output, if that was safely on disk
}

type Entry = began(Beginning) | sample(Sample) | input_changed | ended(Ending)

Entry is Json {
  is_saved = true
  tag = :member("entry")
}

pub data Journal {
  beginning: Beginning,
  trail: Trail,
  last_written: FileTime,
  has_seen_output: Bool,            // The output held something, at the beginning or in any sample.
  ending: Ending? = none,           // none if the watcher didn't outlive the importer
  has_input_changed: Bool = false,  // It may have been put back since.
  damaged_lines: Int = 0,
}

pub data Unreadable {}

// Fails with `exists` if there's a journal already.
pub fn begin(path: Path, beginning: Beginning) { io.save_new(path, line_of(:began(beginning))) }

// The sample survives a kill at once, and a power cut after the next `sync`.
pub fn add_sample(path: Path, sample: Sample) {
  file_details.append(path, line_of(:sample(sample)), 0o666)
}

pub fn sync(path: Path) { io.sync(path) }

pub fn add_input_change(path: Path) { io.append_lines(path, line_of(:input_changed)) }

pub fn end(path: Path, ending: Ending) { io.append_lines(path, line_of(:ended(ending))) }

// Damaged lines are counted and left out, as if the watcher had missed what they said.
pub fn load(path: Path) -> Journal {
  file = io.open(path)
  var lines = file.reader()
  first = lines.read_line() else fail Unreadable {}
  some(:began(beginning)) = entry_of(first) else fail Unreadable {}
  var journal = Journal {
    beginning,
    trail: Trail.new(),
    last_written: file.stat().modified,
    has_seen_output: beginning.output_start > 0,
  }

  lines.each_line(line => match entry_of(line) {
    some(:sample(sample)) => {
      journal.trail.add(sample)
      if sample.output > 0 { journal.has_seen_output = true }
    }
    some(:input_changed) => journal.has_input_changed = true
    some(:ended(ending)) => journal.ending = ending
    some(:began(_)) => fail Unreadable {}
    none => journal.damaged_lines += 1
  })

  journal
}

fn line_of(entry: Entry) -> Text {
  body = json.encode(entry)
  "{checksum(body)} {body}\n"
}

fn entry_of(line: [u8]) -> Entry? {
  (stated, some(body)) = line.cut(' ') else return none
  if stated != checksum(body).bytes { return none }
  json.try_decode<Entry>(try body.utf8())
}

fn checksum(body: [u8]) -> Text { crc.crc32(0, body).hex(8) }
