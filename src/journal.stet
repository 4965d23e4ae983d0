// The journal has a line for each entry: a CRC-32 in hex, a space, and the entry as JSON. After
// the last line comes a run of spaces, which keeps room for the entries that mustn't be lost.
import crc
import io
import json { Json }
import system { FileTime }
import ./fingerprint { Fingerprint }
import ./positions { Abridgment, Sample, Trail }

// All that's needed to divide the records later. Both paths are absolute.
pub data Beginning {
  input: Text,
  input_key: Text,
  header_lines: Size,
  fingerprint: Fingerprint,
  output: Text,
  output_key: Text,
  output_start: Size,  // What comes before this offset is from an earlier run.
  rejected_key: Text? = none,
}

pub type Fate = exited(Int) | killed(Int)

pub data Ending {
  fate: Fate,
  total_read: Size?,  // the final count for `Sample.bytes_read`, if Linux gave one
  // What comes after this offset is from a later run. It's none if the file was missing.
  output_size: Size?,
  output_sha256: Text? = none,     // of this run's part of the output, if that was safely on disk
  abridgment: Abridgment? = none,  // `Writer.end` adds this if samples were lost.
}

type Entry = began(Beginning) | sample(Sample) | input_changed | ended(Ending)

Entry is Json {
  is_saved = true
  tag = :member("entry")
}

pub data Journal {
  beginning: Beginning,
  trail: Trail,
  last_written: FileTime,
  ending: Ending? = none,           // none if the watcher didn't outlive the importer
  has_input_changed: Bool = false,  // It may have been put back since.
  damaged_lines: Int = 0,
}

// For comparing a file's time with `Journal.last_written`.
pub fn nanos_of(time: FileTime) -> i128 {
  i128(time.seconds) * 1_000_000_000 + time.subsecond_nanos
}

pub data Unreadable {}

// This holds the longest ending, and a note on each side of it that the input has changed.
const kept_room = 1024

// Each entry is written over the spaces. They're real bytes, since not every file system can
// reserve space in any other way.
pub type Writer {
  file: io.File,
  entries_end: Size,
  size: Size,
  trail: Trail = Trail.new(),  // of every sample, saved or not
  has_lost_samples: Bool = false,
  parked_lines: Text = "",  // samples that are in the room for now, since the file couldn't grow
}

// Fails with `exists` if there's a journal already, and any other failure leaves none. The caller
// has to hold the job's lock.
pub fn begin(path: Path, beginning: Beginning) -> Writer {
  if io.exists(path) { fail io.error(path, :exists) }
  line = line_of(:began(beginning))
  file = {
    io.save_new(path, line + " ".repeat(kept_room))
    io.open_to_write(path, create: false)
  } catch e {
    io.remove(path)
    fail e
  }

  Writer { file, entries_end: line.size, size: line.size + kept_room }
}

// The sample survives a kill at once, and a power cut after the next `sync`. If it can't be added
// without taking from the room, this fails, and parks a stand-in there until another entry needs
// it.
pub fn Writer.add_sample(edit self, sample: Sample) {
  @trail.add(sample)
  lines = @parked_lines + line_of(:sample(sample))
  {
    @grow_to(@entries_end + lines.size + kept_room)
    @write(lines)
  } catch e {
    @has_lost_samples = true
    @parked_lines = @stand_in(sample)
    @write(@parked_lines)
    fail e
  }

  @entries_end += lines.size
  @parked_lines = ""
}

// What a division needs of the lost samples, if the watcher dies: the furthest one, which a margin
// is counted from, and the most that the output held. That has no input offset, so it makes no
// window.
fn Writer.stand_in(self, latest: Sample) -> Text {
  output = line_of(:sample(Sample { ..latest, output: @trail.longest_output, input: 0 }))
  if @trail.samples.last() is some(furthest) { line_of(:sample(furthest)) + output } else { output }
}

pub fn Writer.sync(self) { @file.sync() }

pub fn Writer.add_input_change(edit self) { @add_durably(:input_changed) }

pub fn Writer.end(edit self, ending: Ending) {
  abridgment: Abridgment? = if @has_lost_samples { @trail.abridge(ending.total_read) } else { none }
  @add_durably(:ended(Ending { ..ending, abridgment }))
}

fn Writer.add_durably(edit self, entry: Entry) {
  line = line_of(entry)
  @write(line)
  @sync()
  @entries_end += line.size
}

fn Writer.grow_to(edit self, size: Size) {
  if size <= @size { return }
  @file.write_at(@size, " ".repeat(size - @size))
  @size = size
}

// The padding clears parked samples, or whatever a failed write has left.
fn Writer.write(self, line: Str) {
  @file.write_at(@entries_end, line.pad_end(@size - @entries_end))
}

// Damaged lines are counted and left out, as if the watcher had missed what they said.
pub fn load(path: Path) -> Journal {
  file = io.open(path)
  var lines = file.reader()
  first = lines.read_line() else fail Unreadable {}
  some(:began(beginning)) = entry_of(first) else fail Unreadable {}
  var journal = Journal { beginning, trail: Trail.new(), last_written: file.stat().modified }
  lines.each_line(line => match entry_of(line) {
    some(:sample(sample)) => journal.trail.add(sample)
    some(:input_changed) => journal.has_input_changed = true
    some(:ended(ending)) => journal.ending = ending
    some(:began(_)) => fail Unreadable {}
    none => if not is_room(line) { journal.damaged_lines += 1 }
  })

  if journal.ending?.abridgment is some(abridgment) {
    journal.trail = journal.trail.completed_by(abridgment)
  }

  journal
}

// A power cut can leave zeros where the room had just grown.
fn is_room(line: [u8]) -> Bool { line.starts_with(" ") and line.all(byte => byte is ' ' | 0) }

fn line_of(entry: Entry) -> Text {
  body = json.encode(entry)
  "{checksum(body)} {body}\n"
}

fn entry_of(line: [u8]) -> Entry? {
  (stated, some(body)) = line.cut(' ') else return none
  if stated != checksum(body).bytes { return none }
  json.try_decode<Entry>(try body.utf8())
}

fn checksum(body: [u8]) -> Text { crc.crc32(0, body).hex(8) }
