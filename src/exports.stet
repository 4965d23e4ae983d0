// Checks an export of the database, and counts its lines for the records that aren't finished.
import fnv
import io
import ./keys { Key, Pattern }
import ./lines { Lines }
import ./matching

// The export has to have the keys of this many of the last finished records.
const checked_records = 1000

// `row_count` is the database's own count.
pub data Export { file: read io.File, pattern: read Pattern, row_count: Size }

pub data Input {
  file: read io.File,
  header_lines: Size,
  pattern: read Pattern,
  finished: [Bool],  // by the output. The records after these aren't.
}

pub data BadExport { name: Text, cause: Text }

pub fn Export.fault(self, cause: Str) -> BadExport { BadExport { name: @file.name, cause } }

// How often a key occurs in the export, and in the whole input.
pub data Occurrences { lines: Size, records: Size }

// Only `check_and_count` makes one, so it's from an export that passed those checks.
pub type Stored { by_key: Map<Key, Occurrences> }

// Returns none if the export has no line with the key, which has to be an unfinished record's.
pub fn Stored.occurrences(self, key: Key) -> Occurrences? { @by_key.get(key) }

pub fn check_and_count(export: Export, input: Input) -> Stored {
  first_checked = first_checked_record(input.finished)
  var stored = count_lines(export, wanted_hashes(input, first_checked))
  stored.count_records(export, input, first_checked)
  stored
}

// The finished records from this one on are the ones that the export has to have.
fn first_checked_record(finished: [Bool]) -> Size {
  var first: Size = finished.size, found = 0
  while first > 0 and found < checked_records {
    first -= 1
    if finished[first] { found += 1 }
  }

  first
}

// Hashes take far less memory than keys. One that matches by chance only has an unrelated row
// counted, under its own key.
fn wanted_hashes(input: Input, first_checked: Size) -> Set<u64> {
  var (_, records) = lines.split_header(input.file, input.header_lines)
  var wanted = Set<u64>(), record: Size = 0
  while not records.is_done() {
    is_wanted = record >= first_checked or input.finished.get(record) != true
    if is_wanted and input.pattern.key_of(records.line()) is some(key) {
      wanted.add(fnv.hash_64(key))
    }

    record += 1
    records.advance()
  }

  wanted
}

fn count_lines(export: Export, wanted: Set<u64>) -> Stored {
  var rows = Lines.of(export.file), stored = Stored { by_key: Map() }, count = 0
  while not rows.is_done() {
    count += 1
    key = matching.key_of_output(export.pattern, rows.line()) else {
      flaw = if matching.is_complete(rows.line()) { "has no key" } else { "is incomplete" }
      fail export.fault("line {count} {flaw}")
    }

    if wanted.has(fnv.hash_64(key)) {
      stored.by_key.get_or_insert(key, Occurrences { lines: 0, records: 0 }).lines += 1
    }

    rows.advance()
  }

  if count != export.row_count {
    found = "{count} {if count == 1 { "line" } else { "lines" }}"
    fail export.fault("it has {found}, but --stored-count is {export.row_count}")
  }

  stored
}

fn Stored.count_records(edit self, export: Export, input: Input, first_checked: Size) {
  var (_, records) = lines.split_header(input.file, input.header_lines)
  var record: Size = 0
  while not records.is_done() {
    if input.pattern.key_of(records.line()) is some(key) {
      if edit @by_key.get(key) is some(occurrences) {
        occurrences.records += 1
      } else if record >= first_checked and input.finished.get(record) == true {
        fail export.fault(lack_of(records.line(), input.header_lines + record + 1))
      }
    }

    record += 1
    records.advance()
  }
}

fn lack_of(record: [u8], line_number: Int) -> Text {
  "it lacks the key of a record that the output finished, so it may have the wrong table or "
    + "format. That's line {line_number} of the input: {record.trim_end().utf8_lossy()}"
}
