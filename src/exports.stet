// Checks an export of the database, and counts its lines for the records that aren't finished.
import fnv
import io
import ./keys { Key, Pattern }
import ./lines { Lines, byte_order_mark, lines_of, records_in }
import ./matching { Matcher, key_in }

// The export has to have the keys of this many of the last finished records.
const checked_records = 1000

// `row_count` is the database's own count.
pub data Export { file: read io.File, pattern: read Pattern, row_count: Size }

pub data Input {
  file: read io.File,
  header_lines: Size,
  pattern: read Pattern,
  matcher: read Matcher,  // what the output finished. The records after its last aren't.
}

pub data BadExport { name: Text, cause: Text }

pub fn Export.fault(self, cause: Str) -> BadExport { BadExport { name: @file.name, cause } }

// How often a key occurs in the export, and in the whole input.
pub data Occurrences { lines: Size, records: Size }

// Only `check_and_count` makes one, so it's from an export that passed those checks.
pub type Stored { by_key: Map<Key, Occurrences> }
  claim every _, count in @by_key { count.lines > 0 }

// Returns none if the export has no line with the key, which has to be an unfinished record's.
pub fn Stored.occurrences(self, key: Key) -> Occurrences? { @by_key.get(key) }

pub spec fn lines_with(key: Key, pattern: Pattern, all: [List<u8>]) -> Int {
  all.count(line => key_in(pattern, line) == key)
}

// An empty export may still have a byte-order mark, which would pass for an incomplete line.
spec fn rows_in(contents: [u8]) -> List<List<u8>> {
  if contents == [0xEF, 0xBB, 0xBF] { [] } else { lines_of(contents) }
}

// There's a complete line with a key for each of the database's rows.
spec fn Export.is_whole(self, rows: [List<u8>]) -> Bool {
  rows.size == @row_count and every row in rows {
    row.last() == '\n' and not row.has(0) and key_in(@pattern, row) is not none
  }
}

// The export has the key of each of the last 1,000 records that the output finished.
spec fn Export.has_last_finished(
  self,
  input: Input,
  rows: [List<u8>],
  records: [List<u8>],
) -> Bool {
  every record, line in records {
    if input.matcher.finished.get(record) == true
        and input.matcher.finished[record..].count_of(true) <= 1000
        and key_in(input.pattern, line) is some(key) {
      lines_with(key, @pattern, rows) > 0
    }
  }
}

// The export has the key of each unfinished record that may be the one that an output line was for.
pub spec fn Export.has_shared_keys(
  self,
  input: Input,
  rows: [List<u8>],
  records: [List<u8>],
) -> Bool {
  every record, line in records {
    if input.matcher.finished.get(record) != true
        and key_in(input.pattern, line) is some(key)
        and input.matcher.is_shared(key) {
      lines_with(key, @pattern, rows) > 0
    }
  }
}

// The key of each record that the output didn't finish has its true counts.
pub spec fn Stored.is_exact(
  self,
  export: Export,
  input: Input,
  rows: [List<u8>],
  records: [List<u8>],
) -> Bool {
  every record, line in records {
    if input.matcher.finished.get(record) != true and key_in(input.pattern, line) is some(key) {
      @lines_for(key) == lines_with(key, export.pattern, rows)
        and if @lines_for(key) > 0 { @records_for(key) == lines_with(key, input.pattern, records) }
    }
  }
}

pub spec fn Stored.lines_for(self, key: Key) -> Int { @by_key.get(key)?.lines else 0 }

pub spec fn Stored.records_for(self, key: Key) -> Int { @by_key.get(key)?.records else 0 }

pub fn check_and_count(export: Export, input: Input) -> Stored {
  claim never uses files except [files.read]
  claim every export_bytes: List<u8>, input_bytes: List<u8> {
    if succeeds
        and io.holds(export.file.name, export_bytes)
        and io.holds(input.file.name, input_bytes) {
      rows = rows_in(export_bytes)
      records = records_in(input_bytes, input.header_lines)
      export.is_whole(rows)
        and export.has_last_finished(input, rows, records)
        and export.has_shared_keys(input, rows, records)
        and result.is_exact(export, input, rows, records)
    }
  }

  first_checked = first_checked_record(input.matcher.finished)
  var stored = count_lines(export, wanted_hashes(input, first_checked))
  stored.count_records(export, input, first_checked)
  prove every export_bytes: List<u8>, input_bytes: List<u8> {
    if io.holds(export.file.name, export_bytes) and io.holds(input.file.name, input_bytes) {
      rows = rows_in(export_bytes)
      records = records_in(input_bytes, input.header_lines)
      export.has_last_finished(input, rows, records)
    }
  }

  prove every export_bytes: List<u8>, input_bytes: List<u8> {
    if io.holds(export.file.name, export_bytes) and io.holds(input.file.name, input_bytes) {
      rows = rows_in(export_bytes)
      records = records_in(input_bytes, input.header_lines)
      export.has_shared_keys(input, rows, records)
    }
  }

  prove every export_bytes: List<u8>, input_bytes: List<u8> {
    if io.holds(export.file.name, export_bytes) and io.holds(input.file.name, input_bytes) {
      rows = rows_in(export_bytes)
      records = records_in(input_bytes, input.header_lines)
      stored.is_exact(export, input, rows, records)
    }
  }

  stored
}

// The finished records from this one on are the ones that the export has to have.
fn first_checked_record(finished: [Bool]) -> Size {
  claim every record in 0..finished.size {
    if finished[record] {
      (record >= result) == (finished[record..].count_of(true) <= 1000)
    }
  }

  var first: Size = finished.size, found = 0
  while first > 0 and found < checked_records {
    invariant first <= finished.size and found == finished[first..].count_of(true) and found <= 1000

    first -= 1
    if finished[first] { found += 1 }
  }

  first
}

// Hashes take far less memory than keys. One that matches by chance only has an unrelated row
// counted, under its own key.
fn wanted_hashes(input: Input, first_checked: Size) -> Set<u64> {
  claim every contents: List<u8> {
    if succeeds and io.holds(input.file.name, contents) {
      has_hashes(result, input, first_checked, records_in(contents, input.header_lines))
    }
  }

  var (_, records) = lines.split_header(input.file, input.header_lines)
  var wanted = Set<u64>(), record: Size = 0
  spec first = records
  while not records.is_done() {
    invariant records.continues(first) and records.passed.size == first.passed.size + record
    invariant has_hashes(wanted, input, first_checked, records.passed[first.passed.size..])

    is_wanted = record >= first_checked or input.matcher.finished.get(record) != true
    if is_wanted and input.pattern.key_of(records.line()) is some(key) {
      wanted.add(fnv.hash_64(key))
    }

    record += 1
    records.advance()
  }

  proof lines.end_of(records)
  wanted
}

spec fn has_hashes(
  wanted: Set<u64>,
  input: Input,
  first_checked: Int,
  records: [List<u8>],
) -> Bool {
  every record, line in records {
    if (record >= first_checked or input.matcher.finished.get(record) != true)
        and key_in(input.pattern, line) is some(key) {
      wanted.has(fnv.hash_64(key))
    }
  }
}

// Each wanted key has its count of lines, and no other key is kept.
spec fn Stored.has_lines(self, pattern: Pattern, wanted: Set<u64>, rows: [List<u8>]) -> Bool {
  (every key: Key {
    @lines_for(key) == if wanted.has(fnv.hash_64(key)) { lines_with(key, pattern, rows) } else { 0 }
  }) and every _, count in @by_key { count.records == 0 }
}

fn Export.rows(self) -> Lines {
  claim never uses files except [files.read]
  claim if succeeds { result.name() == @file.name and result.passed == [] }
  claim every contents: List<u8> {
    if succeeds and io.holds(@file.name, contents) {
      result.follows(contents) and result.all(contents) == rows_in(contents)
    }
  }

  size = byte_order_mark.size
  is_only_a_mark =
    @file.size() == size and @file.read_exact(0, size) is some(bytes) and bytes == byte_order_mark
  if is_only_a_mark { Lines.of(@file, to: 0) } else { Lines.of(@file) }
}

fn count_lines(export: Export, wanted: Set<u64>) -> Stored {
  claim every contents: List<u8> {
    if succeeds and io.holds(export.file.name, contents) {
      rows = rows_in(contents)
      export.is_whole(rows) and result.has_lines(export.pattern, wanted, rows)
    }
  }

  var rows = export.rows(), stored = Stored { by_key: Map() }, count = 0
  spec first = rows
  while not rows.is_done() {
    invariant rows.continues(first) and count == rows.passed.size
    invariant stored.has_lines(export.pattern, wanted, rows.passed)
    invariant every row in rows.passed {
      row.last() == '\n' and not row.has(0) and key_in(export.pattern, row) is not none
    }

    count += 1
    key = matching.key_if_complete(export.pattern, rows.line()) else {
      flaw = if matching.is_complete(rows.line()) { "has no key" } else { "is incomplete" }
      fail export.fault("line {count} {flaw}")
    }

    if wanted.has(fnv.hash_64(key)) {
      stored.by_key.get_or_insert(key, Occurrences { lines: 0, records: 0 }).lines += 1
    }

    rows.advance()
  }

  if count != export.row_count {
    found = "{count} {if count == 1 { "line" } else { "lines" }}"
    fail export.fault("it has {found}, but --stored-count is {export.row_count}")
  }

  proof lines.end_of(rows)
  stored
}

// It's `earlier` with the records counted, and has the key of each one that's checked.
spec fn Stored.has_records(
  self,
  earlier: Stored,
  input: Input,
  first_checked: Int,
  records: [List<u8>],
) -> Bool {
  (every key: Key {
    match (earlier.by_key.get(key), @by_key.get(key)) {
      (some(before), some(now)) => {
        now.lines == before.lines
          and now.records == before.records + lines_with(key, input.pattern, records)
      }
      (none, none) => true
      else => false
    }
  })
    and every record, line in records {
      if key_in(input.pattern, line) is some(key) {
        is_finished = input.matcher.finished.get(record) == true
        is_checked = if is_finished {
          record >= first_checked
        } else {
          input.matcher.is_shared(key)
        }

        if is_checked { earlier.by_key.has(key) }
      }
    }
}

fn Stored.count_records(edit self, export: Export, input: Input, first_checked: Size) {
  claim every contents: List<u8> {
    if succeeds and io.holds(input.file.name, contents) {
      @has_records(old self, input, first_checked, records_in(contents, input.header_lines))
    }
  }

  shared_keys = input.matcher.shared_keys()
  var (_, records) = lines.split_header(input.file, input.header_lines)
  var record: Size = 0
  spec first = records
  while not records.is_done() {
    invariant records.continues(first) and records.passed.size == first.passed.size + record
    invariant @has_records(old self, input, first_checked, records.passed[first.passed.size..])

    if input.pattern.key_of(records.line()) is some(key) {
      is_finished = input.matcher.finished.get(record) == true
      line_number = input.header_lines + record + 1
      if edit @by_key.get(key) is some(occurrences) {
        occurrences.records += 1
      } else if is_finished and record >= first_checked {
        fail export.fault(lack_of("that the output finished", records.line(), line_number))
      } else if not is_finished and shared_keys.has(key) {
        fail export.fault(lack_of("that shares it with a stored one", records.line(), line_number))
      }
    }

    record += 1
    records.advance()
  }

  proof lines.end_of(records)
}

fn lack_of(kind: Str, record: [u8], line_number: Int) -> Text {
  "it lacks the key of a record {kind}, so it may have the wrong table or "
    + "format. That's line {line_number} of the input: {record.trim_end().utf8_lossy()}"
}
