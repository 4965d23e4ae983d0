import system { FakeDisk }

with Fs, Disk, FileInfo, FileControl = FakeDisk.new()

fn matcher_with(keys: [Text], finished: [Bool]) -> Matcher {
  var matcher = Matcher.new()
  for record, is_finished in finished {
    key = copy "{keys[record]}\n".bytes
    matcher.add_record(key)
    if is_finished { expect matcher.add_output(key) }
  }

  expect matcher.finished == finished
  matcher
}

// The input has a header, and a record for each of the keys.
fn stored_for(keys: [Text], finished: [Bool], rows: Str, row_count: Size) -> Stored {
  io.save("in", "id,kwh\n" + keys.map(key => "{key},1\n").join(""))
  io.save("db", rows)
  (input_file, export_file) = (io.open("in"), io.open("db"))
  (input_key, stored_key) = (Pattern.parse(`{id},*`), Pattern.parse(`|{id}`))
  matcher = matcher_with(keys, finished)
  check_and_count(
    Export { file: export_file, pattern: stored_key, row_count },
    Input { file: input_file, header_lines: 1, pattern: input_key, matcher },
  )
}

fn cause_for(keys: [Text], finished: [Bool], rows: Str, row_count: Size) -> Text? {
  _ = stored_for(keys, finished, rows, row_count) catch BadExport(bad) { return bad.cause }
  none
}

fn Stored.of(self, id: Str) -> Occurrences? { @occurrences(copy "{id}\n".bytes) }

test "a key is counted in the export and in the whole input, finished or not" {
  stored = stored_for(["a", "b", "a", "", "c", "a"], [true], "|c\r\n|a\n|z\n|a\n", 4)
  expect stored.of("a") == Occurrences { lines: 2, records: 3 }
  expect stored.of("c") == Occurrences { lines: 1, records: 1 }
  expect stored.of("b") is none
}

test "unrelated rows aren't kept" {
  rows = List.filled_by(2000, at => "|other{at}\n").join("")
  expect stored_for(["a", "b"], [], rows + "|b\n", 2001).by_key.size == 1
}

test "an empty export is good if nothing is finished" {
  expect cause_for(["a"], [false], "", 0) is none
}

test "byte-order marks are left out of any row, and an export of just one is empty" {
  expect stored_for(["a"], [true], "\u{feff}|a\n", 1).of("a")
    == Occurrences { lines: 1, records: 1 }
  expect stored_for(["a"], [true], "\u{feff}\u{feff}|a\n\u{feff}|a\u{feff}\n", 2).of("a")
    == Occurrences { lines: 2, records: 1 }
  expect cause_for(["a"], [], "\u{feff}", 0) is none
  expect cause_for(["a"], [], each("\u{feff}\u{feff}", "\u{fefe}"), 0) == "line 1 is incomplete"
  expect cause_for(["a"], [], each("\u{feff}\n", "|\u{feff}\n", "\u{fefe}|a\n"), 1)
    == "line 1 has no key"
}

test "a line that's incomplete or has no key is named" {
  expect cause_for(["a"], [], each("|a\n|b", "|a\n|b\r", "|a\n|\u{0}b\n"), 2)
    == "line 2 is incomplete"
  expect cause_for(["a"], [], "|a\n{each("", "|", "id")}\n|c\n", 3) == "line 2 has no key"
}

test "the export has to have exactly as many lines as the database has rows" {
  expect cause_for(["a"], [], "|a\n", 2) == "it has 1 line, but --stored-count is 2"
  expect cause_for(["a"], [], "|a\n|a\n", 0) == "it has 2 lines, but --stored-count is 0"
}

test "just the last 1,000 finished records have to be in the export" {
  // Every other record is finished, 1,002 in all, so the last 1,000 begin with record 4.
  keys = List.filled_by(2010, at => "k{at}")
  finished = List.filled_by(2004, at => at % 2 == 0)
  missing = each(0, 2, 4, 1000, 2002)
  rows = List.filled_by(1002, at => at * 2).filter(at => at != missing).map(at => "|k{at}\n")
  cause = cause_for(keys, finished, rows.join(""), 1001)
  if missing < 4 {
    expect cause is none
  } else {
    expect cause is some(text) and text.ends_with("line {missing + 2} of the input: k{missing},1")
  }
}
