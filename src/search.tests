import io
import system { FakeDisk }

with Fs, Disk, FileInfo, FileControl = FakeDisk.new()

// The input has a record for each of the letters, which is its key. Each record takes 4 bytes.
fn findings_for(letters: Str, output: Str, windows: [Window], reach: Int?) -> Findings {
  io.save("in", letters.char_list().map(letter => "{letter},1\n").join(""))
  io.save("out", output)
  (input, log) = (io.open("in"), io.open("out"))
  files = Files { input, header_lines: 0, output: log, output_start: 0, output_end: output.size }
  patterns = Patterns {
    input: Pattern.parse(`{id},*`),
    output: Pattern.parse(`+{id}`),
    rejected: Pattern.parse(`-{id}`),
  }

  run(patterns, files, windows, if reach is some(end) { :known(end) } else { :unknown })
}

// Returns the first letter of each record's group.
fn groups(letters: Str, output: Str, reach: Int?, windows: [Window] = []) -> Text {
  findings = findings_for(letters, output, windows, reach)
  List.filled_by(letters.size, at => findings.group_of(at, at * 4).name[..1]).join("")
}

test "records that were read and have no output are doubtful" {
  expect groups("abcde", "+a\n+b\n", reach: 16) == "ffddu"
}

test "a record is doubtful if even its first byte was read" {
  expect groups("abc", "", reach: 4) == "duu"
  expect groups("abc", "", reach: 5) == "ddu"
}

test "a torn output finishes nothing, even if its key is whole" {
  expect groups("abc", "+a\n+b", reach: 8) == "fdu"
}

test "a record that was dropped long before the tail is found" {
  windows = [Window { output_end: 3, input_end: 12 }, Window { output_end: 9, input_end: 20 }]
  expect groups("abcdef", "+a\n+c\n+d\n+e\n", 20, windows) == "fdfffu"
}

test "the offsets tell apart records that share a key" {
  expect groups("aba", "+a\n+b\n", reach: 12) == "dfd"
  expect groups("aba", "+a\n+b\n", reach: 8) == "ffu"
  expect groups("aba", "+a\n+b\n", 12, [Window { output_end: 3, input_end: 8 }]) == "ffd"
}

test "with no reach, nothing is untouched" { expect groups("abc", "+b\n", reach: none) == "dfd" }

test "an output that the offsets can't explain is matched without them, and nothing is untouched" {
  expect groups("abcd", "+a\n+c\n", reach: 4) == "fdfd"
  expect groups("abcd", "+a\n+b\n", 12, [Window { output_end: 6, input_end: 4 }]) == "ffdd"
  expect findings_for("abcd", "+a\n+c\n", [], 4).reach is :contradicted
}

test "other lines in the output are counted, and change nothing" {
  output = "starting\n+a\n+a\n+z\n+b"
  expect groups("abc", output, reach: 8) == "fdu"
  expect findings_for("abc", output, [], 8).unused
    == Unused { incomplete: 1, without_key: 1, without_record: 2 }
}

test "a rejection finishes nothing, and a later success still does" {
  windows = [Window { output_end: each(0, 3, 9), input_end: 8 }]
  expect groups("abc", "-a\n-b\n+b\n", 8, windows) == "dfu"
  expect findings_for("abc", "-a\n-z\n-b", windows, 8).unused
    == Unused { incomplete: 1, without_record: 1 }
}

test "a line that fits both patterns finishes nothing, even if it rejects no key" {
  (output, rejected) = (Pattern.parse(`{id} *`), Pattern.parse(`* refused:{id}`))
  patterns = Patterns { input: output, output, rejected }
  expect answer_in("a stored\n", patterns) is :success(_)
  expect answer_in("a refused:a\n", patterns) is :rejection(_)
  expect answer_in("a refused:\n", patterns) is :nothing
}

test "a rejection of a record that seemed unread leaves nothing untouched" {
  expect groups("abcd", "+a\n-c\n", reach: 4) == "fddd"
  expect groups("abcd", "+a\n-b\n", 12, [Window { output_end: 6, input_end: 4 }]) == "fddd"
  expect groups("abcd", "+a\n-c", reach: 4) == "fuuu"
}

test "a rejection needs a record of its own, though records share its key" {
  windows = [Window { output_end: each(0, 3, 6), input_end: 4 }]
  expect groups("aba", "-a\n", 4, windows) == "duu"
  expect groups("aba", "-a\n-a\n", 4, windows) == "ddd"
  expect groups("aba", each("-a\n+a\n", "+a\n-a\n"), 4, windows) == "ddd"
}

type Letter = a | b | c | d | e

// The offsets here may be anything, as they are for an importer whose reads can't be seen.
test "a record that the output names is never untouched, whatever the offsets say" (
  records: List<Letter>,
  outputs: List<(Letter, Bool)>,
  steps: List<(u8, u8)>,
  further: u8,
) {
  var windows = List<Window>(), output_end: Size = 0, input_end: Size = 0
  for (written, read_input) in steps {
    (output_end, input_end) = (output_end + Int(written) % 8, input_end + Int(read_input) % 8)
    windows.push(Window { output_end, input_end })
  }

  letters = records.map(letter => letter.name).join("")
  output =
    outputs.map(((letter, is_ok)) => "{if is_ok { "+" } else { "-" }}{letter.name}\n").join("")
  found = groups(letters, output, input_end + Int(further) % 8, windows)
  first_untouched = found.find('u') else return

  // Unless each line can be for a record of its own with the same key that was read.
  for letter in records[first_untouched..] {
    expect outputs.count(line => line.0 == letter)
      <= records[..first_untouched].count(record => record == letter)
  }
}
