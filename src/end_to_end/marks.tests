// Byte-order marks, in any of the files.
import server/scenarios { CommandResult, read_file }
import ../journal { Ending }
import ../main { on_machine }
import ./helpers { divide, leave_export, leave_import, mark, two_samples }

with scenarios

test "a byte-order mark hides no rejection, and no row of an export" {
  on_machine(() => {
    input = "{mark}M1,08:00,1.5\nM2,08:00,-1\nM3,08:00,3.5\nM4,08:00,4.5\r\r\n"
    output = "{mark}REFUSED M2 08:00\nINSERTED {mark}M1 08:00\n"
    leave_import(input, output, [], none, header_lines: 0)
    keys = `--input-key {meter},{time},* --output-key '* {meter} {time}'`
      + ` --rejected-key 'REFUSED {meter} {time}'`
    expect divide(keys).stderr
      .starts_with("4 records: 1 finished, 3 doubtful, 0 untouched\nRejected by the importer: 1\n")

    export = leave_export("{mark}M1|08:00\n{mark}M3|08:00\r\r\n", `{meter}|{time}`)
    result = divide("{keys} --out settled {export}")
    expect result.exit_code == 1 and result.stderr.starts_with("""
      4 records: 2 finished, 1 doubtful, 1 untouched
      Rejected by the importer: 1
      Settled by the export: 1 stored, 1 not stored

      """)
    expect read_file("settled/remaining") == "M4,08:00,4.5\r\r\n"
    expect read_file("settled/review.tsv") == "2\trejected\tM2,08:00,-1\n"
  })
}

test "an output line that's torn inside a byte-order mark finishes nothing" {
  on_machine(() => {
    leave_import("id,kwh\n{mark}a,1\n", "ok {mark}a\n".bytes[..each(4, 5)], [], none)
    expect divide().stderr.contains("lines that are incomplete: 1\n")
    expect read_file("job/result/review.tsv") == "2\tno output\t{mark}a,1\n"
  })
}

test "a doubtful record that begins with a byte-order mark stays as it was" {
  on_machine(() => {
    leave_import("{mark}a,1\nb,2\n{mark}c,3\n{mark}c,4\nd,{mark}5\n", "", [], none, header_lines: 0)

    // The importer stored none of them, dropped the marks or kept them.
    rows = each("b\n", "b\na\nc\n", "b\n{mark}a\n{mark}c\n")
    expect divide(leave_export(rows)).stderr.starts_with(
      "5 records: 1 finished, 3 doubtful, 1 untouched\nSettled by the export: 1 stored, 1 not stored\n"
    )
    expect read_file("job/result/remaining") == "d,{mark}5\n"
    expect read_file("job/result/review.tsv")
      == "1\tno output\t{mark}a,1\n3\tno output\t{mark}c,3\n4\tno output\t{mark}c,4\n"
  })
}

test "an untouched record is found in the export without its mark" {
  on_machine(() => {
    ending = Ending { fate: :killed(9), total_read: 115, output_size: 10 }
    leave_import("id,kwh\na,1\nb,2\n{mark}c,3\n{mark}d,4\n", "ok a\nok b\n", two_samples, ending)
    expect divide(leave_export("a\nb\nc\n")).exit_code == 1
    expect read_file("job/result/review.tsv") == "4\tin export\t{mark}c,3\n"
    expect read_file("job/result/remaining") == "id,kwh\n{mark}d,4\n"
  })
}

test "an export has to have a shared key, and a marked record's is spelled without it" {
  on_machine(() => {
    input = "{mark}M1,08:00,1.5\nM2,08:00,2.5\nM2,08:00,2.6\nM3,08:00,3.5\n"
    leave_import(input, "ok M1\nok M2\n", [], none, header_lines: 0)
    expect divide(leave_export("M1\n")) == CommandResult {
      exit_code: 4,
      stderr: "resume-import: the export db can't be used: it lacks the key of a record that shares "
        + "it with a stored one, so it may have the wrong table or format. "
        + "That's line 2 of the input: M2,08:00,2.5\n",
    }

    result = divide(leave_export("M2\nM1\n"))
    expect result.exit_code == 1
      and result.stderr.starts_with(
        "4 records: 1 finished, 2 doubtful, 1 untouched\nSettled by the export: 0 stored, 1 not stored\n"
      )
    expect read_file("job/result/remaining") == "M3,08:00,3.5\n"
    expect read_file("job/result/review.tsv") == """
      2\tshared key\tM2,08:00,2.5
      3\tshared key\tM2,08:00,2.6

      """
  })
}

// What the importer did with a reading.
type Handling = logged | rejected | stored_silently | dropped

// The bytes of a line that say nothing about its reading. A mark may be anywhere in it.
data Spelling { returns: u8, begins_with_mark: Bool, mark_places: List<u8> }

fn Spelling.of(self, text: Str) -> Text {
  plain = text + "\r".repeat(Int(@returns) % 4) + "\n"
  var line = if @begins_with_mark { copy mark } else { "" }
  for at, char in plain.char_list() {
    line.add(mark.repeat(@mark_places.count(place => Int(place) % plain.size == at)))
    line.push_char(char)
  }

  line
}

data SpelledReading { handling: Handling, input: Spelling, output: Spelling, export: Spelling }

test "a reading goes by what became of it, however its lines are spelled" (
  handled: List<SpelledReading>,
  unread: List<SpelledReading>,  // An earlier import may have stored these.
  lacks_last_newline: Bool,
) {
  // A first record with a mark after a carriage return would be refused.
  var input = "kwh,first\n", output = "ok first\n", export = "", review = "", remaining = ""
  var reach = input.size
  for index, reading in handled + unread {
    whole = reading.input.of("kwh,M{index}")
    is_cut = lacks_last_newline and index == handled.size + unread.size - 1
    record = if is_cut { whole.trim_suffix("\n") } else { whole[..] }
    input.add(record)
    is_stored = reading.handling is :logged | :stored_silently
    if is_stored { export.add(reading.export.of("M{index}")) }
    if index >= handled.size {
      if is_stored { review.add("{index + 2}\tin export\t{whole}") } else { remaining.add(record) }
      continue
    }

    reach = input.size
    match reading.handling {
      :logged => output.add(reading.output.of("ok M{index}"))
      :rejected => {
        output.add(reading.output.of("bad M{index}"))
        review.add("{index + 2}\trejected\t{whole}")
      }
      _ if record.starts_with(mark) => review.add("{index + 2}\tno output\t{whole}")
      :stored_silently => {}
      :dropped => remaining.add(record)
    }
  }

  on_machine(() => {
    leave_import(input, output, [], none, header_lines: 0)
    options = leave_export(export + "first\n")
    keys = `--input-key kwh,{id} --output-key '* {id}' --rejected-key 'bad {id}'`
    result = divide("{options} {keys} --margin {reach}")
    expect read_file("job/result/review.tsv") == review
    expect read_file("job/result/remaining") == remaining
    expect result.exit_code == if review.is_empty() and remaining.is_empty() { 0 } else { 1 }
  })
}
