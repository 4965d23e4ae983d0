import file_details
import system { FakeDisk }
import unix { FakeProcess }
import ./search { Files, Patterns, Reach }

with Fs, Disk, FileInfo, FileControl = FakeDisk.new(), Process = FakeProcess.new()

// Calls `meanwhile` between the search and the save.
fn divide(
  input_text: Str,
  output_text: Str,
  reach: Reach,
  meanwhile: fn() fails io.Error,
) -> Counts {
  io.save("in", input_text)
  io.save("out", output_text)
  (input, output) = (io.open("in"), io.open("out"))
  beginning = Beginning {
    input: "in",
    input_key: `{id},*`,
    header_lines: 1,
    fingerprint: fingerprint.of(input),
    output: "out",
    output_key: `{id}`,
    output_start: 0,
  }

  patterns = Patterns { input: Pattern.parse(`{id},*`), output: Pattern.parse(`{id}`) }
  files = Files { input, header_lines: 1, output, output_start: 0, output_end: output_text.size }
  findings = search.run(patterns, files, [], reach)
  meanwhile()
  save("result", Basis { input, beginning, input_key: patterns.input, findings }, ["a remark"])
}

test "the resume file has the header and the untouched records, byte for byte" {
  counts = divide("id,kwh\r\na,1\r\nb,2\r\nc,3\r\nd,4", "a\n", :known(18), () => {})
  expect counts == Counts { finished: 1, doubtful: 1, untouched: 2 }
  expect io.read_text("result/remaining") == "id,kwh\r\nc,3\r\nd,4"
  expect io.read_text("result/review.tsv") == "3\tno output\tb,2\r\n"
  expect io.read_text("result/summary.txt")
    == "4 records: 1 finished, 1 doubtful, 2 untouched\na remark\n"
}

test "the review list says why each record is in doubt" {
  _ = divide("id,kwh\na,1\n\na,2\nb,3", "a\n", :unknown, () => {})
  expect io.read_text("result/review.tsv")
    == "2\tshared key\ta,1\n3\tno key\t\n4\tshared key\ta,2\n5\tno output\tb,3\n"
  expect io.read_text("result/remaining") == "id,kwh\n"
}

test "an input that changes during the division leaves nothing behind" {
  expect divide("id,kwh\na,1\nb,2\n", "a\n", :known(11), () => {
    modified = io.open("in").stat().modified
    io.open_to_write("in").write_at(13, "9")
    file_details.set_times("in", modified, modified)
  }) fails fingerprint.InputChanged {}

  expect io.list_names(".") == ["in", "out"]
}
