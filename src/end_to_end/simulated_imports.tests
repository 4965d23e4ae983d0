// Compares the results with a simulated importer, which knows what became of each record, and with
// a plain model of settling.
import server/scenarios { CommandResult, read_file, run_command }
import ../journal { Ending }
import ../main { on_machine }
import ../positions { Sample }
import ./helpers { Meter, header, leave_export, leave_import, mark }

with scenarios

table Newline | text: Str {
  lf          | "\n"
  cr_lf       | "\r\n"
  cr_cr_lf    | "\r\r\n"
}

type Record = reading(Meter, Newline) | keyless(Newline) | blank(Newline)

type Step =
  | read_input(u8)       // reads some bytes
  | commit(u8, Newline)  // imports one of the records that it has read, and buffers a line for it
  | drop(u8)             // discards one without a word
  | reject(u8)           // discards one, and buffers a line that says so
  | chat(Meter)          // buffers a line that has no key
  | flush(u8)            // writes some of its buffer
  | sample

// How much the watcher learned of the importer's end.
type Witness = counted | uncounted | lost

data Circumstances {
  witness: Witness,
  spare_margin: u8?,  // The operator gives the least margin that's true, and some more.
  lacks_last_newline: Bool,
  earlier_run: List<Meter>,
  is_earlier_run_torn: Bool,
  later_run: List<Meter>,
}

fn Record.meter(self) -> Meter? {
  if self is :reading(meter, _) { meter } else { none }
}

fn input_lines(records: [Record], lacks_last_newline: Bool) -> List<Text> {
  List.filled_by(records.size, index => {
    (body, newline) = match records[index] {
      :reading(meter, newline) => ("{meter.id()},{index}", newline)
      :keyless(newline) => ("total {index}", newline)
      :blank(newline) => return copy newline.text
    }

    if lacks_last_newline and index == records.size - 1 { body } else { body + newline.text }
  })
}

fn output_of(meters: [Meter]) -> Text { meters.map(meter => "ok {meter.id()}\n").join("") }

// An importer that knows what really became of each record.
type FakeImporter {
  records: List<Record>,
  lines: List<Text>,
  output: Text,
  flushed: Size,
  offset: Size = header.size,
  handled: Set<Int> = Set(),
  line_ends: Map<Int, Int> = Map(),  // for each record with an output line of its own, its end
  samples: List<Sample> = [],
  database: List<Meter> = [],
  rejections: List<(Meter, Int)> = [],  // each rejection that has a line of its own, and its end
}

fn FakeImporter.start_of(self, index: Int) -> Int {
  header.size + @lines[..index].sum(line => line.size)
}

fn FakeImporter.has_output(self, index: Int) -> Bool {
  @line_ends.get(index) is some(end) and end <= @flushed
}

fn FakeImporter.has_rejected(self, meter: Meter?) -> Bool {
  @rejections.any(((rejected, end)) => meter == rejected and end <= @flushed)
}

// Returns false if the line continues a torn one.
fn FakeImporter.log(edit self, line: Str) -> Bool {
  starts_line = @output.is_empty() or @output.ends_with("\n")
  @output.add(line)
  starts_line
}

fn FakeImporter.pick(edit self, choice: u8) -> Int? {
  ready = List
    .filled_by(@lines.size, index => index)
    .filter(index => @start_of(index + 1) <= @offset and not @handled.has(index))
  if ready.is_empty() { return none }
  index = ready[Int(choice) % ready.size]
  @handled.add(index)
  index
}

fn FakeImporter.step(edit self, step: Step) {
  match step {
    :read_input(size) => @offset = min(@offset + Int(size) % 32, @start_of(@lines.size))
    :commit(choice, newline) => {
      if @pick(choice) is some(index) and @records[index].meter() is some(meter) {
        @database.push(meter)
        if @log("ok {meter.id()}{newline.text}") { @line_ends[index] = @output.size }
      }
    }
    :reject(choice) => {
      if @pick(choice) is some(index) and @records[index].meter() is some(meter) {
        if @log("bad {meter.id()}\n") { @rejections.push((meter, @output.size)) }
      }
    }
    :drop(choice) => _ = @pick(choice)
    :chat(meter) => @output.add("not ok {meter.id()}\n")
    :flush(size) => @flushed = min(@flushed + Int(size), @output.size)
    :sample => @samples.push(Sample { bytes_read: @offset + 100, output: @flushed, input: @offset })
  }
}

// Compares the results with what really happened. No record that starts before `reach` is
// untouched.
fn FakeImporter.check_results(self, result: CommandResult, reach: Int?) {
  review = read_file("job/result/review.tsv") else panic("there's no review list")
  var rows = review[..], remaining = copy header, finished = 0, doubtful = 0
  for index, line in @lines {
    meter = @records[index].meter()
    if reach is some(end) and @start_of(index) >= end {
      expect @start_of(index) >= @offset
      remaining.add(line)
    } else if rows.strip_prefix("{index + 2}\t") is some(row) {
      (reason, some(rest)) = row.cut('\t') else panic("a row has no record")
      rows = rest.strip_prefix(line.trim_suffix("\n") + "\n") else panic("a row has another record")
      expect (reason == "no key") == (meter is none)
      if reason != "shared key" { expect (reason == "rejected") == @has_rejected(meter) }
      if @has_output(index) {
        expect reason == "shared key"
        expect List
          .filled_by(@lines.size, other => other)
          .any(other => @records[other].meter() == meter and not @has_output(other))
      }

      doubtful += 1
    } else {
      expect @has_output(index)
      finished += 1
    }
  }

  expect rows == "" and read_file("job/result/remaining") == remaining
  untouched = @lines.size - finished - doubtful
  counts = ": {finished} finished, {doubtful} doubtful, {untouched} untouched\n"
  expect result.stderr.contains(counts)
  expect read_file("job/result/summary.txt") is some(summary) and summary.contains(counts)
  expect result.exit_code == if finished == @lines.size { 0 } else { 1 }
}

// Leaves the files of a simulated import. Returns it, the command that divides it, and its reach.
fn leave_simulated_import(
  records: List<Record>,
  steps: List<Step>,
  given: Circumstances,
) -> (FakeImporter, Text, Int?) {
  lines = input_lines(records, given.lacks_last_newline)
  earlier = output_of(given.earlier_run) + if given.is_earlier_run_torn { "ok" } else { "" }
  var importer = FakeImporter { records, lines, output: earlier, flushed: earlier.size }
  start: List<Step> = [:sample, :read_input(20), :sample]
  for step in start + steps { importer.step(step) }

  // With no ending in the journal, a later run's lines can't be told from this one's.
  later = if given.witness is :lost { "" } else { output_of(given.later_run) }
  total_read: Size? = if given.witness is :counted { importer.offset + 100 } else { none }
  ending = Ending { fate: :killed(9), total_read, output_size: importer.flushed }
  var command = "divide --job job --rejected-key 'bad \{id}'"
  var reach = total_read.map(_ => Int(importer.offset))
  if given.spare_margin is some(drawn) {
    known = reach else importer.samples.last()?.input else 0
    reach = importer.offset + Int(drawn) % 16
    command.add(" --margin {importer.offset + Int(drawn) % 16 - known}")
  }

  leave_import(
    header + lines.join(""),
    concat([importer.output.bytes[..importer.flushed], later]),
    importer.samples,
    if given.witness is :lost { none } else { ending },
    output_start: earlier.size,
  )
  (importer, command, reach)
}

test "however an import dies, no record is lost or imported twice" (
  records: List<Record>,
  steps: List<Step>,
  given: Circumstances,
) {
  on_machine(() => {
    (importer, command, reach) = leave_simulated_import(records, steps, given)
    importer.check_results(run_command(command), reach)
  })
}

// Returns "finished", "untouched" or a reason for each record, by the results in job/result.
fn FakeImporter.usual_places(self, reach: Int?) -> List<Text> {
  review = read_file("job/result/review.tsv") else panic("there's no review list")
  List.filled_by(@lines.size, index => {
    if review.lines().first_where(row => row.starts_with("{index + 2}\t")) is some(row) {
      return copy row.split('\t').get(1) else panic("a row has no reason")
    }

    if reach is some(end) and @start_of(index) >= end { "untouched" } else { "finished" }
  })
}

// A plain model of settling.
fn FakeImporter.settled_place(self, index: Size, usual: Str, export: [Meter]) -> Text {
  meter = @records[index].meter()
  rows = export.count(row => meter == row)
  if usual == "untouched" {
    return if rows > 0 { "in export" } else { usual }
  }

  if usual == "finished" or meter is none or meter == :marked { return usual }
  if @has_rejected(meter) { return usual }
  if rows == 0 { return "untouched" }
  if rows >= @records.count(record => record.meter() == meter) { "finished" } else { "shared key" }
}

// Compares the results in settled/ with the model's.
fn FakeImporter.check_settling(
  self,
  result: CommandResult,
  usual: [Text],
  export: [Meter],
  retries: Bool,
) {
  places = List.filled_by(usual.size, index => {
    place = @settled_place(index, usual[index], export)
    meter = @records[index].meter()
    can_retry = place == "rejected" and meter != :marked and not export.any(row => meter == row)
    if retries and can_retry { "retried" } else { place }
  })

  var review = "", remaining = copy header, stored = 0, not_stored = 0
  for index, line in @lines {
    has_moved = places[index] != usual[index]
    if places[index] == "finished" {
      if has_moved { stored += 1 }
    } else if places[index] is "untouched" | "retried" {
      expect not export.any(row => @records[index].meter() == row)
      remaining.add(line)
      if has_moved and places[index] == "untouched" { not_stored += 1 }
    } else {
      review.add("{index + 2}\t{places[index]}\t{line.trim_suffix("\n")}\n")
    }
  }

  expect read_file("settled/review.tsv") == review and read_file("settled/remaining") == remaining
  (finished, untouched) =
    (places.count(it => it == "finished"), places.count(it => it is "untouched" | "retried"))
  (rejected, retried) = (places.count(it => it == "rejected"), places.count(it => it == "retried"))
  counts =
    ": {finished} finished, {places.size - finished - untouched} doubtful, {untouched} untouched\n"
      + (if rejected > 0 { "Rejected by the importer: {rejected}\n" } else { "" })
      + (if retries { "Rejected, to be tried again: {retried}\n" } else { "" })
      + "Settled by the export: {stored} stored, {not_stored} not stored\n"
  expect result.stderr.contains(counts) and not result.stderr.contains("called untouched")
  expect read_file("settled/summary.txt") is some(summary) and summary.contains(counts)
  expect result.exit_code == if finished == places.size { 0 } else { 1 }
}

test "however an import dies, an export settles it as the model does" (
  first_readings: [Meter; 4],
  other_records: List<Record>,
  steps: List<Step>,
  given: Circumstances,
  earlier_rows: List<Meter>,
  omitted: Meter?,
  newline: Newline,
  is_export_marked: Bool,
  retries: Bool,
  rejects_early: Bool,
) {
  // Steps that are all drawn seldom get as far as a finished record, or a rejected one.
  records = first_readings.map(meter => Record.reading(meter, :lf)) + other_records
  var start: List<Step> = [:commit(0, :lf), :flush(255)]
  if rejects_early { start += [:reject(0), :flush(255)] }
  on_machine(() => {
    (importer, command, reach) = leave_simulated_import(records, start + steps, given)
    _ = run_command(command)
    usual = importer.usual_places(reach)
    export = (earlier_rows + importer.database.reversed()).filter(meter => omitted != meter)
    rows = export.map(meter => meter.id() + newline.text).join("")
    options =
      leave_export(if is_export_marked { "{mark}{rows}unrelated\n" } else { "unrelated\n{rows}" })
    flag = if retries { "--retry-rejected" } else { "" }
    result = run_command("{command} --out settled {options} {flag}")
    lacks_a_key = List.filled_by(records.size, index => index).any(index => {
      usual[index] is "finished" | "shared key" and records[index].meter() == omitted
    })

    if lacks_a_key {
      expect result.exit_code == 4 and read_file("settled/summary.txt") is none
    } else {
      importer.check_settling(result, usual, export, retries)
    }
  })
}
