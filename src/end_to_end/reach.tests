// How far the importer is taken to have read, and so which records are untouched.
import exec { Script }
import server/scenarios { CommandResult, read_file, run_command, start_command, wait, write_file }
import ../journal { Ending }
import ../main { on_machine }
import ../positions { Sample }
import ./helpers {
  Meter, divide, header, leave_import, meter_keys, readings, two_samples, watch_command,
}

with scenarios

test "an importer that /proc says nothing about leaves nothing untouched" {
  on_machine(() => {
    write_file("in", readings)
    Exec.register("load", Script { steps: [:sleep(3s)], code: 7 })
    process = start_command("{watch_command} --header-lines 1 load --fast in")
    wait(1s)
    write_file("out", "+a\n")
    expect divide().stderr.contains("still running")
    expect run_command("{watch_command} --append load").exit_code == 2
    expect process.wait_for_exit(1m) == 1
    expect read_file("job/result/summary.txt") == """
      5 records: 1 finished, 4 doubtful, 0 untouched
      The importer exited with code 7.
      It was never seen to move through the input, so no record is called untouched.

      """
    expect Exec.calls == [["load", "--fast", "in"]]
  })
}

test "if the watcher died too, nothing is untouched until there's a margin" {
  on_machine(() => {
    leave_import(readings, "ok a\nok b\nok c\n", two_samples, none)
    expect divide().stderr.contains("divide again with --margin")
    expect read_file("job/result/remaining") == "id,kwh\n"
    expect divide("--margin 0 --out small").stderr.contains("may be too small")
    expect read_file("small/remaining") == "id,kwh\n"
    expect divide("--margin 8 --out enough").exit_code == 1
    expect read_file("enough/remaining") == "id,kwh\ne,5\n"
  })
}

test "an importer that was only seen at its first read leaves nothing untouched" {
  on_machine(() => {
    // It stopped after the header, got there in two steps, or took in a record with it.
    (first, second, output) = each((7, 7, ""), (3, 7, ""), (11, 11, ""), (11, 11, "ok a\n"))
    samples = [first, second, second].map(input => Sample { bytes_read: input, output: 0, input })
    ending = Ending { fate: :killed(9), total_read: 15, output_size: output.size }
    leave_import(readings, output, samples, ending)
    expect divide().stderr.contains("divide again with --margin 0")
    expect read_file("job/result/remaining") == "id,kwh\n"
    expect divide("--margin 0 --out vouched").exit_code == 1
    expect read_file("vouched/remaining") == "id,kwh\nc,3\nd,4\ne,5\n"
  })
}

test "a margin of 0 covers the reads of an importer that was seen once or never" {
  on_machine(() => {
    // It read a, b and c, and died with their lines in its buffer.
    ending = Ending { fate: :killed(9), total_read: 19, output_size: 0 }
    samples = [Sample { bytes_read: 11, output: 0, input: 11 }]
    leave_import(readings, "", samples[..each(1, 0)], ending)
    expect divide("--margin 0").exit_code == 1
    expect read_file("job/result/remaining") == "id,kwh\nd,4\ne,5\n"
  })
}

test "an output from past the only offset that was seen confirms the reach" {
  on_machine(() => {
    sample = Sample { bytes_read: 11, output: 0, input: 11 }
    ending = Ending { fate: :killed(9), total_read: 19, output_size: 5 }
    leave_import(readings, "ok b\n", [sample, sample], ending)
    expect divide().exit_code == 1
    expect read_file("job/result/remaining") == "id,kwh\nd,4\ne,5\n"
  })
}

test "a jump just after the first sample leaves nothing untouched" {
  on_machine(() => {
    // It read 2 MB of other files, and then three pieces of 1,600 bytes. The last wasn't seen.
    samples = [(2_001_600, 1600), (2_005_600, 401_600), (2_005_600, 401_600)].map(
      ((bytes_read, input)) => Sample { bytes_read, output: 0, input }
    )
    input = List.filled_by(60_000, at => "M{at.zero_pad(6)},08:00,1\n").join("")
    ending = Ending { fate: :exited(1), total_read: 2_007_200, output_size: 0 }
    leave_import(input, "", samples, ending, header_lines: 0)
    summary = divide().stderr
    expect summary.starts_with("60000 records: 0 finished, 60000 doubtful, 0 untouched\n")
    expect summary.contains("--margin")
  })
}

test "a rejection of a record that seemed unread leaves nothing untouched" {
  on_machine(() => {
    input = "meter,time,kwh\nM1,08:00,1.5\nM2,08:00,-1\nM3,08:00,3.5\n"
    output = "REJECTED M2 08:00 negative\n"
    samples = [0, output.size].map(written => Sample { bytes_read: 15, output: written, input: 15 })
    ending = Ending { fate: :exited(1), total_read: 15, output_size: output.size }
    leave_import(input, output, samples, ending)
    expect divide(meter_keys) == CommandResult {
      exit_code: 1,
      stderr: """
        3 records: 0 finished, 3 doubtful, 0 untouched
        Rejected by the importer: 1
        The importer exited with code 1.
        It was seen at input offset 15 of 53, but it wrote records that it seemed not to have read. So none is called untouched.
        Review job/result/review.tsv

        """,
    }
  })
}

test "logged readings are finished, though the importer seemed to rest at the header" {
  on_machine(() => {
    input = "meter,time,kwh\nM1,08:00,1.5\nM2,08:00,2.5\nM3,08:00,3.5\nM2,08:00,2.6\n"
    output = "ok M1\nok M2\nok M3\nok M2\n"
    samples = [0, output.size].map(written => Sample { bytes_read: 15, output: written, input: 15 })
    ending = Ending { fate: :exited(0), total_read: 15, output_size: output.size }
    leave_import(input, output, samples, ending)
    result = divide(each("", "--margin 0", "--margin 1G"))
    expect result.exit_code == 0 and result.stderr.starts_with("4 records: 4 finished")
    expect result.stderr.contains("it wrote records that it seemed not to have read")
    expect not result.stderr.contains("no record was waiting for")
  })
}

// These samples may be anything, as they are for an importer whose reads can't be seen.
test "whatever the offsets say, a key that has a line for each of its records is finished" (
  meters: List<Meter>,
  logged: List<(Meter, Bool)>,
  steps: List<(u8, u8)>,
  further: u8?,
  margin: u8?,
) {
  input = header + meters.map(meter => "{meter.id()},1\n").join("")
  output =
    logged.map(((meter, is_ok)) => "{if is_ok { "ok" } else { "bad" }} {meter.id()}\n").join("")
  var samples = List<Sample>(), written: Size = 0, offset: Size = 0
  for (more_output, more_input) in steps {
    (written, offset) = (written + Int(more_output) % 16, offset + Int(more_input) % 8)
    samples.push(Sample { bytes_read: offset, output: written, input: offset })
  }

  total_read: Size? = further.map(more => offset + Int(more) % 8)
  on_machine(() => {
    leave_import(input, output, samples, Ending {
      fate: :exited(0),
      total_read,
      output_size: output.size,
    })

    option = if margin is some(bytes) { "--margin {bytes % 16}" } else { "" }
    result = divide("--rejected-key 'bad \{id}' {option}")
    review = read_file("job/result/review.tsv") else panic("there's no review list")
    var whole_match = ""
    for index, meter in meters {
      successes = logged.count(line => line == (meter, true))
      if successes >= meters.count(record => record == meter) {
        expect not review.contains("\t{meter.id()},")
        expect read_file("job/result/remaining") is some(remaining)
          and not remaining.contains("\n{meter.id()},")
      } else {
        other = if logged.has((meter, false)) { "rejected" } else { "no output" }
        reason = if successes > 0 { "shared key" } else { other }
        whole_match.add("{index + 2}\t{reason}\t{meter.id()},1\n")
      }
    }

    if result.stderr.contains("it wrote records that it seemed not to have read") {
      expect review == whole_match and read_file("job/result/remaining") == header
      expect result.exit_code == if review.is_empty() { 0 } else { 1 }
    }
  })
}
