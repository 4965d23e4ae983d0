// An output that was never made, or was moved away.
import server/scenarios { read_file, remove_file, wait, write_file }
import ../journal { Ending }
import ../main { on_machine }
import ../positions { Sample }
import ./helpers {
  divide, leave_export, leave_import, meter_keys, meter_row, readings, set_free_bytes,
  start_and_log, start_import,
}

with scenarios

// Once the output is back with lines for a, b, c, d and e, the first `counted` of them count.
fn check_missing_output(line_start: Str, was_seen: Bool, counted: Int) {
  missing = divide("--out missing --trust-output")
  expect missing.exit_code == if was_seen { 4 } else { 1 }
  expect missing.stderr.contains("/here/out") == was_seen
  expect (read_file("missing/summary.txt") is none) == was_seen

  write_file("out", "abcde".char_list().map(id => "{line_start}{id}\n").join(""))
  expect divide("--out back --trust-output").stderr.starts_with("5 records: {counted} finished")
}

test "a missing output is only taken as empty if it was never seen" {
  on_machine(() => {
    output_size = each(0, 5)
    leave_import(readings, "", [], Ending { fate: :exited(1), total_read: 0, output_size })
    remove_file("out")
    expect divide().exit_code == if output_size == 0 { 1 } else { 4 }
  })
}

test "a log that was moved away is missed, and counts once it's back" {
  on_machine(() => {
    input = "meter,time,kwh\nM1,08:00,1.5\nM2,08:00,-1\nM3,08:00,3.5\n"
    log = "OK M1 08:00\nREJECTED M2 08:00 negative\nOK M3 08:00\n"
    process = start_and_log(log, 3s, code: 1, input: input, options: meter_keys)
    wait(1s)
    remove_file("out")
    expect process.wait_for_exit(1m) == 4 and process.stderr().contains("/here/out")
    export = leave_export("08:00:00|M1\n08:00:00|M3\n", meter_row)
    expect divide("--out settled {export}").exit_code == 4
    expect read_file("job/result/summary.txt") is none and read_file("settled/summary.txt") is none

    write_file("out", log)
    expect divide("--out again --trust-output").stderr
      .starts_with("3 records: 2 finished, 1 doubtful, 0 untouched\nRejected by the importer: 1\n")
  })
}

// Where a sample finds an importer that has read all of its input.
type InputHandle = closed | at_the_end | rewound

test "all that any sample saw of a missing output counts, wherever the input's offset was" (
  looks: List<(InputHandle, u8)>,
  has_ending: Bool,
) {
  var samples = List<Sample>()
  for (handle, drawn_lines) in looks {
    input: Size = match handle {
      :at_the_end => readings.size
      :rewound if samples.any(sample => sample.input > 0) => 7
      else => 0
    }

    samples.push(Sample { bytes_read: 100, output: Int(drawn_lines) % 6 * 5, input })
  }

  seen = (samples.map(sample => sample.output).max() else 0) / 5
  ending = Ending { fate: :exited(1), total_read: 100, output_size: none }
  on_machine(() => {
    leave_import(readings, "", samples, if has_ending { ending } else { none })
    remove_file("out")
    check_missing_output("ok ", seen > 0, if has_ending { seen } else { 5 })
  })
}

test "a full disk doesn't hide what a missing output was seen to hold" {
  (lines_before_filling, is_watcher_killed) = (each(0, 1), each(false, true))
  on_machine(() => {
    write_file("in", readings)
    process = start_import(5s, code: 1, options: "--header-lines 1")
    for count in 0..=2 {
      set_free_bytes(1 << 30)
      write_file("out", "+a\n+b\n".first_bytes(count * 3))
      if count > lines_before_filling { set_free_bytes(0) }
      wait(1s)
    }

    remove_file("out")
    set_free_bytes(0)
    wait(1s)
    if is_watcher_killed { process.signal(:kill) }
    expect process.wait_for_exit(1m) is not none
    set_free_bytes(1 << 30)
    check_missing_output("+", true, if is_watcher_killed { 5 } else { 2 })
  })
}
