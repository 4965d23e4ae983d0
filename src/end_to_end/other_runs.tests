// An output that has other runs' lines, or that was modified late and may have them.
import codec
import sha256
import system { FileTime }
import server/scenarios { power_loss, read_file, remove_file, wait, write_file }
import ../journal { Ending }
import ../main { on_machine }
import ../positions { Sample }
import ./helpers {
  Meter, divide, leave_export, leave_import, meter_keys, readings, set_modified, start_and_log,
  two_samples, watch_import,
}

with scenarios

test "the output of earlier and later runs finishes nothing" {
  on_machine(() => {
    ending = Ending { fate: :exited(1), total_read: 115, output_size: 14 }
    leave_import(readings, "ok b\nok a\nok b\nok e\n", two_samples, ending, output_start: 5)
    expect divide().stderr.starts_with("5 records: 1 finished, 1 doubtful, 3 un")
  })
}

test "with --append, only what the importer adds to the output counts" {
  on_machine(() => {
    write_file("out", "OK M1 08:00\n")
    input = "meter,time,kwh\nM1,08:00,1.5\nM2,08:00,2.5\n"
    result = watch_import("OK M1 08:00\nOK M2 08:00\n", input, "{meter_keys} --append")
    expect result.exit_code == 1 and result.stderr.contains("Review")
    expect read_file("job/result/review.tsv") == "2\tno output\tM1,08:00,1.5\n"
  })
}

test "an output that a later run made finishes nothing" {
  on_machine(() => {
    ending = Ending { fate: :exited(1), total_read: 0, output_size: none }
    leave_import(readings, "ok a\nok b\n", [], ending)
    expect divide().stderr.starts_with("5 records: 0 finished, 5 doubtful")
  })
}

test "a later run's output in place of this one's finishes nothing" {
  on_machine(() => {
    expect watch_import("+a\nconnection refused\n").exit_code == 1
    write_file("out", "+a\n+b\n+c\n+d\n+e\n")
    expect divide("--out again").exit_code == 4
    expect read_file("again/summary.txt") is none
  })
}

test "whatever becomes of the output, dividing again gives the same results or none" (
  logged: List<Meter>,
  lost_bytes: u8,
  later: List<Meter>,
) {
  output = logged.filter(meter => meter is not :e).map(meter => "+{meter.name}\n").join("")
  now = output.first_bytes(max(output.size - Int(lost_bytes) % 16, 0))
    + later.map(meter => "+{meter.name}\n").join("")
  on_machine(() => {
    expect watch_import(output).exit_code == 1
    summary = read_file("job/result/summary.txt")
    write_file("out", now)
    result = divide("--out again")
    if now.starts_with(output) {
      expect result.exit_code == 1 and read_file("again/summary.txt") == summary
      expect read_file("again/review.tsv") == read_file("job/result/review.tsv")
    } else {
      expect result.exit_code == 4 and read_file("again/summary.txt") is none
    }
  })
}

test "another day's output doesn't finish a job whose watcher was killed" {
  on_machine(() => {
    process = start_and_log("+a\n", 1h)
    wait(1s)
    process.signal(:kill)
    wait(24h)
    write_file("out", "+a\n+b\n+c\n+d\n+e\n")
    result = divide()
    expect result.exit_code == 4 and read_file("job/result/summary.txt") is none
    expect result.stderr.contains("/here/out") and result.stderr.contains("--trust-output")
  })
}

type RunEnd = watcher_killed | power_cut | importer_exits | output_moved_and_importer_exits

test "however a run ends, an output from well afterward finishes nothing" (
  end: RunEnd,
  logged: List<Meter>,
  later: List<Meter>,
  is_replaced: Bool,
  delay: u8,
) {
  output = logged.map(meter => "+{meter.name}\n").join("")
  added = later.map(meter => "+{meter.name}\n").join("")
  stored = [Meter.a, :b, :c, :d, :e].count(meter => logged.has(meter))
  on_machine(() => {
    process = start_and_log(output, 3s, code: 1)
    wait(1s)
    match end {
      :watcher_killed => process.signal(:kill)
      :power_cut => power_loss()
      :importer_exits => {}
      :output_moved_and_importer_exits => remove_file("out")
    }

    wait(12s + 1m * Int(delay))
    write_file("out", if is_replaced { added } else { output + added })
    result = divide("--out again")
    if read_file("again/summary.txt") is some(summary) {
      expect summary.words().get(2)?.to_int() is some(finished) and finished <= stored
    } else {
      expect result.exit_code == 4
    }
  })
}

// What a journal knows about the output, and whether that leaves its lines in doubt.
table Knowledge         | is_in_doubt: Bool {
  no_ending             | true
  ended                 | false
  ended_without_a_hash  | true
  never_seen            | false
  seen_then_missing     | true
  seen_early_on         | true
  appended_then_missing | true
}

test "only an output that's in doubt, and over 10 s late, needs vouching for" {
  knowledge = each(Knowledge.all)
  ten_seconds = 10_000_000_000
  delay = each(-2 * ten_seconds, ten_seconds, ten_seconds + 1, 9000 * ten_seconds)
  samples: List<Sample> = match knowledge {
    :no_ending | :ended | :ended_without_a_hash | :seen_then_missing => copy two_samples[..]
    :seen_early_on => [Sample { bytes_read: 0, output: 5, input: 0 }, two_samples[0]]
    :never_seen | :appended_then_missing => []
  }

  output_size: Size? = if knowledge is :ended | :ended_without_a_hash { 5 } else { none }
  output_sha256: Text? = if knowledge is :ended { codec.hex(sha256.sha256("ok a\n")) } else { none }
  ending = Ending { fate: :exited(1), total_read: 0, output_size, output_sha256 }
  on_machine(() => {
    output_start = if knowledge is :appended_then_missing { 5 } else { 0 }
    leave_import(
      readings,
      "ok a\n",
      samples,
      if knowledge is :no_ending { none } else { ending },
      output_start,
    )
    written = 1_800_000_000_999_999_999
    set_modified("job/journal", FileTime.from_nanos(written))
    set_modified("out", FileTime.from_nanos(written))
    expect divide("--out prompt").exit_code == 1
    usual = read_file("prompt/summary.txt") else panic("there's no summary")

    set_modified("out", FileTime.from_nanos(written + delay))
    is_needed = knowledge.is_in_doubt and delay > ten_seconds
    expect divide().exit_code == if is_needed { 4 } else { 1 }
    expect read_file("job/result/summary.txt") == if is_needed { none } else { usual }

    expect divide("--out vouched --trust-output").exit_code == 1
    remark = "The operator vouched for the output, which was modified well after the journal.\n"
    expect read_file("vouched/summary.txt") == if is_needed { usual + remark } else { usual }
    expect read_file("vouched/review.tsv") == read_file("prompt/review.tsv")
  })
}

test "an output that was never made needs no vouching for" {
  on_machine(() => {
    leave_import(readings, "", [], none)
    remove_file("out")
    set_modified("job/journal", FileTime.from_nanos(7))
    expect divide().exit_code == 1
  })
}

test "vouching doesn't bring back an output that's known to be gone" {
  on_machine(() => {
    expect watch_import("+a\n+b\n").exit_code == 1
    wait(1h)
    if each(true, false) { write_file("out", "+b\n+a\n") } else { remove_file("out") }
    result = divide("--out again --trust-output")
    expect result.exit_code == 4 and result.stderr.contains("/here/out")
  })
}

test "an export doesn't vouch for a late output" {
  on_machine(() => {
    leave_import(readings, "", two_samples, none)
    wait(1h)
    write_file("out", "ok a\n")
    export = leave_export("a\n")
    expect divide(export).exit_code == 4
    expect divide("{export} --trust-output").exit_code == 1
  })
}
