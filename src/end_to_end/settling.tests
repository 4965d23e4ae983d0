// Settling the review list by an export of the database.
import system { FileTime }
import server/scenarios { CommandResult, read_file, wait }
import ../journal { Ending }
import ../main { on_machine }
import ../positions { Sample }
import ./helpers {
  divide, leave_crash, leave_export, leave_import, meter_keys, meter_row, readings, set_modified,
  two_samples, watch_import,
}

with scenarios

test "an export settles the review list, once it has passed its checks" {
  on_machine(() => {
    input = "meter,time,kwh\nM1,08:00,1.5\nM2,08:00,-1\nM3,08:00,3.5\nM4,08:00,4.5\n"
      + "M5,08:00,5.5\nM5,08:00,5.6\nM6,08:00,6.5\nEND\n"
    watched = watch_import("OK M1 08:00\nREJECTED M2 08:00 negative\n", input, meter_keys)
    expect watched.exit_code == 1 and watched.stderr.contains("Rejected")
    short = leave_export("08:00|M1\n08:00|M9\n08:00|M5\n", meter_row, count: 4)
    expect divide("--out settled {short}") == CommandResult {
      exit_code: 4,
      stderr: "resume-import: the export db can't be used: it has 3 lines, but --stored-count is 4\n",
    }

    with_seconds = leave_export("08:00:00|M9\n08:00:00|M5\n08:00:00|M4\n08:00:00|M1\n", meter_row)
    refused = divide("--out settled {with_seconds}")
    expect refused.exit_code == 4 and refused.stderr.ends_with("2 of the input: M1,08:00,1.5\n")

    good = leave_export("08:00|M9\n08:00|M5\n08:00|M4\n08:00|M1\n", meter_row)
    expect divide("--out settled {good}").exit_code == 1
    expect read_file("settled/remaining") == "meter,time,kwh\nM3,08:00,3.5\nM6,08:00,6.5\n"
    expect read_file("settled/review.tsv") == """
      3\trejected\tM2,08:00,-1
      6\tshared key\tM5,08:00,5.5
      7\tshared key\tM5,08:00,5.6
      9\tno key\tEND

      """
    expect read_file("settled/summary.txt") == """
      8 records: 2 finished, 4 doubtful, 2 untouched
      Rejected by the importer: 1
      Settled by the export: 1 stored, 2 not stored
      The importer exited with code 1.
      It was never seen to move through the input, so the export had to decide.

      """
  })
}

test "an export can finish every record" {
  on_machine(() => {
    input = "meter,time,kwh\nM1,08:00,1.5\nM1,08:00,1.6\nM2,08:00,2.5"
    watched = watch_import("", input, meter_keys)
    expect watched.exit_code == 1 and watched.stderr.contains("Review")
    export = leave_export("08:00|M1\r\n08:00|M2\r\n08:00|M1\r\n", meter_row)
    result = divide("--out settled {export}")
    expect result.exit_code == 0 and not result.stderr.contains("Review")
    expect result.stderr.contains("Settled by the export: 3 stored, 0 not stored\n")
  })
}

test "an untouched record that's in the export isn't imported again" {
  on_machine(() => {
    leave_crash()
    expect divide(leave_export("d\nc\na\n")) == CommandResult {
      exit_code: 1,
      stderr: """
        5 records: 2 finished, 1 doubtful, 2 untouched
        Settled by the export: 1 stored, 1 not stored
        The importer was killed by signal 9.
        It was seen at input offset 15 of 27, and it read no further than 19.
        Output lines that are incomplete: 1
        Resume with job/result/remaining
        Review job/result/review.tsv

        """,
    }

    expect read_file("job/result/remaining") == "id,kwh\nb,2\ne,5\n"
    expect read_file("job/result/review.tsv") == "5\tin export\td,4\n"
  })
}

test "the offsets give a resume file, and a fresh export corrects it" {
  on_machine(() => {
    // The importer read a few kilobytes more after it was last seen, which end inside M3.
    (columns, long) = ("meter,time,kwh\n", "M3,08:00,3.5,{"0".repeat(100_000)}\n")
    input = "{columns}M1,08:00,1.5\nM2,08:00,2.5\n{long}M4,08:00,4.5\nM5,08:00,5.5\n"
    first = Sample { bytes_read: 17_335, output: 12, input: 28 }
    second = Sample { bytes_read: 24_324, output: 40, input: 41 }
    ending = Ending { fate: :exited(1), total_read: 24_563, output_size: 40 }
    old_export = leave_export("08:00|M1\n", meter_row)
    wait(1s)
    output = "OK M1 08:00\nREJECTED M2 08:00 duplicate\n"
    leave_import(input, output, [first, first, second, second], ending)
    expect divide(meter_keys).stderr
      .starts_with("5 records: 1 finished, 2 doubtful, 2 untouched\nRejected by the importer: 1\n")
    expect read_file("job/result/remaining") == "{columns}M4,08:00,4.5\nM5,08:00,5.5\n"
    expect read_file("job/result/review.tsv") == "3\trejected\tM2,08:00,2.5\n4\tno output\t{long}"

    refused = divide("{meter_keys} --out settled {old_export}")
    expect refused.exit_code == 4 and refused.stderr.contains("modified before the journal")

    export = leave_export("08:00|M4\n08:00|M2\n08:00|M1\n", meter_row)
    result = divide("{meter_keys} --out settled {export} --retry-rejected")
    expect result.exit_code == 1 and result.stderr.starts_with("""
      5 records: 1 finished, 2 doubtful, 2 untouched
      Rejected by the importer: 1
      Rejected, to be tried again: 0
      Settled by the export: 0 stored, 1 not stored

      """)
    expect read_file("settled/remaining") == "{columns}{long}M5,08:00,5.5\n"
    expect read_file("settled/review.tsv")
      == "3\trejected\tM2,08:00,2.5\n5\tin export\tM4,08:00,4.5\n"
  })
}

test "settling needs no reach, and no remark denies what it found" {
  on_machine(() => {
    // The reach is unknown, unconfirmed or contradicted.
    (samples, total_read): (List<Sample>, Size?) = each(
      (copy two_samples[..], none),
      ([two_samples[0], two_samples[0]], 111),
      (copy two_samples[..], 115),
    )
    output = if total_read == 115 { "ok d\n" } else { "" }
    ending = total_read.map(_ => Ending { fate: :killed(9), total_read, output_size: output.size })
    leave_import(readings, output, samples, ending)
    expect divide("--out usual").stderr.contains("is called untouched")
    summary = divide(leave_export("d\n")).stderr
    expect summary.starts_with("5 records: 1 finished, 0 doubtful, 4 untouched\n")
    expect summary.count("untouched") == 1 and not summary.contains("margin")
  })
}

test "an export from before the journal's last entry is refused" {
  on_machine(() => {
    leave_crash()
    export = leave_export("a\n")
    written = 1_900_000_000_000_000_000
    delay = each(-1, 0, 1)
    set_modified("job/journal", FileTime.from_nanos(written))
    set_modified("db", FileTime.from_nanos(written + delay))
    result = divide(export)
    expect result.exit_code == if delay < 0 { 4 } else { 1 }
    expect result.stderr.contains("db can't be used: it was modified before") == (delay < 0)
    expect (read_file("job/result/summary.txt") is none) == (delay < 0)
  })
}

test "a shared key is looked for however early it is, and though it was rejected" {
  on_machine(() => {
    // The first a is finished before the other two are read.
    later = List.filled_by(1001, at => "k{at}")
    input = "id,kwh\na,1\na,2\na,3\n" + later.map(id => "{id},1\n").join("")
    output = "ok a\nok a\n{each("", "-a\n")}" + later.map(id => "ok {id}\n").join("")
    leave_import(input, output, [Sample { bytes_read: 11, output: 5, input: 11 }], none)
    result = divide(leave_export(later.join("\n") + "\n") + ` --rejected-key=-{id}`)
    expect result.exit_code == 4 and result.stderr.ends_with("line 3 of the input: a,2\n")
    expect read_file("job/result/summary.txt") is none
  })
}
