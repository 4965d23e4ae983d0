// Records that the importer rejected, and trying them again.
import server/scenarios { read_file, write_file }
import ../main { on_machine }
import ./helpers { divide, leave_export, leave_import, mark, meter_keys, meter_row, watch_import }

with scenarios

test "a rejection finishes nothing, though it fits the output's pattern too" {
  on_machine(() => {
    result = watch_import(
      "INSERTED M1 08:00\nREFUSED M2 08:00\n",
      "meter,time,kwh\nM1,08:00,1.5\nM2,08:00,-1\n",
      `--input-key {meter},{time},* --output-key '* {meter} {time}' `
        + `--rejected-key 'REFUSED {meter} {time}'`,
    )
    counts = "2 records: 1 finished, 1 doubtful, 0 untouched\nRejected by the importer: 1\n"
    expect result.exit_code == 1 and result.stderr.starts_with(counts)
    expect read_file("job/result/review.tsv") == "3\trejected\tM2,08:00,-1\n"

    // The job remembers the pattern, and divide can replace it.
    expect divide("--out again").exit_code == 1
    expect read_file("again/summary.txt") is some(summary) and summary.starts_with(counts)
    other = divide(`--out other --rejected-key 'BAD {meter} {time}'`)
    expect other.exit_code == 0 and not other.stderr.contains("Rejected")
  })
}

test "divide can supply the pattern for rejections, and only counts rows with that reason" {
  on_machine(() => {
    leave_import("id,kwh\na,1\na,2\nb,3\nb,4\nc,5\n", "ok a\n-a\n-b\n-c", [], none)
    result = divide(`--rejected-key=-{id}`)
    expect result.stderr.contains("Rejected by the importer: 2\n")
    expect not result.stderr.contains("don't fit")
    expect read_file("job/result/review.tsv") == """
      2\tshared key\ta,1
      3\tshared key\ta,2
      4\trejected\tb,3
      5\trejected\tb,4
      6\tno output\tc,5

      """
  })
}

test "rejected records can be tried again with the rest" {
  on_machine(() => {
    input = "meter,time,kwh\nM1,08:00,1.5\nM2,08:00,2.5\r\nM3,08:00,3.5\nM4,08:00,4.5\n"
      + "M5,08:00,5.5\nEND\n"
    output = "OK M1 08:00\nREJECTED M5 08:00 unknown meter\nREJECTED M2 08:00 unknown meter\n"
    watched = watch_import(output, input, meter_keys)
    expect watched.exit_code == 1 and watched.stderr.contains("Rejected")
    unsettled = divide("--out settled --retry-rejected")
    expect unsettled.exit_code == 2 and unsettled.stderr.contains("--stored")

    export = leave_export("{mark}08:00|M4\n08:00|M9\n08:00|M1\n", meter_row)
    result = divide("--out settled {export} --retry-rejected")
    expect result.exit_code == 1 and result.stderr.contains("again")
    expect read_file("settled/remaining")
      == "meter,time,kwh\nM2,08:00,2.5\r\nM3,08:00,3.5\nM5,08:00,5.5\n"
    expect read_file("settled/review.tsv") == "7\tno key\tEND\n"
    expect read_file("settled/summary.txt") == """
      6 records: 2 finished, 1 doubtful, 3 untouched
      Rejected, to be tried again: 2
      Settled by the export: 1 stored, 1 not stored
      The importer exited with code 1.
      It was never seen to move through the input, so the export had to decide.

      """

    // The job doesn't remember the flag.
    expect divide("--out again {export}").stderr
      .contains("1 untouched\nRejected by the importer: 2\nSettled")
  })
}

test "a rejected record isn't tried again if the database may have it" {
  on_machine(() => {
    // The export has a, one of the b's was stored, and c may be there without its mark.
    input = "id,kwh\na,1\nb,2\nb,3\n{mark}c,4\nd,5\nd,6"
    leave_import(input, "-a\nok b\n-b\n-{mark}c\n-d\n", [], none)
    expect divide(leave_export("a\nb\n") + ` --rejected-key=-{id} --retry-rejected`).stderr
      .starts_with("""
        6 records: 0 finished, 4 doubtful, 2 untouched
        Rejected by the importer: 2
        Rejected, to be tried again: 2
        Settled by the export: 0 stored, 0 not stored

        """)
    expect read_file("job/result/remaining") == "id,kwh\nd,5\nd,6"
    expect read_file("job/result/review.tsv")
      == "2\trejected\ta,1\n3\tshared key\tb,2\n4\tshared key\tb,3\n5\trejected\t{mark}c,4\n"
  })
}

test "retrying needs a pattern for rejections, though there may be none" {
  on_machine(() => {
    leave_import("id,kwh\na,1\n", "ok a\n", [], none)
    options = leave_export("a\n") + " --retry-rejected"
    refused = divide(options)
    expect refused.exit_code == 2 and refused.stderr.contains("--rejected-key")
    result = divide(options + ` --rejected-key=-{id}`)
    expect result.exit_code == 0 and result.stderr.contains("Rejected, to be tried again: 0\n")

    // A bad request is reported ahead of a changed input.
    write_file("in", "")
    expect divide(options + " --out again") == refused
  })
}
