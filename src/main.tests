// These tests run the real main on a simulated machine.
import io
import server/scenarios {
  CommandResult, main_host, read_file, remove_file, run_command, write_file,
}
import ./fingerprint
import ./journal { Beginning, Ending }
import ./positions { Sample }

// The records start at offsets 7, 11, 15, 19 and 23.
const readings = "id,kwh\na,1\nb,2\nc,3\nd,4\ne,5\n"

fn on_machine(scene: fn()) { scenarios.run(main, autostart: false, scene) }

// Leaves the files of an import that has ended.
fn leave_import(
  input: Str,
  output: Str,
  samples: [Sample],
  ending: Ending?,
  output_start: Size = 0,
) {
  write_file("in", input)
  write_file("out", output)
  main_host().run_function(() => {
    write_journal(samples, ending, output_start) catch e { panic("{e}") }
  })
}

fn write_journal(samples: [Sample], ending: Ending?, output_start: Size) {
  io.make_folders("job")
  journal.begin("job/journal", Beginning {
    input: "/here/in",
    input_key: `{id},*`,
    header_lines: 1,
    fingerprint: fingerprint.of(io.open("in")),
    output: "/here/out",
    output_key: `ok {id}`,
    output_start,
  })

  for sample in samples { journal.add_sample("job/journal", sample) }
  if ending is some(known) { journal.end("job/journal", known) }
  journal.sync("job/journal")
}

const two_samples = [
  Sample { bytes_read: 111, output: 0, input: 11 },
  Sample { bytes_read: 115, output: 5, input: 15 },
]

// The importer read c after the last sample, and died as it wrote b.
fn leave_crash() {
  ending = Ending { fate: :killed(9), total_read: 119, output_size: 9 }
  leave_import(readings, "ok a\nok b", two_samples, ending)
}

test "a crashed import is divided" with scenarios {
  on_machine(() => {
    leave_crash()
    expect run_command("divide job") == CommandResult {
      exit_code: 1,
      stderr: """
        5 records: 1 finished, 2 doubtful, 2 untouched
        The importer was killed by signal 9.
        It was seen at input offset 15 of 27, and it read no further than 19.
        Output lines that are incomplete: 1
        Resume with job/result/remaining
        Review job/result/review.tsv

        """,
    }

    expect read_file("job/result/remaining") == "id,kwh\nd,4\ne,5\n"
    expect read_file("job/result/review.tsv") == "3\tno output\tb,2\n4\tno output\tc,3\n"
  })
}

test "a changed input gets no resume file" with scenarios {
  on_machine(() => {
    leave_crash()
    write_file("in", each(readings + "f,6\n", readings.replace("5", "6"), ""))
    expect run_command("divide job").exit_code == 3
    expect read_file("job/result/remaining") is none
  })
}

test "if the watcher died too, nothing is untouched until there's a margin" with scenarios {
  on_machine(() => {
    leave_import(readings, "ok a\nok b\nok c\n", two_samples, none)
    expect run_command("divide job").stderr.contains("divide again with --margin")
    expect read_file("job/result/remaining") == "id,kwh\n"
    expect run_command("divide job --margin 0 --out small").stderr.contains("may be too small")
    expect read_file("small/remaining") == "id,kwh\n"
    expect run_command("divide job --margin 8 --out enough").exit_code == 1
    expect read_file("enough/remaining") == "id,kwh\ne,5\n"
  })
}

test "the output of earlier and later runs finishes nothing" with scenarios {
  on_machine(() => {
    ending = Ending { fate: :exited(1), total_read: 115, output_size: 14 }
    leave_import(readings, "ok b\nok a\nok b\nok e\n", two_samples, ending, output_start: 5)
    expect run_command("divide job").stderr.starts_with("5 records: 1 finished, 1 doubtful, 3 un")
  })
}

test "a missing output is only taken as empty if it was never seen" with scenarios {
  on_machine(() => {
    output_size = each(0, 5)
    leave_import(readings, "", [], Ending { fate: :exited(1), total_read: 0, output_size })
    remove_file("out")
    expect run_command("divide job").exit_code == if output_size == 0 { 1 } else { 4 }
  })
}

test "a pattern can be corrected afterward" with scenarios {
  on_machine(() => {
    leave_import("id,kwh\na,1\n", "done:a\n", [], none)
    expect run_command("divide job").stderr.contains("don't fit the pattern: 1")
    expect run_command(`divide job --out fixed --output-key done:{id}`).exit_code == 0
  })
}

test "a bad request is refused, and earlier results are kept" with scenarios {
  on_machine(() => {
    leave_crash()
    write_file("kept/review.tsv", "my notes")
    options = each("--out kept", "--margin lots", "--input-key *", `--output-key {other}`)
    expect run_command("divide job {options}").exit_code == 2
    expect read_file("kept/review.tsv") == "my notes" and read_file("job/result/remaining") is none
  })
}
