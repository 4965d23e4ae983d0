// Mistakes in a request, and correcting them.
import exec { Script }
import io
import server/scenarios { CommandResult, main_host, read_file, run_command, write_file }
import ../main { on_machine }
import ./helpers { divide, leave_crash, leave_import, readings, watch_command }

with scenarios

test "a mistake is refused before the importer starts" {
  on_machine(() => {
    write_file("in", readings)
    write_file("old", "+a\n")
    options = each(
      "--input absent",
      "--input .",
      "--output in --append",
      "--output old",
      "--output .",
      `--output-key {other}`,
      "--rejected-key *",
      `--rejected-key {other}`,
      "--interval 0s",
      `--rejected-key=-{id} --retry-rejected`,
    )
    expect run_command("{watch_command} {options} load").exit_code == 2
    expect read_file("job/journal") is none and Exec.calls.is_empty()
  })
}

test "an importer that can't start leaves the job free for another try" {
  on_machine(() => {
    write_file("in", "")
    Exec.only_scripts = true
    Exec.register("load", Script {})
    expect run_command("{watch_command} lode") == CommandResult {
      exit_code: 2,
      stderr: "resume-import: can't run lode: no such file or folder\n",
    }

    expect run_command("{watch_command} load").exit_code == 0
  })
}

test "a bad request is refused, and earlier results are kept" {
  on_machine(() => {
    leave_crash()
    write_file("kept/review.tsv", "my notes")
    options = each(
      "--out kept",
      "--margin lots",
      "--input-key *",
      `--output-key {other}`,
      "--rejected-key *",
      `--rejected-key {other}`,
      "--stored out",
      "--stored out --stored-count 0",
      `--stored out --stored-key {id}`,
      `--stored-key {id} --stored-count 0`,
      `--stored absent --stored-key {id} --stored-count 0`,
      `--stored kept --stored-key {id} --stored-count 0`,
      `--stored out --stored-key * --stored-count 0`,
      `--stored out --stored-key {other} --stored-count 0`,
      `--stored out --stored-key {id} --stored-count=-1`,
    )
    expect divide(options).exit_code == 2
    expect read_file("kept/review.tsv") == "my notes" and read_file("job/result/remaining") is none
  })
}

test "a mistyped folder is a bad request, and is named" {
  on_machine(() => {
    leave_crash()
    write_file("monday/notes.txt", "no journal here\n")
    (options, path) = each(
      ("--job job --out x/y/z", "x/y"),
      ("--job tuesday", "tuesday"),
      ("--job monday", "monday"),
    )
    result = run_command("divide {options}")
    expect result.exit_code == 2 and result.stderr.contains(path)
  })
}

test "whatever the two paths lead to, divide either works or names the wrong one" {
  job = each("job", "job/", "empty", "in", "absent", "absent/job", "in/job", "/absent")
  out = each(
    "new",
    "new/",
    "empty/new",
    "empty/new/",
    "absent/new",
    "a/b/c",
    "in/new",
    "/absent/new",
  )
  on_machine(() => {
    leave_crash()
    main_host().run_function(() => io.make_folders("empty") catch e { panic("{e}") })
    result = run_command("divide --job {job} --out {out}")
    wrong = [job].filter(path => not path.starts_with("job"))
      + [out].filter(path => not path.trim_prefix("empty/").starts_with("new"))
    if wrong.is_empty() {
      expect result.exit_code == 1 and read_file("{out.trim_suffix("/")}/remaining") is not none
    } else {
      expect result.exit_code == 2 and wrong.any(path => result.stderr.contains(path))
    }
  })
}

test "a pattern can be corrected afterward" {
  on_machine(() => {
    leave_import("id,kwh\na,1\n", "done:a\n", [], none)
    expect divide().stderr.contains("don't fit the pattern: 1")
    expect divide(`--out fixed --output-key done:{id}`).exit_code == 0
  })
}
