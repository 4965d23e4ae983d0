// An input that has changed since the journal began.
import system { FileTime }
import server/scenarios { CommandResult, read_file, remove_file, wait, write_file }
import ../main { on_machine }
import ../positions { Sample }
import ./helpers {
  copy_input, divide, edit_input_in_secret, leave_crash, leave_export, leave_import, readings,
  set_modified, start_and_log, start_import, two_samples, watch_import,
}

with scenarios

test "a changed input gets no resume file" {
  on_machine(() => {
    leave_crash()
    write_file("in", each(readings + "f,6\n", readings.replace("5", "6"), ""))
    expect divide().exit_code == 3
    expect read_file("job/result/remaining") is none
  })
}

test "an importer that adds to its own input gets no resume file" {
  on_machine(() => {
    process = start_and_log("+a\n", 2s, code: 1)
    write_file("in", readings + "f,6\n")
    expect process.wait_for_exit(1m) == 3 and process.stderr().contains("changed")
    expect read_file("job/result/remaining") is none
  })
}

test "an input that changed during the run stays changed, though it's restored" {
  on_machine(() => {
    copy_input(readings)
    process = start_import(3s)
    wait(1s)
    write_file("in", readings.replace("b,2\n", ""))
    expect process.wait_for_exit(1m) == 3
    copy_input(readings)
    expect divide("--margin 0").exit_code == 3
    expect read_file("job/result/remaining") is none
  })
}

type Restoring = during_the_run | after_the_run | after_the_watcher_is_killed

test "no change to the input during the run is forgotten" (
  kept: u8,
  added: Text,
  keeps_time: Bool,
  start: u8,
  restoring: Restoring,
) {
  edited = readings.first_bytes(kept) + added

  // An edit that keeps the size and the time only shows in the hash, when the run ends.
  is_noticeable = not keeps_time
    or edited.size != readings.size
    or (edited != readings and restoring is :after_the_run)
  on_machine(() => {
    copy_input(readings)
    process = start_import(3s, options: "--interval 500ms")
    wait(1s + 4ms * Int(start))
    copy_input(edited, FileTime.from_nanos(if keeps_time { 7 } else { 8 }))
    wait(700ms)
    match restoring {
      :during_the_run => copy_input(readings)
      :after_the_run => {}
      :after_the_watcher_is_killed => process.signal(:kill)
    }

    expect process.wait_for_exit(1m) is not none
    copy_input(readings)
    if is_noticeable {
      expect divide("--margin 0 --out again").exit_code == 3
      expect read_file("job/result/remaining") is none and read_file("again/remaining") is none
    }
  })
}

test "a changed input is reported ahead of a carriage return" {
  on_machine(() => {
    leave_import("id\ra,1\r", "", [], none)
    edit_input_in_secret("id\rb,1\r")
    expect divide().exit_code == 3
  })
}

test "a changed input is reported ahead of a missing output" {
  on_machine(() => {
    leave_import(readings, "", [Sample { bytes_read: 0, output: 5, input: 0 }], none)
    remove_file("out")
    edit_input_in_secret(readings.replace("5", "6"))
    expect divide().exit_code == 3
  })
}

test "a changed input is reported ahead of a late output, vouched for or not" {
  on_machine(() => {
    leave_import(readings, "", two_samples, none)
    wait(1h)
    write_file("out", "ok a\n")
    edit_input_in_secret(readings.replace("5", "6"))
    expect divide(each("", "--trust-output")).exit_code == 3
  })
}

test "a changed input is reported ahead of a bad export" {
  on_machine(() => {
    leave_crash()
    export = leave_export(each("a\nb", "a\n", "b\nc\n", "a\nb\n"), count: 2)
    if each(true, false) { set_modified("db", FileTime.from_nanos(7)) }
    edit_input_in_secret(readings.replace("5", "6"))
    expect divide(export).exit_code == 3
    expect read_file("job/result/summary.txt") is none
  })
}

// NOTES.md asks whether this should be so.
test "an output that was replaced is reported ahead of a change that only the hash shows" {
  on_machine(() => {
    expect watch_import("+a\n").exit_code == 1
    write_file("out", "+b\n")
    edit_input_in_secret(readings.replace("5", "6"))
    expect divide("--out again") == CommandResult {
      exit_code: 4,
      stderr: "resume-import: \"/here/out\" no longer holds what this run wrote\n",
    }

    write_file("out", "+a\n")
    expect divide("--out again").exit_code == 3 and read_file("again/remaining") is none
  })
}
