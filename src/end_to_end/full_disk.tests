// A disk that fills before or during the import.
import exec { Script }
import system { FileTime }
import server/scenarios { main_host, power_loss, read_file, run_command, wait, write_file }
import ../main { on_machine }
import ./helpers {
  copy_input, divide, readings, set_free_bytes, start_and_log, start_import, watch_command,
}

with scenarios

test "an import only starts if its ending will fit" (free_bytes: u16) {
  on_machine(() => {
    write_file("in", readings)
    Exec.register("load", Script { steps: [:sleep(1s)], code: 7 })
    set_free_bytes(Int(free_bytes) * 13 % 2000)
    first = run_command("{watch_command} load")
    set_free_bytes(1 << 30)
    if Exec.calls.is_empty() {
      expect first.exit_code == 4
      expect run_command("{watch_command} load").exit_code == 1
    }

    summary = divide("--out again").stderr
    expect summary.contains("exited with code 7") and not summary.contains("damaged")
  })
}

test "a full disk during the watch doesn't stop the import" {
  on_machine(() => {
    write_file("in", "a,1\n")
    process = start_import(5s)
    wait(1s)
    write_file("out", "+a\n")
    set_free_bytes(0)
    wait(1s)
    set_free_bytes(1 << 30)
    expect process.wait_for_exit(1m) == 0
    expect process.stderr().count("a sample was lost") == 1 and Exec.signals.is_empty()
  })
}

test "a disk that's full when the importer dies doesn't lose the ending" {
  on_machine(() => {
    process = start_and_log("+a\n", 2s, code: 7)
    set_free_bytes(0)
    expect process.wait_for_exit(1m) == 4
    set_free_bytes(1 << 30)
    expect divide().stderr.contains("The importer exited with code 7.")
  })
}

type InputEdit = not_edited | during_the_run | at_the_last_moment | in_secret

test "whenever the disk fills, the ending and any change to the input are remembered" (
  start: u8,
  free_bytes: u8,
  input_edit: InputEdit,
) {
  on_machine(() => {
    copy_input(readings)
    process = start_import(3s, code: 7, options: "--interval 400ms")
    wait(500ms + 4ms * Int(start))
    write_file("out", "+a\n")
    set_free_bytes(free_bytes)
    wait(1s - 4ms * Int(start) + if input_edit is :at_the_last_moment { 1500ms } else { 0s })
    if input_edit is not :not_edited {
      set_free_bytes(1 << 30)
      time = FileTime.from_nanos(if input_edit is :in_secret { 7 } else { 8 })
      copy_input(readings.replace("5", "6"), time)
      set_free_bytes(0)
    }

    exit_code = process.wait_for_exit(1m)
    set_free_bytes(1 << 30)
    copy_input(readings)
    result = divide("--out again")
    if input_edit is :not_edited {
      expect result.stderr.contains("exited with code 7") and not result.stderr.contains("damaged")
    } else {
      expect exit_code == 3 and result.exit_code == 3
    }
  })
}

test "a change to the input is noted late, if even the kept room can't be written" {
  on_machine(() => {
    copy_input(readings)
    process = start_import(3s, options: "--interval {each("100ms", "1s")}")
    wait(1500ms)
    copy_input(readings + "f,6\n")
    main_host().edit_disk(disk => disk.fullness = :full)
    wait(1s)
    main_host().edit_disk(disk => disk.fullness = :not_full)
    copy_input(readings)
    expect process.wait_for_exit(1m) == 3
  })
}

test "kept room isn't a damaged line, though the watcher never used it" {
  on_machine(() => {
    write_file("in", readings)
    process = start_import(1h)
    wait(1s)
    write_file("out", "+a\n")
    set_free_bytes(each(0, 20, 1 << 30))
    wait(1s)
    process.signal(:kill)
    wait(1s)
    set_free_bytes(1 << 30)
    result = divide()
    expect result.exit_code == 1 and not result.stderr.contains("damaged")
  })
}

test "the latest sample on a full disk survives a power cut" {
  on_machine(() => {
    write_file("in", readings)
    _ = start_import(1h)
    wait(3s)
    write_file("out", "+a\n+b\n")
    set_free_bytes(0)
    wait(2s)
    power_loss()
    expect read_file("job/journal") is some(saved) and saved.contains(`"output":6`)
  })
}
