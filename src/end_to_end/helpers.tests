// What the tests in this folder share. They run the real main on a simulated machine.
import exec { Script }
import file_details
import io
import system { FileTime }
import server/scenarios {
  CommandResult, HostProcess, main_host, run_command, start_command, wait, write_file,
}
import ../fingerprint
import ../journal { Beginning, Ending }
import ../positions { Sample }

with scenarios

// The records start at offsets 7, 11, 15, 19 and 23.
pub const readings = "id,kwh\na,1\nb,2\nc,3\nd,4\ne,5\n"

pub const mark = "\u{feff}"

// With so few, generated records often share a key.
pub type Meter = a | b | c | d | e | f | g | h | marked

pub fn Meter.id(self) -> Text {
  if self is :marked { mark + @name } else { @name }
}

pub const header = "id,n\n"

// Leaves the files of an import that has ended.
pub fn leave_import(
  input: Str,
  output: [u8],
  samples: [Sample],
  ending: Ending?,
  output_start: Size = 0,
  header_lines: Size = 1,
) {
  write_file("in", input)
  write_file("out", output)
  main_host().run_function(() => {
    write_journal(samples, ending, output_start, header_lines) catch e { panic("{e}") }
  })
}

fn write_journal(samples: [Sample], ending: Ending?, output_start: Size, header_lines: Size) {
  io.make_folders("job")
  var writer = journal.begin("job/journal", Beginning {
    input: "/here/in",
    input_key: `{id},*`,
    header_lines,
    fingerprint: fingerprint.of(io.open("in")),
    output: "/here/out",
    output_key: `ok {id}`,
    output_start,
  })

  for sample in samples { writer.add_sample(sample) }
  if ending is some(known) { writer.end(known) }
  writer.sync()
}

pub const two_samples = [
  Sample { bytes_read: 111, output: 0, input: 11 },
  Sample { bytes_read: 115, output: 5, input: 15 },
]

// The importer read c after the last sample, and died as it wrote b.
pub fn leave_crash() {
  ending = Ending { fate: :killed(9), total_read: 119, output_size: 9 }
  leave_import(readings, "ok a\nok b", two_samples, ending)
}

pub const watch_command =
  `watch --job job --input in --input-key {id},* --output out --output-key +{id}`

// These options replace that command's patterns with ones whose keys have two parts.
pub const meter_keys = `--input-key {meter},{time},* --output-key 'OK {meter} {time}' `
  + `--rejected-key 'REJECTED {meter} {time} *'`

// The pattern for an export of such a job.
pub const meter_row = `{time}|{meter}`

// Starts to watch an importer that does nothing for `duration`, and then exits with `code`.
pub fn start_import(duration: Duration, code: Int = 0, options: Str = "") -> HostProcess {
  Exec.register("load", Script { steps: [:sleep(duration)], code })
  start_command("{watch_command} {options} load")
}

// The same for an input with a header. It returns a second later, once `output` has been logged.
pub fn start_and_log(
  output: Str,
  duration: Duration,
  code: Int = 0,
  input: Str = readings,
  options: Str = "",
) -> HostProcess {
  write_file("in", input)
  process = start_import(duration, code, "--header-lines 1 {options}")
  wait(1s)
  write_file("out", output)
  process
}

// Watches an importer that logs `output` and then fails.
pub fn watch_import(output: Str, input: Str = readings, options: Str = "") -> CommandResult {
  process = start_and_log(output, 2s, 1, input, options)
  CommandResult {
    exit_code: process.wait_for_exit(1m) else panic("it hung"),
    stderr: process.stderr(),
  }
}

pub fn divide(options: Str = "") -> CommandResult { run_command("divide --job job {options}") }

// Writes an export, and returns the options that settle by it. The count is true unless it's given.
pub fn leave_export(rows: Str, key: Str = `{id}`, count: Int? = none) -> Text {
  write_file("db", rows)
  "--stored db --stored-key {key} --stored-count {count else rows.count("\n")}"
}

// Writes the input with a time of its own, as `cp -p` does.
pub fn copy_input(contents: Str, time: FileTime = FileTime.from_nanos(7)) {
  write_file("in", contents)
  set_modified("in", time)
}

// If the size stays the same too, only the hash shows this.
pub fn edit_input_in_secret(contents: Str) { copy_input(contents, modified("in")) }

pub fn set_modified(path: Path, time: FileTime) {
  main_host().run_function(() => file_details.set_times(path, time, time) catch e { panic("{e}") })
}

fn modified(path: Path) -> FileTime {
  stat = main_host().run_function(() => io.stat(path) catch e { panic("{e}") })
  stat?.modified else panic("the file is missing")
}

pub fn set_free_bytes(count: Int) { main_host().edit_disk(disk => disk.free_bytes = count) }
