// resume-import watch --job FOLDER [OPTION...] IMPORTER [ARGUMENT...]
// resume-import divide --job FOLDER [OPTION...]
//
// Follows an importer's offsets, and when it ends, divides its records into finished, doubtful and
// untouched.
import cli
import error
import io
import settings
import sockets
import system
import ./dividing { SearchFailed }
import ./exports { BadExport }
import ./fingerprint { InputChanged }
import ./importer { CannotStart, Importer }
import ./journal { Beginning }
import ./proc
import ./requests { Choices, ExportChoice, Refusal }
import ./results
import ./watching { Watched }

// Finds where to resume an import that died.
type Command =
  // run an import, and divide its records when it ends
  | watch(importer: cli.Setting, arguments: cli.Rest, Watch)
  | divide(Divide)  // divide the records of an import that has ended

Command is cli.Cli

data Watch {
  job: cli.File,  // a folder for this run's journal and results
  input: cli.File,  // the file that the importer reads
  input_key: Text,  // where an input line has its key, such as '{meter},{time},*'
  header_lines: Size = 0,  // how many lines come before the first record
  output: cli.File,  // the file where the importer writes a line for each record that's done
  output_key: Text,  // where such a line has the key, such as 'OK {meter} {time}'
  rejected_key: Text?,  // where a line that rejects a record has it, such as 'BAD {meter} {time} *'
  append: Bool,  // the importer adds to an output that has earlier runs' lines
  interval: Interval = 100ms,  // the time between samples
}

type Interval = Duration where it >= 1ms, "has to be at least 1ms"

Watch is cli.Cli {
  job as "--job FOLDER"
  input as "--input FILE"
  input_key as "--input-key PATTERN"
  output as "--output FILE"
  output_key as "--output-key PATTERN"
  rejected_key as "--rejected-key PATTERN"
  interval as "--interval DURATION"
}

data Divide {
  job: cli.File,      // the folder that watch was given
  out: cli.File?,     // the new folder for the results, in place of the job's result/
  margin: Text?,      // how far the importer may have read past what's known, such as 64M
  input_key: Text?,   // a pattern to use in place of the journal's
  output_key: Text?,  // a pattern to use in place of the journal's
  // a pattern for the output lines that reject a record, in place of any other
  rejected_key: Text?,
  trust_output: Bool,  // vouch that the output's lines are this run's, though it was modified later
  stored: cli.File?,  // an export of the database's rows, to settle the review list by
  stored_key: Text?,  // where a line of the export has the key, such as '{time}|{meter}'
  stored_count: Size?,  // the database's own count of those rows
  retry_rejected: Bool,  // when settling, put the rejected records in the resume file too
}

Divide is cli.Cli {
  job as "--job FOLDER"
  out as "--out FOLDER"
  margin as "--margin BYTES"
  input_key as "--input-key PATTERN"
  output_key as "--output-key PATTERN"
  rejected_key as "--rejected-key PATTERN"
  stored as "--stored FILE"
  stored_key as "--stored-key PATTERN"
  stored_count as "--stored-count N"
}

table Exit      | code: u8 {
  all_finished  | 0
  work_left     | 1
  refused       | 2
  input_changed | 3
  failed        | 4
}

fn watch(job: Path, program: cli.Setting, arguments: cli.Rest, options: Watch) -> u8 {
  check_request(job, options)
  io.make_folders(job)
  held = lock(job)
  journal_path: Path = "{job}/journal"
  input = io.open(options.input.path())
  beginning = describe_beginning(input, options)
  var writer = journal.begin(journal_path, beginning)
  watched = Watched {
    input: options.input.path(),
    input_id: proc.id_of(input),
    fingerprint: beginning.fingerprint,
    output: options.output.path(),
    output_start: beginning.output_start,
    interval: options.interval,
  }

  sockets.receive_signals([:int, :term, :hup], signals => {
    running = Importer.start(program, arguments, held) catch CannotStart(failure) {
      io.remove(journal_path)  // Nothing was imported, so the job's folder can be used again.
      fail Refusal { message: "can't run {program.text()}: {failure.reason}" }
    }

    watching.follow(running, watched, edit writer, signals)
  })

  divide_and_report(job, "{job}/result", Choices {}) catch InputChanged(change) {
    // The samples miss a change at the last moment, and one that only the hash shows.
    writer.add_input_change()
    fail change
  }
}

// Finds the mistakes that would otherwise only show when the import was over.
fn check_request(job: Path, options: Watch) {
  _ = requests.parse_patterns(options.input_key, options.output_key, options.rejected_key)
  (input, output) = (options.input.path(), options.output.path())
  if io.stat(input)?.kind != :file { refuse("--input has to be a regular file") }
  requests.check_line_ends(io.open(input), options.header_lines)
  if io.is_same_file(input, output) { refuse("--input and --output are the same file") }
  if io.stat(output) is some(stat) {
    if stat.kind is not :file { refuse("--output has to be a regular file") }
    if stat.size > 0 and not options.append {
      refuse(
        "{options.output.text()} isn't empty: move it away, or pass --append if the importer adds to it"
      )
    }
  }

  if io.exists("{job}/journal") or io.exists("{job}/result") {
    refuse("{job.display()} has been used already, and each run needs its own --job")
  }
}

fn refuse(message: Str) { fail Refusal { message } }

fn describe_beginning(input: io.File, options: Watch) -> Beginning {
  Beginning {
    input: absolute(options.input),
    input_key: options.input_key,
    header_lines: options.header_lines,
    fingerprint: fingerprint.of(input),
    output: absolute(options.output),
    output_key: options.output_key,
    output_start: watching.size_of(options.output.path()) else 0,
    rejected_key: options.rejected_key,
  }
}

// Links are left as they are, so that one that's pointed at a new input counts as a change.
fn absolute(file: cli.File) -> Text {
  if file.text().starts_with("/") { file.text() } else { "{io.real_path(".")}/{file.text()}" }
}

fn divide(job: Path, out: Path?, options: Divide) -> u8 {
  choices = Choices {
    margin: if options.margin is some(text) { parse_margin(text) } else { none },
    input_key: options.input_key,
    output_key: options.output_key,
    rejected_key: options.rejected_key,
    trusts_output: options.trust_output,
    export: chosen_export(options),
  }

  if not is_folder(job) { refuse("--job {job.display()} isn't a folder that exists") }
  if options.out is some(file) and not is_folder("{file.setting().parent_folder()}") {
    refuse("--out {file.text()} has to be in a folder that exists")
  }

  _lock = lock(job)
  if not io.exists("{job}/journal") { refuse("--job {job.display()} has no journal") }
  divide_and_report(job, out else "{job}/result", choices)
}

fn chosen_export(options: Divide) -> ExportChoice? {
  match (options.stored, options.stored_key, options.stored_count) {
    (none, none, none) if options.retry_rejected => {
      fail Refusal { message: "--retry-rejected needs --stored, an export to settle by" }
    }
    (none, none, none) => none
    (some(file), some(key), some(row_count)) => {
      if io.stat(file.path())?.kind != :file {
        refuse("--stored {file.text()} isn't a regular file that exists")
      }

      ExportChoice { path: file.path(), key, row_count, retries_rejected: options.retry_rejected }
    }
    else => fail Refusal { message: "--stored, --stored-key and --stored-count go together" }
  }
}

fn is_folder(path: Path) -> Bool { io.stat(path)?.kind == :folder }

fn parse_margin(text: Str) -> Size {
  bytes = settings.SizeBase.binary.parse_size(text)
  if bytes is some(count) and Size.of(count) is some(size) { return size }
  fail Refusal { message: "--margin has to be a number of bytes, such as 65536 or 64M" }
}

fn lock(job: Path) -> io.Lock {
  io.lock("{job}/", 0s) catch io.Error { reason: :busy, .. } {
    fail Refusal { message: "{job.display()} is in use: its import or division is still running" }
  }
}

// The report goes to standard error, since standard output may be the importer's output.
fn divide_and_report(job: Path, to: Path, choices: Choices) -> u8 {
  report = dividing.divide("{job}/journal", to, choices)
  counts = report.counts
  for line in report.summary { io.print_error(line) }
  if counts.untouched > 0 {
    io.print_error("Resume with {to.display()}/{results.resume_name}")
  }

  if counts.doubtful > 0 {
    io.print_error("Review {to.display()}/{results.review_name}")
  }

  if counts.finished == counts.total() { Exit.all_finished.code } else { Exit.work_left.code }
}

fn stop(exit: Exit, message: Str) -> u8 {
  io.report(exit.code, "resume-import: {system.unquoted_line(message)}")
}

fn main() -> u8 {
  command = cli.read<Command>("resume-import") catch e { return cli.report(e) }
  match command {
    :watch(program, arguments, options) => watch(options.job.path(), program, arguments, options)
    :divide(options) => divide(options.job.path(), options.out?.path(), options)
  } catch e {
    match e {
      Refusal(refusal) => stop(:refused, refusal.message)
      InputChanged(_) => {
        stop(
          :input_changed,
          "the input has changed since the journal began, so there's no resume file",
        )
      }
      SearchFailed(failure) => stop(:failed, failure.message)
      BadExport(bad) => stop(:failed, "the export {bad.name} can't be used: {bad.cause}")
      io.Error(failure) => stop(:failed, failure.unquoted())
      error.Error(failure) => stop(:failed, "{failure}")
    }
  }
}
