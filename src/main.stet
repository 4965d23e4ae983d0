// resume-import divide JOB
//
// Divides the records of an import that died into finished, doubtful and untouched.
import cli
import error
import io
import settings
import system
import ./dividing { Choices, Refusal }
import ./fingerprint { InputChanged }
import ./results

// Finds where to resume an import that died.
type Command =
  | divide(job: cli.File, Divide)  // divide the records of an import that has ended

Command is cli.Cli

data Divide {
  out: cli.File?,     // the new folder for the results, in place of JOB/result
  margin: Text?,      // how far the importer may have read past what's known, such as 64M
  input_key: Text?,   // a pattern to use in place of the journal's
  output_key: Text?,  // a pattern to use in place of the journal's
}

Divide is cli.Cli {
  out as "--out FOLDER"
  margin as "--margin BYTES"
  input_key as "--input-key PATTERN"
  output_key as "--output-key PATTERN"
}

table Exit      | code: u8 {
  all_finished  | 0
  work_left     | 1
  refused       | 2
  input_changed | 3
  failed        | 4
}

fn divide(job: Path, out: Path?, options: Divide) -> u8 {
  choices = Choices {
    margin: if options.margin is some(text) { parse_margin(text) } else { none },
    input_key: options.input_key,
    output_key: options.output_key,
  }

  _lock = lock(job)
  divide_and_report(job, out else "{job}/result", choices)
}

fn parse_margin(text: Str) -> Size {
  bytes = settings.SizeBase.binary.parse_size(text)
  if bytes is some(count) and Size.of(count) is some(size) { return size }
  fail Refusal { message: "--margin has to be a number of bytes, such as 65536 or 64M" }
}

fn lock(job: Path) -> io.Lock {
  io.lock("{job}/", 0s) catch io.Error { reason: :busy, .. } {
    fail Refusal { message: "{job.display()} is in use: its import or division is still running" }
  }
}

// The report goes to standard error, since standard output may be the importer's output.
fn divide_and_report(job: Path, to: Path, choices: Choices) -> u8 {
  report = dividing.divide("{job}/journal", to, choices)
  counts = report.counts
  io.print_error(counts.text())
  for remark in report.remarks { io.print_error(remark) }
  if counts.untouched > 0 {
    io.print_error("Resume with {to.display()}/{results.resume_name}")
  }

  if counts.doubtful > 0 {
    io.print_error("Review {to.display()}/{results.review_name}")
  }

  if counts.finished == counts.total() { Exit.all_finished.code } else { Exit.work_left.code }
}

fn stop(exit: Exit, message: Str) -> u8 {
  io.report(exit.code, "resume-import: {system.unquoted_line(message)}")
}

fn main() -> u8 {
  command = cli.read<Command>("resume-import") catch e { return cli.report(e) }
  match command {
    :divide(job, options) => divide(job.path(), options.out?.path(), options)
  } catch e {
    match e {
      Refusal(refusal) => stop(:refused, refusal.message)
      InputChanged(_) => {
        stop(
          :input_changed,
          "the input has changed since the journal began, so there's no resume file",
        )
      }
      io.Error(failure) => stop(:failed, failure.unquoted())
      error.Error(failure) => stop(:failed, "{failure}")
    }
  }
}
