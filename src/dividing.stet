// Divides the records of an import that has ended, by its journal.
import error
import io
import system
import ./exports { Export, Stored }
import ./fingerprint { InputChanged }
import ./journal { Journal, nanos_of }
import ./keys { Pattern }
import ./lines
import ./outputs
import ./requests { Choices, ExportChoice, Refusal }
import ./results { Basis }
import ./search { Findings, Patterns }
import ./summary { Counts }
import ./verdicts { Settling }

pub data Report { counts: Counts, remarks: List<Text> }

// Makes the folder `to`. The caller has to hold the job's lock.
pub fn divide(journal_path: Path, to: Path, choices: Choices) -> Report {
  // The results come from the search's own findings, for the same input, header and pattern.
  claim before results.save(_, basis, _) {
    any find(input, _, history, patterns, margin) returned findings {
      identical(basis.findings, findings)
        and basis.input.name == input.name
        and basis.beginning == history.beginning
        and identical(basis.input_key, patterns.input)
        and margin == choices.margin
    }
  }

  // They're settled just if there's an export, by what was found in it for those findings.
  // Rejected records are only tried again if the operator chose that.
  claim before results.save(_, basis, _) {
    match (choices.export, basis.settling) {
      (none, none) => true
      (some(chosen), some(settling)) => any read_export(choice, _, input, _) returned found {
        identical(found, settling.stored)
          and settling.retries_rejected == chosen.retries_rejected
          and identical(choice, chosen)
          and input.file.name == basis.input.name
          and input.header_lines == basis.beginning.header_lines
          and identical(input.pattern, basis.input_key)
          and identical(input.matcher, basis.findings.matcher)
      }
      else => false
    }
  }

  // Those are the journal's, so the input is compared with the fingerprint from when it began.
  claim before find(_, _, history, _, _) {
    last journal.load(journal_path) returned loaded and identical(history, loaded)
  }

  claim before read_export(_, _, _, history) {
    last journal.load(journal_path) returned loaded and identical(history, loaded)
  }

  // An input that the journal says has changed gets no results, whatever it holds now.
  claim before results.save(_, _, _) {
    last journal.load(journal_path) returned loaded and not loaded.has_input_changed
  }

  claim before results.save(_, basis, _) {
    any requests.check_line_ends(input, header_lines) returned _ {
      input.name == basis.input.name and header_lines == basis.beginning.header_lines
    }
  }

  // With no ending, or one that has the output's size and no hash, an output that was written well
  // after the journal finishes nothing unless the operator vouches for it.
  claim before results.save(_, _, _) {
    last journal.load(journal_path) returned loaded
      and any outputs.needs_vouching(_, output) returned _ {
        is_unhashed =
          loaded.ending?.output_size is not none and loaded.ending?.output_sha256 is none
        if (loaded.ending is none or is_unhashed)
            and output.kind is :file
            and not choices.trusts_output {
          nanos_of(output.modified) <= nanos_of(loaded.last_written) + 10_000_000_000
        }
      }
  }

  claim if succeeds {
    last results.save returned counts and counts == result.counts
  }

  if io.exists(to) {
    fail Refusal { message: "{to.display()} exists already, so name a new folder with --out" }
  }

  history = journal.load(journal_path) catch journal.Unreadable(_) {
    fail error.other("the journal's first line is damaged or repeated")
  }

  beginning = history.beginning
  patterns = requests.parse_patterns(
    choices.input_key else beginning.input_key,
    choices.output_key else beginning.output_key,
    choices.rejected_key else beginning.rejected_key,
  )
  stored_key: Pattern? = if choices.export is some(export) {
    requests.parse_like(patterns.input, "--stored-key", export.key)
  } else {
    none
  }

  if choices.export?.retries_rejected == true and patterns.rejected is none {
    fail Refusal { message: "--retry-rejected needs --rejected-key, since the job has none" }
  }

  if history.has_input_changed { fail InputChanged {} }
  input = io.open(system.any_path(beginning.input))
  if not beginning.fingerprint.fits(input.stat()) { fail InputChanged {} }
  requests.check_line_ends(input, beginning.header_lines) catch Refusal(refusal) {
    fingerprint.check_contents(input, beginning.fingerprint)  // A change is reported first.
    fail refusal
  }

  output = open_output(history) catch e {
    fingerprint.check_contents(input, beginning.fingerprint)  // A change is reported first.
    fail e
  }

  findings = find(input, output, history, patterns, choices.margin)
  outputs.check_hash(output, history)
  is_late = outputs.needs_vouching(history, output.stat())
  if is_late and not choices.trusts_output {
    fingerprint.check_contents(input, beginning.fingerprint)  // A change is reported first.
    fail error.other(
      "{beginning.output} was modified more than {outputs.grace_seconds} seconds after the journal, so it may be another run's. If its lines are this run's, divide with --trust-output"
    )
  }

  var settling: Settling? = none
  if choices.export is some(export) and stored_key is some(pattern) {
    records = exports.Input {
      file: input,
      header_lines: beginning.header_lines,
      pattern: patterns.input,
      matcher: findings.matcher,
    }

    stored = read_export(export, pattern, records, history) catch e {
      fingerprint.check_contents(input, beginning.fingerprint)  // A change is reported first.
      fail e
    }

    settling = Settling { stored, retries_rejected: export.retries_rejected }
  }

  var remarks = [
    summary.describe_ending(history),
    summary.describe_reach(history, findings, choices),
  ] + summary.describe_losses(history, findings.unused, output.size())
  if is_late {
    remarks.push("The operator vouched for the output, which was modified well after the journal.")
  }

  basis = Basis { input, beginning, input_key: patterns.input, findings, settling }
  counts = results.save(to, basis, remarks) catch error.Error(failure) {
    // Saving ends with this check. A full disk mustn't hide a change, which may be undone later.
    fingerprint.check_contents(input, beginning.fingerprint)
    fail failure
  }

  Report { counts, remarks }
}

fn find(
  input: io.File,
  output: io.File,
  history: Journal,
  patterns: Patterns,
  margin: Size?,
) -> Findings {
  claim never uses files except [files.read]

  // Each finished record has a complete line of its own, in this run's part of the output.
  claim every input_bytes: List<u8>, output_bytes: List<u8> {
    if succeeds and io.holds(input.name, input_bytes) and io.holds(output.name, output_bytes) {
      end = match history.ending {
        some(ending) => ending.output_size else outputs.size_seen(history)
        none => output_bytes.size
      }

      result.is_backed(
        patterns,
        lines.records_in(input_bytes, history.beginning.header_lines),
        lines.lines_between(output_bytes, history.beginning.output_start, end),
      )
    }
  }

  // An importer that was only seen at one offset, and finished nothing, isn't taken to have
  // stopped.
  claim if succeeds and margin is none and not result.matcher.finished.has(true) {
    result.is_unconfirmed
      or history.trail.samples.any(sample => sample.input != history.trail.furthest)
  }

  claim if succeeds {
    result.reach == history.trail.reach(history.ending?.total_read, margin)
  }

  // Searching again doesn't make the offsets right.
  claim if succeeds and (any search.run returned searched { searched.is_contradicted }) {
    result.is_contradicted
  }

  (_, records) = lines.split_header(input, history.beginning.header_lines)
  reach = history.trail.reach(history.ending?.total_read, margin)

  // Linux doesn't count every way of reading. So unless the operator vouches for the reach, either
  // the offsets or the output have to show that the importer got records by reads that it counts.
  needs_confirming = margin is none and not history.trail.shows_progress(records.start())
  {
    outputs = outputs.lines_of_run(output, history)
    found = search.run(patterns, records, outputs, history.trail.windows(), reach, needs_confirming)
    if not found.is_contradicted { return found }
  }

  // The offsets were wrong, so the search starts over without them. The block above has freed the
  // first one's memory.
  (_, all_records) = lines.split_header(input, history.beginning.header_lines)
  whole = search.run(
    patterns,
    all_records,
    outputs.lines_of_run(output, history),
    [],
    none,
    needs_confirming,
  )
  Findings { ..whole, reach, is_contradicted: true }
}

fn read_export(
  choice: ExportChoice,
  pattern: Pattern,
  input: exports.Input,
  history: Journal,
) -> Stored {
  // The counts are from an export that's no older than the journal, and passed the other checks.
  claim before exports.check_and_count(export, given) {
    export.row_count == choice.row_count
      and identical(export.pattern, pattern)
      and identical(given, input)
      and any io.File.stat(opened) returned stat {
        opened.name == export.file.name
          and nanos_of(stat.modified) >= nanos_of(history.last_written)
      }
  }

  claim if succeeds {
    last exports.check_and_count returned found and identical(found, result)
  }

  file = io.open(choice.path)
  export = Export { file, pattern, row_count: choice.row_count }
  if nanos_of(file.stat().modified) < nanos_of(history.last_written) {
    fail export.fault("it was modified before the journal was last written")
  }

  exports.check_and_count(export, input)
}

// An importer may die before it makes its output. But if there was one, it has been moved.
fn open_output(history: Journal) -> io.File {
  io.open(system.any_path(history.beginning.output)) catch e {
    if e.reason is not :missing or outputs.size_seen(history) > 0 { fail e }
    io.open("/dev/null")
  }
}
