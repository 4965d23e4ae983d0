// Divides the records of an import that has ended, by its journal.
import error
import io
import system
import ./exports { Export, Stored }
import ./fingerprint { InputChanged }
import ./journal { Journal, nanos_of }
import ./lines
import ./outputs
import ./requests { Choices, ExportPlan, Plan, Refusal }
import ./results { Basis }
import ./search { Files, Findings, Patterns, Reach }
import ./summary { Counts }
import ./verdicts { Settling }

pub data Report { counts: Counts, summary: List<Text> }

// A file couldn't be read during the search, or the output no longer holds what the run wrote.
pub data SearchFailed { message: Text }

// What the files say about the records, once they've passed every check.
data Evidence { findings: Findings, settling: Settling?, remarks: List<Text> }

// Makes the folder `to`. The caller has to hold the job's lock.
pub fn divide(journal_path: Path, to: Path, choices: Choices) -> Report {
  // The results come from the search's own findings, for the same input, header and pattern.
  claim before results.save(_, basis, _) {
    any find(input, _, history, patterns, margin) returned findings {
      identical(basis.findings, findings)
        and basis.input.name == input.name
        and basis.beginning == history.beginning
        and identical(basis.input_key, patterns.input)
        and margin == choices.margin
    }
  }

  // They're settled just if there's an export, by what was found in it for those findings.
  // Rejected records are only tried again if the operator chose that.
  claim before results.save(_, basis, _) {
    match (choices.export, basis.settling) {
      (none, none) => true
      (some(chosen), some(settling)) => any read_export(planned, input, _) returned found {
        identical(found, settling.stored)
          and settling.retries_rejected == chosen.retries_rejected
          and identical(planned.choice, chosen)
          and input.file.name == basis.input.name
          and input.header_lines == basis.beginning.header_lines
          and identical(input.pattern, basis.input_key)
          and identical(input.matcher, basis.findings.matcher)
      }
      else => false
    }
  }

  // Those are the journal's, so the input is compared with the fingerprint from when it began.
  claim before find(_, _, history, _, _) {
    last journal.load(journal_path) returned loaded and identical(history, loaded)
  }

  claim before read_export(_, _, history) {
    last journal.load(journal_path) returned loaded and identical(history, loaded)
  }

  // An input that the journal says has changed gets no results, whatever it holds now.
  claim before results.save(_, _, _) {
    last journal.load(journal_path) returned loaded and not loaded.has_input_changed
  }

  claim before results.save(_, basis, _) {
    any requests.check_line_ends(input, header_lines) returned _ {
      input.name == basis.input.name and header_lines == basis.beginning.header_lines
    }
  }

  // With no ending, or one that has the output's size and no hash, an output that was written well
  // after the journal finishes nothing unless the operator vouches for it.
  claim before results.save(_, _, _) {
    last journal.load(journal_path) returned loaded
      and any outputs.needs_vouching(_, output) returned _ {
        is_unhashed =
          loaded.ending?.output_size is not none and loaded.ending?.output_sha256 is none
        if (loaded.ending is none or is_unhashed)
            and output.kind is :file
            and not choices.trusts_output {
          nanos_of(output.modified) <= nanos_of(loaded.last_written) + 10_000_000_000
        }
      }
  }

  claim if succeeds {
    last results.save returned counts and counts == result.counts
  }

  if io.exists(to) {
    fail Refusal { message: "{to.display()} exists already, so name a new folder with --out" }
  }

  history = journal.load(journal_path) catch journal.Unreadable(_) {
    fail error.other("the journal's first line is damaged or repeated")
  }

  beginning = history.beginning
  plan = choices.plan(beginning)
  input = open_input(history)
  Evidence { findings, settling, remarks } = examine(input, history, plan) catch e {
    // A changed input is reported first, even if only its hash shows that. NOTES.md asks about the
    // exception.
    if e is not SearchFailed(_) { fingerprint.check_contents(input, beginning.fingerprint) }
    fail e
  }

  basis = Basis { input, beginning, input_key: plan.patterns.input, findings, settling }
  counts = results.save(to, basis, remarks)
  Report { counts, summary: summary.lines_for(counts, basis.settling, remarks) }
}

// This only looks for a change that takes no reading to see.
fn open_input(history: Journal) -> io.File {
  if history.has_input_changed { fail InputChanged {} }
  input = io.open(system.any_path(history.beginning.input))
  if not history.beginning.fingerprint.fits(input.stat()) { fail InputChanged {} }
  input
}

// Every check of the files belongs here, so that `divide` can report a changed input ahead of it.
fn examine(input: io.File, history: Journal, plan: Plan) -> Evidence {
  requests.check_line_ends(input, history.beginning.header_lines)
  output = outputs.open(system.any_path(history.beginning.output), history)
  findings = search_output(input, output, history, plan)
  is_vouched_for = outputs.check_time(output, history, plan.trusts_output)
  settling = settle(input, history, plan, findings)
  remarks = summary.remarks_on(history, plan, findings, output.size(), is_vouched_for)
  Evidence { findings, settling, remarks }
}

fn search_output(input: io.File, output: io.File, history: Journal, plan: Plan) -> Findings {
  {
    findings = find(input, output, history, plan.patterns, plan.margin)
    outputs.check_hash(output, history)
    findings
  } catch e {
    match e {
      io.Error(failure) => fail SearchFailed { message: failure.unquoted() }
      error.Error(failure) => fail SearchFailed { message: "{failure}" }
    }
  }
}

fn find(
  input: io.File,
  output: io.File,
  history: Journal,
  patterns: Patterns,
  margin: Size?,
) -> Findings {
  claim never uses files except [files.read]

  // Each finished record has a complete line of its own, in this run's part of the output.
  claim every input_bytes: List<u8>, output_bytes: List<u8> {
    if succeeds and io.holds(input.name, input_bytes) and io.holds(output.name, output_bytes) {
      end = match history.ending {
        some(ending) => ending.output_size else outputs.size_seen(history)
        none => output_bytes.size
      }

      result.is_backed(
        patterns,
        lines.records_in(input_bytes, history.beginning.header_lines),
        lines.lines_between(output_bytes, history.beginning.output_start, end),
      )
    }
  }

  // An importer that was only seen at one offset, and finished nothing, isn't taken to have
  // stopped.
  claim if succeeds and margin is none and not result.matcher.finished.has(true) {
    result.reach is not :known(_)
      or history.trail.samples.any(sample => sample.input != history.trail.furthest)
  }

  // The reach is the trail's, unless the search found that the output contradicts it.
  claim if succeeds {
    result.reach is :contradicted
      or result.reach.offset() == history.trail.reach(history.ending?.total_read, margin)
  }

  claim if succeeds { last search.run returned found and identical(found, result) }

  files = Files {
    input,
    header_lines: history.beginning.header_lines,
    output,
    output_start: history.beginning.output_start,
    output_end: outputs.end_of_run(history),
  }

  search.run(patterns, files, history.trail.windows(), reach_by_offsets(input, history, margin))
}

// Linux doesn't count every way of reading. So unless the operator vouches for the reach, either
// the offsets or the output have to show that the importer got records by reads that it counts.
fn reach_by_offsets(input: io.File, history: Journal, margin: Size?) -> Reach {
  end = history.trail.reach(history.ending?.total_read, margin) else return :unknown
  if margin is not none { return :known(end) }
  (header, _) = lines.split_header(input, history.beginning.header_lines)
  if history.trail.shows_progress(header.size) { :known(end) } else { :unconfirmed(end) }
}

// Returns none if there's no export.
fn settle(input: io.File, history: Journal, plan: Plan, findings: Findings) -> Settling? {
  export = try plan.export
  records = exports.Input {
    file: input,
    header_lines: history.beginning.header_lines,
    pattern: plan.patterns.input,
    matcher: findings.matcher,
  }

  stored = read_export(export, records, history)
  Settling { stored, retries_rejected: export.choice.retries_rejected }
}

fn read_export(planned: ExportPlan, input: exports.Input, history: Journal) -> Stored {
  // The counts are from an export that's no older than the journal, and passed the other checks.
  claim before exports.check_and_count(export, given) {
    export.row_count == planned.choice.row_count
      and identical(export.pattern, planned.pattern)
      and identical(given, input)
      and any io.File.stat(opened) returned stat {
        opened.name == export.file.name
          and nanos_of(stat.modified) >= nanos_of(history.last_written)
      }
  }

  claim if succeeds {
    last exports.check_and_count returned found and identical(found, result)
  }

  file = io.open(planned.choice.path)
  export = Export { file, pattern: planned.pattern, row_count: planned.choice.row_count }
  if nanos_of(file.stat().modified) < nanos_of(history.last_written) {
    fail export.fault("it was modified before the journal was last written")
  }

  exports.check_and_count(export, input)
}
