// Divides the records of an import that has ended, by its journal.
import error
import io
import system { FileTime }
import ./exports { Export, Stored }
import ./fingerprint { InputChanged }
import ./journal { Journal }
import ./keys { Pattern }
import ./lines { Lines }
import ./results { Basis, Counts }
import ./search { Findings, Patterns }
import ./verdicts { Settling }

// What the operator may add to the journal, or correct in it.
pub data Choices {
  margin: Size? = none,
  input_key: Text? = none,
  output_key: Text? = none,
  rejected_key: Text? = none,
  trusts_output: Bool = false,
  export: ExportChoice? = none,
}

pub data ExportChoice { path: Path, key: Text, row_count: Size, retries_rejected: Bool }

// An output that's modified later than this after the journal may be another run's.
const grace_seconds = 10

pub data Report { counts: Counts, remarks: List<Text> }

// The operator asked for something that can't be done, and nothing has been changed.
pub data Refusal { message: Text }

pub fn parse_patterns(input_key: Str, output_key: Str, rejected_key: Text?) -> Patterns {
  input = Pattern.parse(input_key) catch e { fail Refusal { message: "--input-key: {e.message}" } }
  output = parse_like(input, "--output-key", output_key)
  text = rejected_key else return Patterns { input, output }
  rejected = parse_like(input, "--rejected-key", text)
  Patterns { input, output, rejected }
}

fn parse_like(input: Pattern, option: Str, text: Str) -> Pattern {
  pattern = Pattern.parse(text) catch e { fail Refusal { message: "{option}: {e.message}" } }
  if pattern.names != input.names {
    fail Refusal { message: "--input-key and {option} have to name the same parts" }
  }

  pattern
}

// Lines that end in a carriage return alone would all be taken for one.
pub fn check_line_ends(input: io.File, header_lines: Size) {
  claim if succeeds {
    last lines.has_lone_return(input, header_lines) returned false
  }

  if lines.has_lone_return(input, header_lines) {
    fail Refusal {
      message: "{input.name} has a carriage return with no line feed after it, in its header or "
        + "first record. Convert its line ends to LF or CR LF",
    }
  }
}

// Makes the folder `to`. The caller has to hold the job's lock.
pub fn divide(journal_path: Path, to: Path, choices: Choices) -> Report {
  // The results come from the search's own findings, for the same input, header and pattern.
  claim before results.save(_, basis, _) {
    any find(input, _, history, patterns, margin) returned findings {
      identical(basis.findings, findings)
        and basis.input.name == input.name
        and basis.beginning == history.beginning
        and identical(basis.input_key, patterns.input)
        and margin == choices.margin
    }
  }

  // They're settled just if there's an export, by what was found in it for those findings.
  // Rejected records are only tried again if the operator chose that.
  claim before results.save(_, basis, _) {
    match (choices.export, basis.settling) {
      (none, none) => true
      (some(chosen), some(settling)) => any read_export(choice, _, input, _) returned found {
        identical(found, settling.stored)
          and settling.retries_rejected == chosen.retries_rejected
          and identical(choice, chosen)
          and input.file.name == basis.input.name
          and input.header_lines == basis.beginning.header_lines
          and identical(input.pattern, basis.input_key)
          and identical(input.matcher, basis.findings.matcher)
      }
      else => false
    }
  }

  // Those are the journal's, so the input is compared with the fingerprint from when it began.
  claim before find(_, _, history, _, _) {
    last journal.load(journal_path) returned loaded and identical(history, loaded)
  }

  claim before read_export(_, _, _, history) {
    last journal.load(journal_path) returned loaded and identical(history, loaded)
  }

  // An input that the journal says has changed gets no results, whatever it holds now.
  claim before results.save(_, _, _) {
    last journal.load(journal_path) returned loaded and not loaded.has_input_changed
  }

  claim before results.save(_, basis, _) {
    any check_line_ends(input, header_lines) returned _ {
      input.name == basis.input.name and header_lines == basis.beginning.header_lines
    }
  }

  // With no ending, or one that has the output's size and no hash, an output that was written well
  // after the journal finishes nothing unless the operator vouches for it.
  claim before results.save(_, _, _) {
    last journal.load(journal_path) returned loaded and any needs_vouching(_, output) returned _ {
      is_unhashed = loaded.ending?.output_size is not none and loaded.ending?.output_sha256 is none
      if (loaded.ending is none or is_unhashed)
          and output.kind is :file
          and not choices.trusts_output {
        nanos_of(output.modified) <= nanos_of(loaded.last_written) + 10_000_000_000
      }
    }
  }

  claim if succeeds {
    last results.save returned counts and counts == result.counts
  }

  if io.exists(to) {
    fail Refusal { message: "{to.display()} exists already, so name a new folder with --out" }
  }

  history = journal.load(journal_path) catch journal.Unreadable(_) {
    fail error.other("the journal's first line is damaged or repeated")
  }

  beginning = history.beginning
  patterns = parse_patterns(
    choices.input_key else beginning.input_key,
    choices.output_key else beginning.output_key,
    choices.rejected_key else beginning.rejected_key,
  )
  stored_key: Pattern? = if choices.export is some(export) {
    parse_like(patterns.input, "--stored-key", export.key)
  } else {
    none
  }

  if choices.export?.retries_rejected == true and patterns.rejected is none {
    fail Refusal { message: "--retry-rejected needs --rejected-key, since the job has none" }
  }

  if history.has_input_changed { fail InputChanged {} }
  input = io.open(system.any_path(beginning.input))
  if not beginning.fingerprint.fits(input.stat()) { fail InputChanged {} }
  check_line_ends(input, beginning.header_lines) catch Refusal(refusal) {
    fingerprint.check_contents(input, beginning.fingerprint)  // A change is reported first.
    fail refusal
  }

  output = open_output(history) catch e {
    fingerprint.check_contents(input, beginning.fingerprint)  // A change is reported first.
    fail e
  }

  findings = find(input, output, history, patterns, choices.margin)
  check_output(output, history)
  is_late = needs_vouching(history, output.stat())
  if is_late and not choices.trusts_output {
    fingerprint.check_contents(input, beginning.fingerprint)  // A change is reported first.
    fail error.other(
      "{beginning.output} was modified more than {grace_seconds} seconds after the journal, so it may be another run's. If its lines are this run's, divide with --trust-output"
    )
  }

  var settling: Settling? = none
  if choices.export is some(export) and stored_key is some(pattern) {
    records = exports.Input {
      file: input,
      header_lines: beginning.header_lines,
      pattern: patterns.input,
      matcher: findings.matcher,
    }

    stored = read_export(export, pattern, records, history) catch e {
      fingerprint.check_contents(input, beginning.fingerprint)  // A change is reported first.
      fail e
    }

    settling = Settling { stored, retries_rejected: export.retries_rejected }
  }

  var remarks = [describe_ending(history), describe_reach(history, findings, choices)]
    + describe_losses(history, findings.unused, output.size())
  if is_late {
    remarks.push("The operator vouched for the output, which was modified well after the journal.")
  }

  basis = Basis { input, beginning, input_key: patterns.input, findings, settling }
  counts = results.save(to, basis, remarks) catch error.Error(failure) {
    // Saving ends with this check. A full disk mustn't hide a change, which may be undone later.
    fingerprint.check_contents(input, beginning.fingerprint)
    fail failure
  }

  Report { counts, remarks }
}

fn find(
  input: io.File,
  output: io.File,
  history: Journal,
  patterns: Patterns,
  margin: Size?,
) -> Findings {
  claim never uses files except [files.read]

  // Each finished record has a complete line of its own, in this run's part of the output.
  claim every input_bytes: List<u8>, output_bytes: List<u8> {
    if succeeds and io.holds(input.name, input_bytes) and io.holds(output.name, output_bytes) {
      end = match history.ending {
        some(ending) => ending.output_size else output_seen(history)
        none => output_bytes.size
      }

      result.is_backed(
        patterns,
        lines.records_in(input_bytes, history.beginning.header_lines),
        lines.lines_between(output_bytes, history.beginning.output_start, end),
      )
    }
  }

  // An importer that was only seen at one offset, and finished nothing, isn't taken to have
  // stopped.
  claim if succeeds and margin is none and not result.matcher.finished.has(true) {
    result.is_unconfirmed
      or history.trail.samples.any(sample => sample.input != history.trail.furthest)
  }

  claim if succeeds {
    result.reach == history.trail.reach(history.ending?.total_read, margin)
  }

  // Searching again doesn't make the offsets right.
  claim if succeeds and (any search.run returned searched { searched.is_contradicted }) {
    result.is_contradicted
  }

  (_, records) = lines.split_header(input, history.beginning.header_lines)
  reach = history.trail.reach(history.ending?.total_read, margin)

  // Linux doesn't count every way of reading. So unless the operator vouches for the reach, either
  // the offsets or the output have to show that the importer got records by reads that it counts.
  needs_confirming = margin is none and not history.trail.shows_progress(records.start())
  {
    outputs = output_lines(output, history)
    found = search.run(patterns, records, outputs, history.trail.windows(), reach, needs_confirming)
    if not found.is_contradicted { return found }
  }

  // The offsets were wrong, so the search starts over without them. The block above has freed the
  // first one's memory.
  (_, all_records) = lines.split_header(input, history.beginning.header_lines)
  whole =
    search.run(patterns, all_records, output_lines(output, history), [], none, needs_confirming)
  Findings { ..whole, reach, is_contradicted: true }
}

fn output_lines(output: io.File, history: Journal) -> Lines {
  Lines.of(output, history.beginning.output_start, output_end(history))
}

fn read_export(
  choice: ExportChoice,
  pattern: Pattern,
  input: exports.Input,
  history: Journal,
) -> Stored {
  // The counts are from an export that's no older than the journal, and passed the other checks.
  claim before exports.check_and_count(export, given) {
    export.row_count == choice.row_count
      and identical(export.pattern, pattern)
      and identical(given, input)
      and any io.File.stat(opened) returned stat {
        opened.name == export.file.name
          and nanos_of(stat.modified) >= nanos_of(history.last_written)
      }
  }

  claim if succeeds {
    last exports.check_and_count returned found and identical(found, result)
  }

  file = io.open(choice.path)
  export = Export { file, pattern, row_count: choice.row_count }
  if nanos_of(file.stat().modified) < nanos_of(history.last_written) {
    fail export.fault("it was modified before the journal was last written")
  }

  exports.check_and_count(export, input)
}

// An importer may die before it makes its output. But if there was one, it has been moved.
fn open_output(history: Journal) -> io.File {
  io.open(system.any_path(history.beginning.output)) catch e {
    if e.reason is not :missing or output_seen(history) > 0 { fail e }
    io.open("/dev/null")
  }
}

// Another run's output may have taken its name. This comes after the search, to cover that too.
fn check_output(output: io.File, history: Journal) {
  original = history.ending?.output_sha256 else return
  now = fingerprint.sha256_between(output, history.beginning.output_start, output_end(history))
  if now != original {
    fail error.other("{history.beginning.output} no longer holds what this run wrote")
  }
}

// If the journal has no hash of this run's lines, only the output's time can show that they're
// another run's. /dev/null, which stands in for one that was never made, has none.
fn needs_vouching(history: Journal, output: system.Stat) -> Bool {
  is_in_doubt = match history.ending {
    some(ending) if ending.output_size is none => output_seen(history) > 0
    some(ending) => ending.output_sha256 is none
    none => true
  }

  delay = nanos_of(output.modified) - nanos_of(history.last_written)
  is_in_doubt and output.kind is :file and delay > grace_seconds * 1_000_000_000
}

fn nanos_of(time: FileTime) -> i128 { i128(time.seconds) * 1_000_000_000 + time.subsecond_nanos }

// What comes after this offset isn't from this run.
fn output_end(history: Journal) -> Size {
  ending = history.ending else return system.no_limit
  ending.output_size else output_seen(history)
}

// The size that the output is known to have reached.
fn output_seen(history: Journal) -> Size {
  sampled = history.trail.longest_output
  max(max(history.ending?.output_size else 0, sampled), history.beginning.output_start)
}

fn describe_ending(history: Journal) -> Text {
  match history.ending?.fate {
    some(:exited(code)) => "The importer exited with code {code}."
    some(:killed(signal)) => "The importer was killed by signal {signal}."
    none => "The journal doesn't say how the importer ended."
  }
}

// An export can make records untouched whatever the reach, so with one this doesn't deny that, or
// advise a margin.
fn describe_reach(history: Journal, findings: Findings, choices: Choices) -> Text {
  size = history.beginning.fingerprint.size
  seen = "It was seen at input offset {history.trail.furthest} of {size}"
  if findings.reach is some(reach)
      and not findings.is_contradicted
      and not (findings.is_unconfirmed and reach < size) {
    grounds = if choices.margin is some(bytes) { "with a margin of {bytes} it" } else { "it" }
    return "{seen}, and {grounds} read no further than {min(reach, size)}."
  }

  (doubt, conclusion) = if findings.is_contradicted {
    cause = if choices.margin is none { "" } else { " The margin may be too small." }
    (
      "{seen}, but it wrote records that it seemed not to have read",
      ". So none is called untouched.{cause}",
    )
  } else if findings.reach is not none {
    (
      "{seen}, but nothing shows how it read on from there",
      ", so no record is called untouched. "
        + "If it only uses plain reads, divide again with --margin 0.",
    )
  } else if history.trail.furthest == 0 {
    ("It was never seen to move through the input", ", so no record is called untouched.")
  } else {
    (
      "{seen}, but it may have read on",
      ", so no record is called untouched. To say how far, divide again with --margin. "
        + "Its longest step between two samples was {history.trail.longest_step()} bytes.",
    )
  }

  if choices.export is none { doubt + conclusion } else { "{doubt}, so the export had to decide." }
}

fn describe_losses(history: Journal, unused: search.Unused, output_size: Int) -> List<Text> {
  losses = [
    ("Output lines that are incomplete", unused.incomplete),
    ("Output lines that don't fit the pattern", unused.without_key),
    ("Output lines that no record was waiting for", unused.without_record),
    ("Bytes that the output has lost since they were written", output_seen(history) - output_size),
    ("Journal lines that are damaged", history.damaged_lines),
  ]

  losses.filter_map(((label, count)) => if count > 0 { "{label}: {count}" } else { none })
}
