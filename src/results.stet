// Writes the result folder, which has the resume file, the review list and a summary.
import error
import file_trees { TreeWriter }
import io
import system
import ./fingerprint
import ./journal { Beginning }
import ./keys { Pattern }
import ./lines { Lines, lines_of }
import ./matching { key_in }
import ./search { Findings, Group }
import ./summary { Counts }
import ./verdicts { Doubt, Settling, Verdict }

pub const resume_name = "remaining"
pub const review_name = "review.tsv"
const summary_name = "summary.txt"

// What the records are divided by.
pub data Basis {
  input: read io.File,
  beginning: read Beginning,
  input_key: read Pattern,
  findings: read Findings,
  settling: Settling? = none,
}

// The size of each group, and the bytes of the review list and of the resume file.
spec data Outcome {
  finished: Int = 0,
  doubtful: Int = 0,
  untouched: Int = 0,
  review: List<u8> = [],
  remaining: List<u8> = [],
}

// What should come of an input with these lines. Each record goes to one place, by its verdict.
spec fn outcome_of(basis: Basis, all: [List<u8>]) -> Outcome {
  claim result.finished + result.doubtful + result.untouched
    == max(all.size - basis.beginning.header_lines, 0)
  claim if all.size <= basis.beginning.header_lines {
    result == Outcome { remaining: all.flat_map(line => line) }
  }

  line = all.last() else return Outcome {}
  earlier = all[..all.size - 1]
  so_far = outcome_of(basis, earlier)
  record = earlier.size - basis.beginning.header_lines
  if record < 0 {
    return Outcome { ..so_far, remaining: so_far.remaining + line }
  }

  group = basis.findings.group_at(record, earlier.sum(each => each.size))
  key = key_in(basis.input_key, line)
  match verdicts.by_the_rules(group, line, key, basis.findings, basis.settling) {
    :finished => Outcome { ..so_far, finished: so_far.finished + 1 }
    :doubtful(doubt) => Outcome {
      ..so_far,
      doubtful: so_far.doubtful + 1,
      review: so_far.review + row_for(all.size, doubt, line),
    }
    :untouched(_) => Outcome {
      ..so_far,
      untouched: so_far.untouched + 1,
      remaining: so_far.remaining + line,
    }
  }
}

spec fn row_for(line_number: Int, doubt: Doubt, record: [u8]) -> [u8] {
  row = signed_decimal(line_number) + "\t{doubt.text}\t".bytes + record
  if record.last() == '\n' { row } else { row + ['\n'] }
}

// What has been counted and written. Its methods make the only writes to the two files.
type Tally {
  counts: Counts = Counts {},
  review: ProofOnly<List<u8>> = proof_only([]),
  remaining: ProofOnly<List<u8>> = proof_only([]),
}

fn Tally.add_to_review(edit self, bytes: [u8], add: fn([u8]) fails error.Error) {
  add(bytes)
  @review = proof_only(@review + bytes)
}

fn Tally.add_to_remaining(edit self, bytes: [u8], add: fn([u8]) fails error.Error) {
  add(bytes)
  @remaining = proof_only(@remaining + bytes)
}

spec fn Tally.outcome(self) -> Outcome {
  Outcome {
    finished: @counts.finished,
    doubtful: @counts.doubtful,
    untouched: @counts.untouched,
    review: @review,
    remaining: @remaining,
  }
}

// Makes the folder `to`, whole or not at all. `remarks` are lines for the summary.
pub fn save(to: Path, basis: Basis, remarks: [Text]) -> Counts {
  claim before fill(_, given, _) { identical(given, basis) }
  claim if succeeds { last fill returned counts and counts == result }

  var counts = Counts {}
  options = system.TreeOptions { max_total_bytes: system.no_limit }
  file_trees.save_tree_with(to, options, (edit tree) => {
    counts = fill(edit tree, basis, remarks)
  }) catch error.Error(failure) {
    // `fill` ends with this check. A full disk mustn't hide a change, which may be undone later.
    fingerprint.check_contents(basis.input, basis.beginning.fingerprint)
    fail failure
  }

  counts
}

// The folder only gets its name if this succeeds.
fn fill(edit tree: TreeWriter, basis: Basis, remarks: [Text]) -> Counts {
  // Once everything has been written, the input is found to be as it was when the journal began.
  claim before fingerprint.check_contents(_, original) { original == basis.beginning.fingerprint }
  claim before TreeWriter.add_file(_, _, _, _) { not fingerprint.check_contents called }
  claim if succeeds { fingerprint.check_contents returned _ }

  // The counts are those of the two files.
  claim before write_lists(_, given) { identical(given, basis) }
  claim if succeeds { last write_lists returned tally and tally.counts == result }

  counts = write_lists(edit tree, basis).counts
  tree.add_file(summary_name, add => {
    for line in summary.lines_for(counts, basis.settling, remarks) { add("{line}\n") }
  })

  fingerprint.check_contents(basis.input, basis.beginning.fingerprint)
  counts
}

fn write_lists(edit tree: TreeWriter, basis: Basis) -> Tally {
  // The counts, the review list and the resume file are right for the whole input.
  claim every contents: List<u8> {
    if succeeds and io.holds(basis.input.name, contents) {
      result.outcome() == outcome_of(basis, lines_of(contents))
    }
  }

  var (header, records) = lines.split_header(basis.input, basis.beginning.header_lines)
  var tally = Tally {}

  tree.add_file(review_name, add => write_review(edit records, edit tally, header, basis, add))
  if basis.settling is none {
    tree.add_file(resume_name, add => write_remaining(edit records, edit tally, header, basis, add))
  } else {
    tree.add_file(resume_name, add => write_settled_remaining(edit tally, basis, add))
  }

  proof lines.end_of(records)
  tally
}

// All is right for the lines that `records` has passed, but that the resume file has yet to be
// written. With no export, that's just the header so far.
spec fn Tally.owes_only(self, header: [u8], records: Lines, basis: Basis) -> Bool {
  outcome = outcome_of(basis, records.passed)
  is_past_header(records, basis)
    and @outcome() == Outcome { ..outcome, remaining: [] }
    and if basis.settling is none { outcome.remaining == header }
}

spec fn is_past_header(records: Lines, basis: Basis) -> Bool {
  records.from == 0 and (records.is_done() or records.passed.size >= basis.beginning.header_lines)
}

// With no export, this goes as far as the first untouched record. Only the proof uses the header.
fn write_review(
  edit records: Lines,
  edit tally: Tally,
  header: [u8],
  basis: Basis,
  add: fn([u8]) fails error.Error,
) {
  proved require tally.owes_only(header, records, basis)
  claim if succeeds {
    records.continues(old records) and tally.owes_only(header, records, basis)
  }

  claim if succeeds and basis.settling is not none { records.is_done() }

  var label = ""  // Reusing this saves an allocation for each row.
  while not records.is_done() {
    invariant records.continues(old records) and tally.owes_only(header, records, basis)

    group = basis.findings.group_of(tally.counts.total(), records.start())
    match verdict_on(records.line(), group, basis) {
      :finished => {
        tally.counts.finished += 1
        if group is :doubtful { tally.counts.stored += 1 }
      }
      :doubtful(doubt) => {
        line_number = basis.beginning.header_lines + tally.counts.total() + 1
        label.clear()
        label.add_int(line_number)
        label.push('\t')
        label.add(doubt.text)
        label.push('\t')
        tally.add_to_review(label, add)
        tally.add_to_review(records.line(), add)
        if records.line().last() != '\n' { tally.add_to_review("\n", add) }
        tally.counts.doubtful += 1
        if doubt is :rejected { tally.counts.rejected += 1 }
      }
      :untouched(grounds) => {
        if basis.settling is none { return }
        tally.counts.untouched += 1
        if grounds is :not_stored { tally.counts.not_stored += 1 }
        if grounds is :retried { tally.counts.retried += 1 }
      }
    }

    records.advance()
  }
}

// This and what it calls are inline, since they run for every record.
inline fn verdict_on(record: [u8], group: Group, basis: Basis) -> Verdict {
  claim result == verdicts.by_the_rules(
    group,
    record,
    key_in(basis.input_key, record),
    basis.findings,
    basis.settling,
  )

  if group is :finished { return :finished }  // Most records are, and finding a key takes time.
  verdicts.decide(group, record, basis.input_key.key_of(record), basis.findings, basis.settling)
}

fn write_remaining(
  edit records: Lines,
  edit tally: Tally,
  header: [u8],
  basis: Basis,
  add: fn([u8]) fails error.Error,
) {
  proved require basis.settling is none and tally.owes_only(header, records, basis)
  claim if succeeds {
    records.continues(old records)
      and records.is_done()
      and tally.outcome() == outcome_of(basis, records.passed)
  }

  tally.add_to_remaining(header, add)
  while not records.is_done() {
    invariant records.continues(old records) and is_past_header(records, basis)
    invariant tally.outcome() == outcome_of(basis, records.passed)

    // The search stopped at the reach, so only a different input has another group after it.
    if basis.findings.group_of(tally.counts.total(), records.start()) is not :untouched {
      fail fingerprint.InputChanged {}
    }

    tally.add_to_remaining(records.line(), add)
    tally.counts.untouched += 1
    records.advance()
  }
}

// An export can leave untouched records anywhere, so this reads the input again. They've been
// counted already.
fn write_settled_remaining(edit tally: Tally, basis: Basis, add: fn([u8]) fails error.Error) {
  proved require tally.remaining.is_empty()
  claim tally.counts == old tally.counts and tally.review == old tally.review
  claim every contents: List<u8> {
    if succeeds and io.holds(basis.input.name, contents) {
      tally.remaining == outcome_of(basis, lines_of(contents)).remaining
    }
  }

  var (header, records) = lines.split_header(basis.input, basis.beginning.header_lines)
  prove outcome_of(basis, records.passed).remaining == header
  tally.add_to_remaining(header, add)
  prove tally.remaining == header
  var record: Size = 0
  spec first = records
  while not records.is_done() {
    invariant records.continues(first) and is_past_header(records, basis)
    invariant records.is_done() or records.passed.size == basis.beginning.header_lines + record
    invariant tally.remaining == outcome_of(basis, records.passed).remaining

    group = basis.findings.group_of(record, records.start())
    if verdict_on(records.line(), group, basis) is :untouched(_) {
      tally.add_to_remaining(records.line(), add)
    }

    record += 1
    records.advance()
  }

  proof lines.end_of(records)
}
