// Writes the result folder, which has the resume file, the review list and a summary.
import error
import file_trees { TreeWriter }
import io
import system
import ./fingerprint
import ./journal { Beginning }
import ./keys { Pattern }
import ./lines { Lines, lines_of }
import ./matching { key_in }
import ./search { Findings, Group }
import ./summary { Counts }
import ./verdicts { Doubt, Settling, Verdict }

pub const resume_name = "remaining"
pub const review_name = "review.tsv"
const summary_name = "summary.txt"

// What the records are divided by.
pub data Basis {
  input: read io.File,
  beginning: read Beginning,
  input_key: read Pattern,
  findings: read Findings,
  settling: Settling? = none,
}

// Whether the two files share one pass over the input, which is only for speed. With no export, all
// of the untouched records come last, and they may be most of a huge input. So the resume file goes
// on from where the review list stopped. An export can leave them anywhere, and then each file
// takes a whole pass.
fn Basis.takes_one_pass(self) -> Bool { @settling is none }

// The size of each group, and the bytes of the review list and of the resume file.
spec data Outcome {
  finished: Int = 0,
  doubtful: Int = 0,
  untouched: Int = 0,
  review: List<u8> = [],
  remaining: List<u8> = [],
}

// What should come of an input with these lines. Each record goes to one place, by its verdict.
spec fn outcome_of(basis: Basis, all: [List<u8>]) -> Outcome {
  claim result.finished + result.doubtful + result.untouched
    == max(all.size - basis.beginning.header_lines, 0)
  claim if all.size <= basis.beginning.header_lines {
    result == Outcome { remaining: all.flat_map(line => line) }
  }

  line = all.last() else return Outcome {}
  earlier = all[..all.size - 1]
  so_far = outcome_of(basis, earlier)
  record = earlier.size - basis.beginning.header_lines
  if record < 0 {
    return Outcome { ..so_far, remaining: so_far.remaining + line }
  }

  group = basis.findings.group_at(record, earlier.sum(each => each.size))
  key = key_in(basis.input_key, line)
  match verdicts.by_the_rules(group, line, key, basis.findings, basis.settling) {
    :finished => Outcome { ..so_far, finished: so_far.finished + 1 }
    :doubtful(doubt) => Outcome {
      ..so_far,
      doubtful: so_far.doubtful + 1,
      review: so_far.review + row_for(all.size, doubt, line),
    }
    :untouched(_) => Outcome {
      ..so_far,
      untouched: so_far.untouched + 1,
      remaining: so_far.remaining + line,
    }
  }
}

spec fn row_for(line_number: Int, doubt: Doubt, record: [u8]) -> [u8] {
  row = signed_decimal(line_number) + "\t{doubt.text}\t".bytes + record
  if record.last() == '\n' { row } else { row + ['\n'] }
}

// What has been counted and written. Its methods make the only writes to the two files.
type Tally {
  counts: Counts = Counts {},
  review: ProofOnly<List<u8>> = proof_only([]),
  remaining: ProofOnly<List<u8>> = proof_only([]),
}

fn Tally.add_to_review(edit self, bytes: [u8], add: fn([u8]) fails error.Error) {
  add(bytes)
  @review = proof_only(@review + bytes)
}

fn Tally.add_to_remaining(edit self, bytes: [u8], add: fn([u8]) fails error.Error) {
  add(bytes)
  @remaining = proof_only(@remaining + bytes)
}

spec fn Tally.outcome(self) -> Outcome {
  Outcome {
    finished: @counts.finished,
    doubtful: @counts.doubtful,
    untouched: @counts.untouched,
    review: @review,
    remaining: @remaining,
  }
}

// Makes the folder `to`, whole or not at all. `remarks` are lines for the summary.
pub fn save(to: Path, basis: Basis, remarks: [Text]) -> Counts {
  claim before fill(_, given, _) { identical(given, basis) }
  claim if succeeds { last fill returned counts and counts == result }

  var counts = Counts {}
  options = system.TreeOptions { max_total_bytes: system.no_limit }
  file_trees.save_tree_with(to, options, (edit tree) => {
    counts = fill(edit tree, basis, remarks)
  }) catch error.Error(failure) {
    // `fill` ends with this check. A full disk mustn't hide a change, which may be undone later.
    fingerprint.check_contents(basis.input, basis.beginning.fingerprint)
    fail failure
  }

  counts
}

// The folder only gets its name if this succeeds.
fn fill(edit tree: TreeWriter, basis: Basis, remarks: [Text]) -> Counts {
  // Once everything has been written, the input is found to be as it was when the journal began.
  claim before fingerprint.check_contents(_, original) { original == basis.beginning.fingerprint }
  claim before TreeWriter.add_file(_, _, _, _) { not fingerprint.check_contents called }
  claim if succeeds { fingerprint.check_contents returned _ }

  // The counts are those of the two files.
  claim before write_lists(_, given) { identical(given, basis) }
  claim if succeeds { last write_lists returned tally and tally.counts == result }

  counts = write_lists(edit tree, basis).counts
  tree.add_file(summary_name, add => {
    for line in summary.lines_for(counts, basis.settling, remarks) { add("{line}\n") }
  })

  fingerprint.check_contents(basis.input, basis.beginning.fingerprint)
  counts
}

fn write_lists(edit tree: TreeWriter, basis: Basis) -> Tally {
  // The counts, the review list and the resume file are right for the whole input.
  claim every contents: List<u8> {
    if succeeds and io.holds(basis.input.name, contents) {
      result.outcome() == outcome_of(basis, lines_of(contents))
    }
  }

  var (header, records) = lines.split_header(basis.input, basis.beginning.header_lines)
  var tally = Tally {}
  tree.add_file(review_name, add => write_review(edit records, edit tally, basis, add))

  var next: Size = tally.counts.total()
  if not basis.takes_one_pass() {
    proof lines.end_of(records)
    (header, records) = lines.split_header(basis.input, basis.beginning.header_lines)
    next = 0
  }

  tree.add_file(resume_name, add => {
    tally.add_to_remaining(header, add)
    write_remaining(edit records, next, edit tally, basis, add)
  })

  proof lines.end_of(records)
  tally
}

// What `write_review` is responsible for.
spec fn Outcome.review_part(self) -> Outcome { Outcome { ..self, untouched: 0, remaining: [] } }

// What `write_remaining` is responsible for.
spec fn Outcome.resume_part(self) -> Outcome {
  Outcome { untouched: @untouched, remaining: @remaining }
}

// `records` is at the record with this number, unless it has run out.
spec fn is_at(records: Lines, record: Int, basis: Basis) -> Bool {
  records.from == 0
    and (records.is_done() or records.passed.size == basis.beginning.header_lines + record)
}

// Lists the doubtful records, and counts those and the finished ones.
fn write_review(
  edit records: Lines,
  edit tally: Tally,
  basis: Basis,
  add: fn([u8]) fails error.Error,
) {
  proved require is_at(records, 0, basis) and tally.counts.total() == 0
  proved require tally.outcome() == outcome_of(basis, records.passed).review_part()
  claim if succeeds {
    outcome = outcome_of(basis, records.passed)
    records.continues(old records)
      and tally.outcome() == outcome.review_part()
      and if basis.takes_one_pass() {
        outcome.resume_part() == outcome_of(basis, (old records).passed).resume_part()
          and is_at(records, tally.counts.total(), basis)
      } else {
        records.is_done()
      }
  }

  var record: Size = 0
  var label = ""  // Reusing this saves an allocation for each row.
  while not records.is_done() {
    invariant records.continues(old records) and is_at(records, record, basis)
    invariant tally.outcome() == outcome_of(basis, records.passed).review_part()
    invariant if basis.takes_one_pass() {
      outcome_of(basis, records.passed).resume_part()
          == outcome_of(basis, (old records).passed).resume_part()
        and record == tally.counts.total()
    }

    group = basis.findings.group_of(record, records.start())
    match verdict_on(records.line(), group, basis) {
      :finished => {
        tally.counts.finished += 1
        if group is :doubtful { tally.counts.stored += 1 }
      }
      :doubtful(doubt) => {
        label.clear()
        label.add_int(basis.beginning.header_lines + record + 1)
        label.push('\t')
        label.add(doubt.text)
        label.push('\t')
        tally.add_to_review(label, add)
        tally.add_to_review(records.line(), add)
        if records.line().last() != '\n' { tally.add_to_review("\n", add) }
        tally.counts.doubtful += 1
        if doubt is :rejected { tally.counts.rejected += 1 }
      }
      :untouched(_) => if basis.takes_one_pass() { return }
    }

    record += 1
    records.advance()
  }
}

// Copies and counts the untouched records. `records` is at the one with the number `first`.
fn write_remaining(
  edit records: Lines,
  first: Size,
  edit tally: Tally,
  basis: Basis,
  add: fn([u8]) fails error.Error,
) {
  proved require is_at(records, first, basis)
  proved require tally.outcome().resume_part() == outcome_of(basis, records.passed).resume_part()
  claim tally.outcome().review_part() == (old tally).outcome().review_part()
  claim if succeeds {
    outcome = outcome_of(basis, records.passed)
    records.continues(old records)
      and records.is_done()
      and tally.outcome().resume_part() == outcome.resume_part()
      and if basis.takes_one_pass() {
        outcome.review_part() == outcome_of(basis, (old records).passed).review_part()
      }
  }

  is_one_pass = basis.takes_one_pass()
  var record: Size = first
  while not records.is_done() {
    invariant records.continues(old records) and is_at(records, record, basis)
    invariant tally.outcome().resume_part() == outcome_of(basis, records.passed).resume_part()
    invariant if basis.takes_one_pass() {
      outcome_of(basis, records.passed).review_part()
        == outcome_of(basis, (old records).passed).review_part()
    }

    group = basis.findings.group_of(record, records.start())

    // The search stopped at the reach, so only a different input has another group after it.
    if is_one_pass and group is not :untouched { fail fingerprint.InputChanged {} }
    if verdict_on(records.line(), group, basis) is :untouched(grounds) {
      tally.counts.untouched += 1
      match grounds {
        :unread => {}
        :not_stored => tally.counts.not_stored += 1
        :retried => tally.counts.retried += 1
      }

      tally.add_to_remaining(records.line(), add)
    }

    record += 1
    records.advance()
  }
}

// This and what it calls are inline, since they run for every record.
inline fn verdict_on(record: [u8], group: Group, basis: Basis) -> Verdict {
  claim result == verdicts.by_the_rules(
    group,
    record,
    key_in(basis.input_key, record),
    basis.findings,
    basis.settling,
  )

  // Most records are one of these, and finding a key takes time.
  if group is :finished { return :finished }
  if group is :untouched and basis.settling is none { return :untouched(:unread) }
  verdicts.decide(group, record, basis.input_key.key_of(record), basis.findings, basis.settling)
}
