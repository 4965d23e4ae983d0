// Writes the result folder, which has the resume file, the review list and a summary.
import error
import file_trees { TreeWriter }
import io
import system
import ./fingerprint
import ./journal { Beginning }
import ./keys { Pattern }
import ./lines { Lines, lines_of, position_of }
import ./matching { key_in }
import ./search { Findings }

pub const resume_name = "remaining"
pub const review_name = "review.tsv"
const summary_name = "summary.txt"

pub data Counts {
  finished: Size = 0,
  doubtful: Size = 0,
  untouched: Size = 0,
  rejected: Size = 0,  // the doubtful records that have that reason
}

pub fn Counts.total(self) -> Int { @finished + @doubtful + @untouched }

// The first lines of the summary.
pub fn Counts.lines(self) -> List<Text> {
  totals = "{@finished} finished, {@doubtful} doubtful, {@untouched} untouched"
  var lines: List<Text> = [
    "{@total()} {if @total() == 1 { "record" } else { "records" }}: {totals}",
  ]
  if @rejected > 0 { lines.push("Rejected by the importer: {@rejected}") }
  lines
}

table Doubt  | text: Str {
  no_output  | "no output"
  rejected   | "rejected"
  shared_key | "shared key"
  no_key     | "no key"
}

// What the records are divided by.
pub data Basis {
  input: read io.File,
  beginning: read Beginning,
  input_key: read Pattern,
  findings: read Findings,
}

// The size of each group, and the bytes of the review list and of the resume file.
spec data Outcome {
  finished: Int = 0,
  doubtful: Int = 0,
  untouched: Int = 0,
  review: List<u8> = [],
  remaining: List<u8> = [],
}

// What should come of an input with these lines. Each record goes to one place, by its group.
spec fn outcome_of(basis: Basis, all: [List<u8>]) -> Outcome {
  claim result.finished + result.doubtful + result.untouched
    == max(all.size - basis.beginning.header_lines, 0)
  claim if all.size <= basis.beginning.header_lines {
    result == Outcome { remaining: all.flat_map(line => line) }
  }

  line = all.last() else return Outcome {}
  earlier = all[..all.size - 1]
  so_far = outcome_of(basis, earlier)
  record = earlier.size - basis.beginning.header_lines
  if record < 0 {
    return Outcome { ..so_far, remaining: so_far.remaining + line }
  }

  match basis.findings.group_at(record, earlier.sum(each => each.size)) {
    :finished => Outcome { ..so_far, finished: so_far.finished + 1 }
    :doubtful => Outcome {
      ..so_far,
      doubtful: so_far.doubtful + 1,
      review: so_far.review + row_for(basis, all.size, line),
    }
    :untouched => Outcome {
      ..so_far,
      untouched: so_far.untouched + 1,
      remaining: so_far.remaining + line,
    }
  }
}

spec fn row_for(basis: Basis, line_number: Int, record: [u8]) -> [u8] {
  doubt: Doubt = match key_in(basis.input_key, record) {
    some(key) if basis.findings.matcher.is_ambiguous(key) => :shared_key
    some(key) => if basis.findings.rejections.has(key) { :rejected } else { :no_output }
    none => :no_key
  }

  row = signed_decimal(line_number) + "\t{doubt.text}\t".bytes + record
  if record.last() == '\n' { row } else { row + ['\n'] }
}

// What has been counted and written. Its methods make the only writes to the two files.
type Tally {
  counts: Counts = Counts {},
  review: ProofOnly<List<u8>> = proof_only([]),
  remaining: ProofOnly<List<u8>> = proof_only([]),
}

fn Tally.add_to_review(edit self, bytes: [u8], add: fn([u8]) fails error.Error) {
  add(bytes)
  @review = proof_only(@review + bytes)
}

fn Tally.add_to_remaining(edit self, bytes: [u8], add: fn([u8]) fails error.Error) {
  add(bytes)
  @remaining = proof_only(@remaining + bytes)
}

spec fn Tally.outcome(self) -> Outcome {
  Outcome {
    finished: @counts.finished,
    doubtful: @counts.doubtful,
    untouched: @counts.untouched,
    review: @review,
    remaining: @remaining,
  }
}

// Makes the folder `to`, whole or not at all. `remarks` are lines for the summary.
pub fn save(to: Path, basis: Basis, remarks: [Text]) -> Counts {
  claim before fill(_, given, _) { identical(given, basis) }
  claim if succeeds { last fill returned counts and counts == result }

  var counts = Counts {}
  options = system.TreeOptions { max_total_bytes: system.no_limit }
  file_trees.save_tree_with(to, options, (edit tree) => {
    counts = fill(edit tree, basis, remarks)
  })

  counts
}

// The folder only gets its name if this succeeds.
fn fill(edit tree: TreeWriter, basis: Basis, remarks: [Text]) -> Counts {
  // Once everything has been written, the input is found to be as it was when the journal began.
  claim before fingerprint.check_contents(_, original) { original == basis.beginning.fingerprint }
  claim before TreeWriter.add_file(_, _, _, _) { not fingerprint.check_contents called }
  claim if succeeds { fingerprint.check_contents returned _ }

  // The counts are those of the two files.
  claim before write_lists(_, given) { identical(given, basis) }
  claim if succeeds { last write_lists returned tally and tally.counts == result }

  counts = write_lists(edit tree, basis).counts
  tree.add_file(summary_name, add => {
    for line in counts.lines() + remarks { add("{line}\n") }
  })

  fingerprint.check_contents(basis.input, basis.beginning.fingerprint)
  counts
}

fn write_lists(edit tree: TreeWriter, basis: Basis) -> Tally {
  // The counts, the review list and the resume file are right for the whole input.
  claim every contents: List<u8> {
    if succeeds and io.holds(basis.input.name, contents) {
      result.outcome() == outcome_of(basis, lines_of(contents))
    }
  }

  var (header, records) = lines.split_header(basis.input, basis.beginning.header_lines)
  var tally = Tally {}
  tree.add_file(review_name, add => write_review(edit records, edit tally, header, basis, add))
  tree.add_file(resume_name, add => write_remaining(edit records, edit tally, header, basis, add))
  prove every contents: List<u8> {
    if records.follows(contents) { records.passed == records.all(contents) }
  } by {
    position_of(records, contents)
  }

  tally
}

// All is right for the lines that `records` has passed, but that the header has yet to be written.
spec fn Tally.owes_only(self, header: [u8], records: Lines, basis: Basis) -> Bool {
  is_past_header(records, basis)
    and @remaining.is_empty()
    and Outcome { ..@outcome(), remaining: header } == outcome_of(basis, records.passed)
}

spec fn is_past_header(records: Lines, basis: Basis) -> Bool {
  records.from == 0 and (records.is_done() or records.passed.size >= basis.beginning.header_lines)
}

// Goes as far as the first untouched record. Only the proof uses the header.
fn write_review(
  edit records: Lines,
  edit tally: Tally,
  header: [u8],
  basis: Basis,
  add: fn([u8]) fails error.Error,
) {
  proved require tally.owes_only(header, records, basis)
  claim if succeeds {
    records.continues(old records) and tally.owes_only(header, records, basis)
  }

  while not records.is_done() {
    invariant records.continues(old records) and tally.owes_only(header, records, basis)

    match basis.findings.group_of(tally.counts.total(), records.start()) {
      :finished => tally.counts.finished += 1
      :doubtful => {
        line_number = basis.beginning.header_lines + tally.counts.total() + 1
        doubt = doubt_about(records.line(), basis)
        tally.add_to_review("{line_number}\t{doubt.text}\t", add)
        tally.add_to_review(records.line(), add)
        if records.line().last() != '\n' { tally.add_to_review("\n", add) }
        tally.counts.doubtful += 1
        if doubt is :rejected { tally.counts.rejected += 1 }
      }
      :untouched => return
    }

    records.advance()
  }
}

fn doubt_about(record: [u8], basis: Basis) -> Doubt {
  key = basis.input_key.key_of(record) else return :no_key
  if basis.findings.matcher.is_ambiguous(key) { return :shared_key }
  if basis.findings.rejections.has(key) { :rejected } else { :no_output }
}

fn write_remaining(
  edit records: Lines,
  edit tally: Tally,
  header: [u8],
  basis: Basis,
  add: fn([u8]) fails error.Error,
) {
  proved require tally.owes_only(header, records, basis)
  claim if succeeds {
    records.continues(old records)
      and records.is_done()
      and tally.outcome() == outcome_of(basis, records.passed)
  }

  tally.add_to_remaining(header, add)
  while not records.is_done() {
    invariant records.continues(old records) and is_past_header(records, basis)
    invariant tally.outcome() == outcome_of(basis, records.passed)

    // The search stopped at the reach, so only a different input has another group after it.
    if basis.findings.group_of(tally.counts.total(), records.start()) is not :untouched {
      fail fingerprint.InputChanged {}
    }

    tally.add_to_remaining(records.line(), add)
    tally.counts.untouched += 1
    records.advance()
  }
}
