// Writes the result folder, which has the resume file, the review list and a summary.
import error
import file_trees { TreeWriter }
import io
import system
import ./fingerprint
import ./journal { Beginning }
import ./keys { Pattern }
import ./lines { Lines }
import ./search { Findings }

pub const resume_name = "remaining"
pub const review_name = "review.tsv"
const summary_name = "summary.txt"

pub data Counts { finished: Size = 0, doubtful: Size = 0, untouched: Size = 0 }

pub fn Counts.total(self) -> Int { @finished + @doubtful + @untouched }

pub fn Counts.text(self) -> Text {
  totals = "{@finished} finished, {@doubtful} doubtful, {@untouched} untouched"
  "{@total()} {if @total() == 1 { "record" } else { "records" }}: {totals}"
}

table Doubt  | text: Str {
  no_output  | "no output"
  shared_key | "shared key"
  no_key     | "no key"
}

// What the records are divided by.
pub data Basis {
  input: read io.File,
  beginning: read Beginning,
  input_key: read Pattern,
  findings: read Findings,
}

// Makes the folder `to`, whole or not at all. `remarks` are lines for the summary.
pub fn save(to: Path, basis: Basis, remarks: [Text]) -> Counts {
  var counts = Counts {}
  options = system.TreeOptions { max_total_bytes: system.no_limit }
  file_trees.save_tree_with(to, options, (edit tree) => {
    counts = fill(edit tree, basis, remarks)
  })

  counts
}

// The folder only gets its name if this succeeds.
fn fill(edit tree: TreeWriter, basis: Basis, remarks: [Text]) -> Counts {
  // Once everything has been written, the input is found to be as it was when the journal began.
  claim before fingerprint.check_contents(_, original) { original == basis.beginning.fingerprint }
  claim before TreeWriter.add_file(_, _, _, _) { not fingerprint.check_contents called }
  claim if succeeds { fingerprint.check_contents returned _ }

  var records = Lines.of(basis.input), counts = Counts {}
  header = records.take_header(basis.beginning.header_lines)
  tree.add_file(review_name, add => write_review(edit records, edit counts, basis, add))
  tree.add_file(resume_name, add => {
    add(header)
    write_remaining(edit records, edit counts, basis.findings, add)
  })

  tree.add_file(summary_name, add => {
    add("{counts.text()}\n")
    for remark in remarks { add("{remark}\n") }
  })

  fingerprint.check_contents(basis.input, basis.beginning.fingerprint)
  counts
}

// Goes as far as the first untouched record.
fn write_review(
  edit records: Lines,
  edit counts: Counts,
  basis: Basis,
  add: fn([u8]) fails error.Error,
) {
  while not records.is_done() {
    match basis.findings.group_of(counts.total(), records.start()) {
      :finished => counts.finished += 1
      :doubtful => {
        line_number = basis.beginning.header_lines + counts.total() + 1
        add("{line_number}\t{doubt_about(records.line(), basis).text}\t")
        add(records.line())
        if records.line().last() != '\n' { add("\n") }
        counts.doubtful += 1
      }
      :untouched => return
    }

    records.advance()
  }
}

fn doubt_about(record: [u8], basis: Basis) -> Doubt {
  key = basis.input_key.key_of(record) else return :no_key
  if basis.findings.matcher.is_ambiguous(key) { :shared_key } else { :no_output }
}

fn write_remaining(
  edit records: Lines,
  edit counts: Counts,
  findings: Findings,
  add: fn([u8]) fails error.Error,
) {
  while not records.is_done() {
    // The search stopped at the reach, so only a different input has another group after it.
    if findings.group_of(counts.total(), records.start()) is not :untouched {
      fail fingerprint.InputChanged {}
    }

    add(records.line())
    counts.untouched += 1
    records.advance()
  }
}
