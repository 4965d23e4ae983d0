// Decides where a record goes, by its group and by the database's export if there is one.
import ./exports { Export, Input, Stored, lines_with }
import ./keys { Key }
import ./lines { byte_order_mark, is_marked }
import ./matching { key_in }
import ./search { Findings, Group }

pub table Doubt | text: Str {
  no_output     | "no output"
  rejected      | "rejected"
  shared_key    | "shared key"
  no_key        | "no key"
  in_export     | "in export"
}

pub type Verdict = finished | doubtful(Doubt) | untouched

// The rules as they're stated: divide as usual, and then settle.
pub spec fn by_the_rules(
  group: Group,
  line: [u8],
  key: Key?,
  findings: Findings,
  stored: Stored?,
) -> Verdict {
  usual: Verdict = match (group, key) {
    (:finished, _) => :finished
    (:untouched, _) => :untouched
    (:doubtful, none) => :doubtful(:no_key)
    (:doubtful, some(known)) if findings.matcher.is_shared(known) => :doubtful(:shared_key)
    (:doubtful, some(known)) if findings.rejections.has(known) => :doubtful(:rejected)
    (:doubtful, _) => :doubtful(:no_output)
  }

  (some(known), some(export)) = (key, stored) else return usual
  lines = export.lines_for(known)
  match group {
    :finished => usual
    :untouched => if lines > 0 { :doubtful(:in_export) } else { usual }
    :doubtful if is_marked(line) => usual
    :doubtful if findings.rejections.has(known) => usual
    :doubtful if lines == 0 => :untouched
    :doubtful if lines >= export.records_for(known) => :finished
    :doubtful => :doubtful(:shared_key)
  }
}

// What the rules mean for the lines of the two files.
pub proof fn settling_is_safe(
  findings: Findings,
  stored: Stored,
  export: Export,
  input: Input,
  rows: [List<u8>],
  records: [List<u8>],
  record: Size,
  start: Int,
) {
  require stored.is_exact(export, input, rows, records)
  require identical(input.matcher, findings.matcher) and record < records.size

  spec group = findings.group_at(record, start)
  spec key = key_in(input.pattern, records[record])
  spec verdict = by_the_rules(group, records[record], key, findings, stored)

  // Nothing that the database has is imported again.
  claim if verdict is :untouched and key is some(known) {
    lines_with(known, export.pattern, rows) == 0
  }

  // Nor is a record that may have been read, if it can't be looked up or was rejected.
  claim if verdict is :untouched and group is not :untouched {
    key is some(known) and not findings.rejections.has(known)
  }

  // No export says anything about a doubtful record that begins with a byte-order mark.
  claim if group is :doubtful and is_marked(records[record]) {
    verdict is :doubtful(_) and verdict == by_the_rules(group, records[record], key, findings, none)
  }

  // The export only finishes a record if it has a line for every record with that key.
  claim if verdict is :finished and group is not :finished {
    key is some(known)
      and lines_with(known, export.pattern, rows) >= lines_with(known, input.pattern, records)
  }
}

pub inline fn decide(
  group: Group,
  line: [u8],
  key: Key?,
  findings: Findings,
  stored: Stored?,
) -> Verdict {
  claim result == by_the_rules(group, line, key, findings, stored)

  match group {
    :finished => :finished
    :doubtful => decide_doubtful(line, key else return :doubtful(:no_key), findings, stored)
    :untouched => {
      is_stored = key is some(known) and stored?.occurrences(known) is not none
      if is_stored { :doubtful(:in_export) } else { :untouched }
    }
  }
}

inline fn decide_doubtful(line: [u8], key: Key, findings: Findings, stored: Stored?) -> Verdict {
  is_rejected = findings.rejections.has(key)

  // An importer may keep a mark or drop it, so there's no telling which key to look for.
  if stored is some(export) and not is_rejected and not line.starts_with(byte_order_mark) {
    count = export.occurrences(key) else return :untouched
    return if count.lines >= count.records { :finished } else { :doubtful(:shared_key) }
  }

  if findings.matcher.is_ambiguous(key) { return :doubtful(:shared_key) }
  :doubtful(if is_rejected { :rejected } else { :no_output })
}
