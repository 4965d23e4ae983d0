// Decides where a record goes, by its group and by the database's export if there is one.
import ./exports { Export, Input, Stored, lines_with }
import ./keys { Key }
import ./lines { byte_order_mark, is_marked }
import ./matching { key_in }
import ./search { Findings, Group }

pub table Doubt | text: Str {
  no_output     | "no output"
  rejected      | "rejected"
  shared_key    | "shared key"
  no_key        | "no key"
  in_export     | "in export"
}

// Why a record can go in the resume file.
pub type Grounds = unread | not_stored | retried

pub type Verdict = finished | doubtful(Doubt) | untouched(Grounds)

pub data Settling { stored: Stored, retries_rejected: Bool }

// The rules as they're stated: divide as usual, and then settle.
pub spec fn by_the_rules(
  group: Group,
  line: [u8],
  key: Key?,
  findings: Findings,
  settling: Settling?,
) -> Verdict {
  usual: Verdict = match (group, key) {
    (:finished, _) => :finished
    (:untouched, _) => :untouched(:unread)
    (:doubtful, none) => :doubtful(:no_key)
    (:doubtful, some(known)) if findings.matcher.is_shared(known) => :doubtful(:shared_key)
    (:doubtful, some(known)) if findings.rejections.has(known) => :doubtful(:rejected)
    (:doubtful, _) => :doubtful(:no_output)
  }

  (some(known), some(how)) = (key, settling) else return usual
  lines = how.stored.lines_for(known)
  match group {
    :finished => usual
    :untouched => if lines > 0 { :doubtful(:in_export) } else { usual }
    :doubtful if is_marked(line) => usual
    :doubtful if how.retries_rejected and usual == :doubtful(:rejected) and lines == 0 => {
      :untouched(:retried)
    }
    :doubtful if findings.rejections.has(known) => usual
    :doubtful if lines == 0 => :untouched(:not_stored)
    :doubtful if lines >= how.stored.records_for(known) => :finished
    :doubtful => :doubtful(:shared_key)
  }
}

// What the rules mean for the lines of the two files.
pub proof fn settling_is_safe(
  findings: Findings,
  settling: Settling,
  export: Export,
  input: Input,
  rows: [List<u8>],
  records: [List<u8>],
  record: Size,
  start: Int,
) {
  require settling.stored.is_exact(export, input, rows, records)
  require identical(input.matcher, findings.matcher) and record < records.size

  spec group = findings.group_at(record, start)
  spec key = key_in(input.pattern, records[record])
  spec usual = by_the_rules(group, records[record], key, findings, none)
  spec verdict = by_the_rules(group, records[record], key, findings, settling)

  // Nothing that the database has is imported again.
  claim if verdict is :untouched(_) and key is some(known) {
    lines_with(known, export.pattern, rows) == 0
  }

  // Nor is a record that may have been read, if it can't be looked up, or if it was rejected and
  // the operator didn't ask for that.
  claim if verdict is :untouched(_) and group is not :untouched {
    key is some(known) and (settling.retries_rejected or not findings.rejections.has(known))
  }

  // Unless it's to be tried again, a rejected record stays on the review list.
  claim if usual == :doubtful(:rejected) {
    verdict == usual or (settling.retries_rejected and verdict == :untouched(:retried))
  }

  // No record that shares its key with one that was logged as stored is imported again.
  claim if usual == :doubtful(:shared_key) and export.has_shared_keys(input, rows, records) {
    verdict is not :untouched(_)
  }

  // No export says anything about a doubtful record that begins with a byte-order mark.
  claim if group is :doubtful and is_marked(records[record]) {
    verdict is :doubtful(_) and verdict == usual
  }

  // The export only finishes a record if it has a line for every record with that key.
  claim if verdict is :finished and group is not :finished {
    key is some(known)
      and lines_with(known, export.pattern, rows) >= lines_with(known, input.pattern, records)
  }
}

pub inline fn decide(
  group: Group,
  line: [u8],
  key: Key?,
  findings: Findings,
  settling: Settling?,
) -> Verdict {
  claim result == by_the_rules(group, line, key, findings, settling)

  match group {
    :finished => :finished
    :doubtful => decide_doubtful(line, key else return :doubtful(:no_key), findings, settling)
    :untouched => {
      is_stored = key is some(known) and settling?.stored.occurrences(known) is not none
      if is_stored { :doubtful(:in_export) } else { :untouched(:unread) }
    }
  }
}

inline fn decide_doubtful(
  line: [u8],
  key: Key,
  findings: Findings,
  settling: Settling?,
) -> Verdict {
  is_rejected = findings.rejections.has(key)

  // An importer may take a leading mark for data, and store it in a form that no lookup would find.
  if settling is some(how) and not line.starts_with(byte_order_mark) {
    if not is_rejected {
      count = how.stored.occurrences(key) else return :untouched(:not_stored)
      return if count.lines >= count.records { :finished } else { :doubtful(:shared_key) }
    }

    // The database may have a rejected record, if it was a duplicate or a second try stored it.
    if how.retries_rejected
        and how.stored.occurrences(key) is none
        and not findings.matcher.is_shared_key(key) {
      return :untouched(:retried)
    }
  }

  if findings.matcher.is_shared_key(key) { return :doubtful(:shared_key) }
  :doubtful(if is_rejected { :rejected } else { :no_output })
}
