// Decides where a record goes, by its group and by the database's export if there is one.
import ./exports { Stored }
import ./keys { Key }
import ./search { Findings, Group }

pub table Doubt | text: Str {
  no_output     | "no output"
  rejected      | "rejected"
  shared_key    | "shared key"
  no_key        | "no key"
  in_export     | "in export"
}

pub type Verdict = finished | doubtful(Doubt) | untouched

// The rules as they're stated: divide as usual, and then settle.
pub spec fn by_the_rules(group: Group, key: Key?, findings: Findings, stored: Stored?) -> Verdict {
  usual: Verdict = match (group, key) {
    (:finished, _) => :finished
    (:untouched, _) => :untouched
    (:doubtful, none) => :doubtful(:no_key)
    (:doubtful, some(known)) if findings.matcher.is_ambiguous(known) => :doubtful(:shared_key)
    (:doubtful, some(known)) if findings.rejections.has(known) => :doubtful(:rejected)
    (:doubtful, _) => :doubtful(:no_output)
  }

  (some(known), some(export)) = (key, stored) else return usual
  match (group, export.occurrences(known)) {
    (:finished, _) | (:untouched, none) => usual
    (:untouched, _) => :doubtful(:in_export)
    (:doubtful, _) if findings.rejections.has(known) => usual
    (:doubtful, none) => :untouched
    (:doubtful, some(count)) if count.lines >= count.records => :finished
    (:doubtful, _) => :doubtful(:shared_key)
  }
}

pub fn decide(group: Group, key: Key?, findings: Findings, stored: Stored?) -> Verdict {
  claim result == by_the_rules(group, key, findings, stored)

  match group {
    :finished => :finished
    :doubtful => decide_doubtful(key else return :doubtful(:no_key), findings, stored)
    :untouched => {
      is_stored = key is some(known) and stored?.occurrences(known) is not none
      if is_stored { :doubtful(:in_export) } else { :untouched }
    }
  }
}

fn decide_doubtful(key: Key, findings: Findings, stored: Stored?) -> Verdict {
  is_rejected = findings.rejections.has(key)
  if stored is some(export) and not is_rejected {
    count = export.occurrences(key) else return :untouched
    return if count.lines >= count.records { :finished } else { :doubtful(:shared_key) }
  }

  if findings.matcher.is_ambiguous(key) { return :doubtful(:shared_key) }
  :doubtful(if is_rejected { :rejected } else { :no_output })
}
