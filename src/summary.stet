// The wording of the summary.
import ./journal { Journal }
import ./outputs
import ./requests { Plan }
import ./search { Findings, Reach, Unused }
import ./verdicts { Settling }

pub data Counts {
  finished: Size = 0,
  doubtful: Size = 0,
  untouched: Size = 0,
  rejected: Size = 0,    // the doubtful records that have that reason
  stored: Size = 0,      // the doubtful records that the export made finished
  not_stored: Size = 0,  // and those that it made untouched
  retried: Size = 0,     // the rejected records that were made untouched
}

pub fn Counts.total(self) -> Int { @finished + @doubtful + @untouched }

pub fn lines_for(counts: Counts, settling: Settling?, remarks: [Text]) -> List<Text> {
  total = counts.total()
  groups = "{counts.finished} finished, {counts.doubtful} doubtful, {counts.untouched} untouched"
  var lines: List<Text> = ["{total} {if total == 1 { "record" } else { "records" }}: {groups}"]
  if counts.rejected > 0 { lines.push("Rejected by the importer: {counts.rejected}") }
  if settling is some(how) {
    if how.retries_rejected { lines.push("Rejected, to be tried again: {counts.retried}") }
    lines.push("Settled by the export: {counts.stored} stored, {counts.not_stored} not stored")
  }

  lines + remarks
}

// The lines that follow the counts.
pub fn remarks_on(
  history: Journal,
  plan: Plan,
  findings: Findings,
  output_size: Size,
  is_vouched_for: Bool,
) -> List<Text> {
  var lines = [describe_ending(history), describe_reach(history, findings.reach, plan)]
    + describe_losses(history, findings.unused, output_size)
  if is_vouched_for {
    lines.push("The operator vouched for the output, which was modified well after the journal.")
  }

  lines
}

fn describe_ending(history: Journal) -> Text {
  match history.ending?.fate {
    some(:exited(code)) => "The importer exited with code {code}."
    some(:killed(signal)) => "The importer was killed by signal {signal}."
    none => "The journal doesn't say how the importer ended."
  }
}

// An export can make records untouched whatever the reach, so with one this doesn't deny that, or
// advise a margin.
fn describe_reach(history: Journal, reach: Reach, plan: Plan) -> Text {
  size = history.beginning.fingerprint.size
  seen = "It was seen at input offset {history.trail.furthest} of {size}"
  (doubt, conclusion): (Text, Text) = match reach {
    // One that covers the whole input needs no confirming, since it leaves nothing untouched.
    :unconfirmed(end) if end < size => (
      "{seen}, but nothing shows how it read on from there",
      ", so no record is called untouched. "
        + "If it only uses plain reads, divide again with --margin 0.",
    )
    :known(end) | :unconfirmed(end) => {
      grounds = if plan.margin is some(bytes) { "with a margin of {bytes} it" } else { "it" }
      return "{seen}, and {grounds} read no further than {min(end, size)}."
    }
    :contradicted => {
      cause = if plan.margin is none { "" } else { " The margin may be too small." }
      (
        "{seen}, but it wrote records that it seemed not to have read",
        ". So none is called untouched.{cause}",
      )
    }
    :unknown if history.trail.furthest == 0 => {
      ("It was never seen to move through the input", ", so no record is called untouched.")
    }
    :unknown => (
      "{seen}, but it may have read on",
      ", so no record is called untouched. To say how far, divide again with --margin. "
        + "Its longest step between two samples was {history.trail.longest_step()} bytes.",
    )
  }

  if plan.export is none { doubt + conclusion } else { "{doubt}, so the export had to decide." }
}

fn describe_losses(history: Journal, unused: Unused, output_size: Int) -> List<Text> {
  losses = [
    ("Output lines that are incomplete", unused.incomplete),
    ("Output lines that don't fit the pattern", unused.without_key),
    ("Output lines that no record was waiting for", unused.without_record),
    (
      "Bytes that the output has lost since they were written",
      outputs.size_seen(history) - output_size,
    ),
    ("Journal lines that are damaged", history.damaged_lines),
  ]

  losses.filter_map(((label, count)) => if count > 0 { "{label}: {count}" } else { none })
}
