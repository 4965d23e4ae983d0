// What the operator asks for, and the checks of it that `watch` and `divide` share.
import io
import ./journal { Beginning }
import ./keys { Pattern }
import ./lines
import ./search { Patterns }

// What the operator may add to the journal, or correct in it.
pub data Choices {
  margin: Size? = none,
  input_key: Text? = none,
  output_key: Text? = none,
  rejected_key: Text? = none,
  trusts_output: Bool = false,
  export: ExportChoice? = none,
}

pub data ExportChoice { path: Path, key: Text, row_count: Size, retries_rejected: Bool }

// The operator asked for something that can't be done, and nothing has been changed.
pub data Refusal { message: Text }

// The choices once they've been checked, with the journal's patterns where none was chosen.
pub data Plan { patterns: Patterns, margin: Size?, trusts_output: Bool, export: ExportPlan? }

pub data ExportPlan { choice: ExportChoice, pattern: Pattern }

pub fn Choices.plan(self, beginning: Beginning) -> Plan {
  patterns = parse_patterns(
    @input_key else beginning.input_key,
    @output_key else beginning.output_key,
    @rejected_key else beginning.rejected_key,
  )
  export: ExportPlan? = if @export is some(choice) { choice.plan(patterns) } else { none }
  Plan { patterns, margin: @margin, trusts_output: @trusts_output, export }
}

fn ExportChoice.plan(self, patterns: Patterns) -> ExportPlan {
  pattern = parse_like(patterns.input, "--stored-key", @key)
  if @retries_rejected and patterns.rejected is none {
    fail Refusal { message: "--retry-rejected needs --rejected-key, since the job has none" }
  }

  ExportPlan { choice: self, pattern }
}

pub fn parse_patterns(input_key: Str, output_key: Str, rejected_key: Text?) -> Patterns {
  input = Pattern.parse(input_key) catch e { fail Refusal { message: "--input-key: {e.message}" } }

  output = parse_like(input, "--output-key", output_key)
  text = rejected_key else return Patterns { input, output }
  rejected = parse_like(input, "--rejected-key", text)
  Patterns { input, output, rejected }
}

fn parse_like(input: Pattern, option: Str, text: Str) -> Pattern {
  pattern = Pattern.parse(text) catch e { fail Refusal { message: "{option}: {e.message}" } }
  if pattern.names != input.names {
    fail Refusal { message: "--input-key and {option} have to name the same parts" }
  }

  pattern
}

// Lines that end in a carriage return alone would all be taken for one.
pub fn check_line_ends(input: io.File, header_lines: Size) {
  claim if succeeds {
    last lines.has_lone_return(input, header_lines) returned false
  }

  if lines.has_lone_return(input, header_lines) {
    fail Refusal {
      message: "{input.name} has a carriage return with no line feed after it, in its header or "
        + "first record. Convert its line ends to LF or CR LF",
    }
  }
}
