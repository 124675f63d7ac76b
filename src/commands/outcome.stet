// What a command comes to. No command reads or prints anything itself, so main does that.

// `problems` has a message for each case that couldn't be read or computed.
pub data Outcome { output: Text, problems: List<Text> = [], has_failures: Bool = false }

pub fn Outcome.exit_code(self) -> u8 {
  if not @problems.is_empty() { 2 } else if @has_failures { 1 } else { 0 }
}

// How `check` and `compare` print their results.
pub type Layout = report | csv
