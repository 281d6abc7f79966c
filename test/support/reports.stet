// How the scripts judge a report.

import onlychanged { Report }

// What a script fails with. A report may be many megabytes, so `found` has only its beginning.
pub data WrongReport { scenario: Text, found: Text }

pub fn wrong_report(scenario: Str, found: Str) -> WrongReport {
  WrongReport { scenario, found: found.first_bytes(200) }
}

pub fn confirm_text<Row: Copy>(scenario: Str, report: Report<Int, Row>, expected: Str) {
  text = "{report}"
  if text != expected { fail wrong_report(scenario, text) }
}

pub fn confirm_counts<Row: Copy>(
  scenario: Str,
  report: Report<Int, Row>,
  unmet: Size,
  side_effects: Size,
) {
  found = (report.unmet().size, report.side_effects().size)
  if found != (unmet, side_effects) {
    fail wrong_report(scenario, "{found.0} unmet and {found.1} side effects: {report}")
  }
}
