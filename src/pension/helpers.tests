// Ways of looking at an answer, for the tests of several modules.
import ./estimate { ComponentKind, estimate_pension }
import ./record { Record }
import ./report { explain }
import ./scheme { Scheme }

// The components, and then the monthly pension.
pub fn amounts(scheme: Scheme, record: Record) -> List<Int> {
  estimate = estimate_pension(scheme, record)
  ComponentKind.all.map(kind => estimate.components.amount_of(kind)) + [estimate.monthly]
}

pub fn report_of(scheme: Scheme, record: Record) -> Text {
  explain(scheme, record, estimate_pension(scheme, record))
}

// The lines between a report's three-line heading and its first blank line. It also checks that the
// report has no warning anywhere else.
pub fn warnings_in(report: Str) -> List<Text> {
  (top, _) = report.cut_text("\n\n")
  warnings = top.lines()[3..].map(line => "{line}")
  expect report.count("Check the record") == warnings.size
  warnings
}

// The words that a call is refused with, or "accepted".
pub fn refusal_of<T, E: Shown>(attempt: fn() -> T fails E) -> Text {
  _ = attempt() catch e { return "{e}" }
  "accepted"
}
