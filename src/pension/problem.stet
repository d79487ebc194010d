// Why an estimate can be refused.
import time { Year }
import ./record { CareKind }

// A row that an estimate looks up in the scheme or the record.
pub type Row =
  | base_amount(Year)
  | care_credit(CareKind, Year)
  | cohort(Year)
  | age_factor(Int)
  | earnings(Year)

// The last three are the ways that a record can give a year twice, in the order that
// `Record.source_for` tries them. The first of those is `repeated(:earnings(year))`, and any other
// Row that's repeated is one of the scheme's.
pub type Problem =
  | before_birth(Year)
  | missing(Row)
  | repeated(Row)
  | expected_twice(Year)
  | recorded_and_expected(Year)

pub Problem is Shown {
  fn text(self) -> Text {
    match self {
      :before_birth(year) => "the record has an entry in {year}, before the person was born"
      :missing(row) => "there is no row for {row.description()}"
      :repeated(row) => "there is more than one row for {row.description()}"
      :expected_twice(year) => "the record has more than one expected period for {year}"
      :recorded_and_expected(year) =>
        "the record has both an earnings row and an expected period for {year}"
    }
  }
}

fn Row.description(self) -> Text {
  match self {
    :base_amount(year) => "{year} in the scheme's base_amounts"
    :care_credit(kind, year) => "{kind.name} care in {year} in the scheme's care_credits"
    :cohort(year) => "birth year {year} in the scheme's cohorts"
    :age_factor(age) => "retirement age {age} in the scheme's age_factors"
    :earnings(year) => "{year} in the record's earnings"
  }
}

// The problem says of this row what's so, when this many rows match.
pub spec fn Problem.is_about(self, row: Row, matching: Int) -> Bool {
  (self == :missing(row) and matching == 0) or (self == :repeated(row) and matching > 1)
}

// Finds the row that matches. Two are refused, since either might be the right one.
pub fn required_row<T: Copy>(rows: [T], wanted: Row, matches: pure fn(T) -> Bool) -> T {
  claim succeeds == (rows.count(matches) == 1)

  if rows.count(matches) > 1 { fail Problem.repeated(wanted) }
  at = rows.find_where(matches) else fail Problem.missing(wanted)
  rows[at]
}
