// What the tests start from. The toy scheme has easy figures, so that its answers can be worked out
// by hand. The sample scheme and the two records are the files in examples.
import time { YearMonth }
import ./all_years { NewFormula }
import ./best_years { OldFormula }
import ./record { Earnings, Record, Stay }
import ./residence { ResidenceRules }
import ./scheme { AgeFactor, Cohort, Scheme }
import ./units { Ages, FourPlaces }
import ./valuation { BaseAmountRow, CareCredit, Valuation }

pub fn month(text: Str) -> YearMonth { YearMonth.parse(text) else panic("expected YYYY-MM") }

// A lifelong resident who was born in April 1958, and retires at 67.
pub fn person(earnings: [(Int, Int)]) -> Record {
  Record {
    born: month("1958-04"),
    retires: month("2025-04"),
    earnings: earnings.map(((year, amount)) => Earnings { year, amount }),
    residence: [Stay { from: month("1958-04") }],
  }
}

// G is 25,000 from 1970, 50,000 from 1990 and 100,000 from 2010.
pub fn toy_valuation() -> Valuation {
  Valuation {
    year: 2025,
    base_amounts: List.filled_by(60, i => BaseAmountRow {
      year: 1970 + i,
      amount: 25_000 << (i / 20),
    }),
    earning_ages: Ages { from: 13, to: 69 },
    care_credits: [
      CareCredit { kind: :child, from: 1967, to: 2009, level: 4 },
      CareCredit { kind: :child, from: 2010, level: 4.5 },
      CareCredit { kind: :adult, from: 1992, level: 4.2 },
    ],
  }
}

pub fn toy_old_formula() -> OldFormula {
  OldFormula {
    basic_pension: 1.2,
    best_years: 2,
    full_years: 4,
    floor: 1,
    bend: 6,
    ceiling: 12,
    rate: 0.48,
    upper_rate: 0.12,
  }
}

pub fn toy_residence() -> ResidenceRules {
  ResidenceRules {
    ages: Ages { from: 16, to: 66 },
    qualifying_years: 5,
    full_years: 40,
    full_minimum: 16_000,
  }
}

// The age factor is 1 at 67, and moves by 0.05 a year from 62 to 70.
pub fn toy_scheme() -> Scheme {
  Scheme {
    name: "Round figures",
    valuation: toy_valuation(),
    old_formula: toy_old_formula(),
    new_formula: NewFormula { rate: 0.18, ceiling: 7 },
    cohorts: [
      Cohort { from: 1943, to: 1953, new_share: 0, divisor: 12 },
      Cohort { from: 1954, to: 1962, new_share: 0.25, divisor: 15 },
      Cohort { from: 1963, to: 1970, new_share: 1, divisor: 20 },
    ],
    age_factors: List.filled_by(9, i => AgeFactor {
      age: 62 + i,
      factor: FourPlaces.units(7_500 + 500 * i),
    }),
    residence: toy_residence(),
  }
}

pub const sample_scheme: Str = embed "../../examples/scheme.json"
pub const sample_record: Str = embed "../../examples/record.json"
pub const working_record: Str = embed "../../examples/still_working.json"

// Reads the sample scheme, with `wrong` typed for `right`.
pub fn mistyped_scheme(right: Str, wrong: Str) -> Scheme {
  Scheme.from_json(sample_scheme.replace(right, wrong))
}

pub fn mistyped_record(right: Str, wrong: Str, source: Str = sample_record) -> Record {
  Record.from_json(source.replace(right, wrong))
}

// The sample scheme, with this JSON as its `round_to`.
pub fn sample_rounding_to(step: Str) -> Text {
  sample_scheme.replace(`"name"`, "\"round_to\": {step}, \"name\"")
}

// Earnings, care and residence on both sides of the sample scheme's first year.
pub const early_record: Str = """
  \{
    "born": "1946-01",
    "retires": "2013-01",
    "residence": [\{"from": "1962-01", "to": "1971-12"}],
    "caregiving": [\{"kind": "child", "from": 1965, "to": 1968}],
    "earnings": [\{"year": 1966, "amount": 20000}, \{"year": 1967, "amount": 21600}]
  }
  """

// One copy of the JSON for each name in it, with an x added to that name alone.
pub fn misspellings(source: Str) -> List<(Text, Text)> {
  parts = source.split_text(`":`).map(part => "{part}")
  List.filled_by(parts.size - 1, at => {
    (_, name) = parts[at].cut_last('"')
    ("{name else ""}", parts[..=at].join(`":`) + `x":` + parts[at + 1..].join(`":`))
  })
}
