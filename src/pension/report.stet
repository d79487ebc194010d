// Writes an estimate as plain text, with the figures to redo its formulas on a calculator.
import unicode
import ./comparison { Choice, Pension, last_break_even_age }
import ./estimate { ComponentKind, Estimate, YearLine }
import ./record { Record }
import ./residence { ResidenceRules }
import ./scheme { RoundingStep, Scheme, minimum_forces_up }
import ./units { BaseAmount, FourPlaces, Kroner, Rate, in_kroner }
import ./warnings { warnings_for }

// `scheme` and `record` are the ones that the estimate was made from. The estimate may have been
// saved as JSON by an earlier version, so what it doesn't always hold is asked of those two again,
// through the functions that the calculation used.
pub fn explain(scheme: Scheme, record: Record, estimate: Estimate) -> Text {
  // This can't use `estimate.warnings`, which is empty if the estimate was saved without them.
  warnings = warnings_for(record, scheme.valuation.earning_ages).map(line => "{line}\n")
  [
    heading(scheme, estimate) + warnings.join(""),
    components(scheme, estimate),
    formulas(scheme, estimate),
    years(estimate),
  ].join("\n")
}

fn heading(scheme: Scheme, estimate: Estimate) -> Text {
  unicode.format_table(
    [
      ["Monthly pension: {kroner(estimate.monthly)} kr"],
      [scheme.name],
      [
        "Amounts are in kroner of {scheme.valuation.year}, when G is {kroner(estimate.working.base_amount)}.",
      ],
    ],
    [],
  )
}

table title(kind: ComponentKind) -> Str {
  :basic_pension  => "Basic pension"
  :best_years     => "Best years"
  :all_years      => "All years"
  :age_adjustment => "Retirement age"
  :top_up         => "Guaranteed top-up"
  :rounding       => "Rounding"
}

fn components(scheme: Scheme, estimate: Estimate) -> Text {
  var rows = List<List<Text>>()
  for kind in ComponentKind.all {
    why = reason(scheme, estimate, kind) else continue
    rows.push([title(kind), kroner(estimate.components.amount_of(kind)), why])
  }

  rows.push(["Monthly pension", kroner(estimate.monthly)])
  "COMPONENTS\n" + unicode.format_table(rows, [:left, :right])
}

// Returns none if the scheme has no such component.
fn reason(scheme: Scheme, estimate: Estimate, kind: ComponentKind) -> Text? {
  working = estimate.working
  old_share = percent(1 - working.new_share)
  match kind {
    :basic_pension => "{old_share} of {kroner(working.basic_monthly)} (old formula)"
    :best_years => "{old_share} of {kroner(working.best_years_monthly)} (old formula)"
    :all_years =>
      "{percent(working.new_share)} of {kroner(working.all_years_monthly)} (new formula)"
    :age_adjustment => "{kroner(working.blended)} × {number(working.age_factor)}"
      + " = {kroner(working.adjusted)}, at {years_and_months(working.age_in_months)}"
    :top_up => "the minimum is {kroner(working.minimum)}"
    :rounding => rounding_reason(estimate, try scheme.round_to)
  }
}

fn rounding_reason(estimate: Estimate, step: RoundingStep) -> Text {
  unrounded = estimate.monthly - estimate.components.rounding
  if minimum_forces_up(unrounded, estimate.working.minimum, step) {
    "{kroner(unrounded)} up to the next {kroner(step)}, since the nearest is below the minimum"
  } else {
    "{kroner(unrounded)} to the nearest {kroner(step)}"
  }
}

fn formulas(scheme: Scheme, estimate: Estimate) -> Text {
  working = estimate.working
  residence = "{working.credited_months}/{scheme.residence.full_months()} months of residence"
  basic = scheme.old_formula.basic_pension
  full_basic = in_kroner(basic, working.base_amount)
  full_minimum = look_up_full_minimum(scheme)
  rows: List<List<Text>> = [
    [
      title(:basic_pension),
      kroner(working.basic_monthly),
      "{kroner(full_basic)} ({number(basic)} G) × {residence} ÷ 12",
    ],
    [title(:best_years), kroner(working.best_years_monthly), best_years_formula(scheme, estimate)],
    [
      title(:all_years),
      kroner(working.all_years_monthly),
      "{kroner(working.balance)} accrued ÷ {number(working.divisor)} years of payment ÷ 12",
    ],
    [
      "Minimum",
      kroner(working.minimum),
      "{kroner(full_minimum.revalued)} × {residence}, rounded up",
    ],
  ]

  "FORMULAS\n"
    + unicode.format_table(rows, [:left, :right])
    + minimum_step(scheme, full_minimum, working.base_amount)
    + counted_residence(scheme.residence, working.resident_months)
}

// `g_then` is G in the year whose kroner the scheme gives the full minimum in.
data FullMinimum { g_then: BaseAmount, revalued: Kroner }

// An estimate holds only the person's own part of the minimum, and not these two figures. They
// can't be missing, since the estimate needed both.
fn look_up_full_minimum(scheme: Scheme) -> FullMinimum {
  (FullMinimum {
    g_then: scheme.valuation.base_amount_in(scheme.minimum_year()),
    revalued: scheme.revalued_minimum(),
  }) catch _ {
    panic("`explain` needs the scheme that the estimate was made from")
  }
}

// Shows how the full minimum was revalued, if it was given in another year's kroner.
fn minimum_step(scheme: Scheme, full: FullMinimum, g_now: BaseAmount) -> Text {
  year = scheme.minimum_year()
  if year == scheme.valuation.year { return "" }

  given = kroner(scheme.residence.full_minimum)
  "The full minimum is {given} in kroner of {year}:"
    + " {given} × {kroner(g_now)} ÷ {kroner(full.g_then)} = {kroner(full.revalued)}.\n"
}

// An estimate has only the months that count, so this says why the record may have more.
fn counted_residence(rules: ResidenceRules, months: Size) -> Text {
  "Residence counts from the year of turning {rules.ages.from} to the year of turning"
    + " {rules.ages.to}, and stops at retirement.\n"
    + "Counted residence is {years_and_months(months)}. It takes"
    + " {rules.qualifying_years.with_noun("year")} to qualify, and at most"
    + " {rules.full_years} count.\n"
}

fn best_years_formula(scheme: Scheme, estimate: Estimate) -> Text {
  used = estimate.years.count(line => line.is_best)
  floor = "{number(scheme.old_formula.floor)} G"
  if used == 0 { return "no year is above {floor}" }

  accrued = estimate.years.sum(line => line.best_years.accrual)
  full = scheme.old_formula.full_years
  "{kroner(accrued)} accrued ÷ {used.with_noun("best year")}"
    + " × {min(estimate.working.years_above_floor, full)}/{full} years above {floor} ÷ 12"
}

// Shows the years from the first with earnings, care or counted residence to the last, gaps
// included.
fn years(estimate: Estimate) -> Text {
  first = estimate.years.find_where(has_figures)
    else return "No earnings or care are on record, and no residence counts.\n"

  last = estimate.years.find_last_where(has_figures) else panic("there is a first one")
  var rows: List<List<Text>> = [
    ["", "Months", "Earned", "", "Care", "", "Old", "Old", "New", "New"],
    [
      "Year", "resident", "then", "Revalued", "credit", "Value", "accrual", "kr/month", "accrual",
      "kr/month",
    ],
  ]
  for line in estimate.years[first..=last] { rows.push(year_row(line)) }

  alignments: List<unicode.Align> = List.filled(rows[0].size, :right)
  "YEAR BY YEAR\n"
    + unicode.format_table(rows, alignments)
    + "Months resident shows only the months that count.\n"
    + "The kr/month columns add up to the components Best years and All years.\n"
}

fn has_figures(line: YearLine) -> Bool {
  valued = line.valued
  line.resident_months > 0 or valued.earnings > 0 or valued.expected > 0 or valued.gave_care
}

fn year_row(line: YearLine) -> List<Text> {
  valued = line.valued
  figures: List<Int> = [
    line.resident_months,
    valued.earnings,
    valued.revalued,
    valued.care_credit,
    valued.value,
    line.best_years.accrual,
    line.best_years.monthly,
    line.all_years.accrual,
    line.all_years.monthly,
  ]
  var row: List<Text> = ["{valued.year}"]
  for figure in figures {
    row.push(if figure == 0 { "-" } else { kroner(figure) })
  }

  row.push(remarks(line))
  row
}

fn remarks(line: YearLine) -> Text {
  valued = line.valued
  var notes = List<Text>()
  if line.is_best { notes.push("best year") }
  match valued.standing {
    :too_young => notes.push("too young to earn")
    :too_old => notes.push("too old to earn")
    :retired => notes.push("retired, so earns nothing")
    :before_scheme => notes.push("before the scheme began")
    :counted if valued.value > valued.revalued => notes.push("lifted by care")
    :counted if valued.gave_care => notes.push("care adds nothing")
    :counted => {}
  }

  if valued.expected > 0 { notes.push("expected earnings") }
  notes.join(", ")
}

// A section to follow `explain`, after a blank line. `record` is the one that was compared.
pub fn when_to_retire(record: Record, choices: [Choice]) -> Text {
  var rows: List<List<Text>> = [
    ["Retires", "Age", "Expected years", "Monthly", "Top-up", "Change", "Waiting pays at"],
  ]
  for choice in choices {
    var row: List<Text> = ["{choice.retires}", years_and_months(choice.age_in_months)]
    match choice.outcome {
      :paid(pension) => row.append(pension_cells(pension, choice.retires == record.retires))

      // The reason goes in the last column, where it doesn't push the figures apart.
      :refused(problem) => row.append(["", "", "", "", "{problem}"])
    }

    rows.push(row)
  }

  "WHEN TO RETIRE\n" + unicode.format_table(rows, [:left, :left, :right, :right, :right, :right])
}

fn pension_cells(pension: Pension, is_on_record: Bool) -> List<Text> {
  pays_at: Text = match pension.break_even_months {
    some(age) => years_and_months(age)
    none if is_on_record => "as on record"
    none => "not by {last_break_even_age}"
  }

  [
    "{pension.expected_years}",
    kroner(pension.monthly),
    kroner(pension.top_up),
    kroner(pension.change),
    pays_at,
  ]
}

// Thousands are set apart by spaces, since a comma is the decimal mark in Norway.
fn kroner(amount: Int) -> Text { amount.with_commas().replace(",", " ") }

fn number(value: FourPlaces) -> Text { value.text().without_trailing_zeros() }

fn percent(rate: Rate) -> Text { "{number(rate * 100)}%" }

fn years_and_months(months: Size) -> Text {
  whole = (months / 12).with_noun("year")
  if months % 12 == 0 { whole } else { "{whole} {(months % 12).with_noun("month")}" }
}
