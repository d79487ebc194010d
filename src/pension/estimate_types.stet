// What an estimate holds.
part of estimate

pub type ComponentKind = basic_pension | best_years | all_years | age_adjustment | top_up | rounding

// Kroner a month. Only the age adjustment and the rounding can be negative.
pub data Components {
  basic_pension: Kroner,
  best_years: Kroner,
  all_years: Kroner,
  age_adjustment: Int,
  top_up: Kroner,
  rounding: Int = 0,
}

pub fn Components.amount_of(self, kind: ComponentKind) -> Int {
  match kind {
    :basic_pension => @basic_pension
    :best_years => @best_years
    :all_years => @all_years
    :age_adjustment => @age_adjustment
    :top_up => @top_up
    :rounding => @rounding
  }
}

// The figures between the years and the components. The three monthly amounts are what the formulas
// give in full, before they're blended.
pub data Working {
  base_amount: BaseAmount,
  resident_months: Size,
  credited_months: Size,
  basic_monthly: Kroner,
  years_above_floor: Size,
  best_years_monthly: Kroner,
  balance: Kroner,
  divisor: Divisor,
  all_years_monthly: Kroner,
  new_share: Rate,
  blended: Kroner,
  age_in_months: Size,
  age_factor: Factor,
  adjusted: Kroner,
  minimum: Kroner,
}

// Saved estimates have this name. It has nothing to do with the scheme's `qualifying_years`, which
// are years of residence.
pub Working is Json { years_above_floor as "qualifying_years" }

// What a year earned under one formula, and its share of that formula's component, in kroner a
// month.
pub data Contribution { accrual: Accrual, monthly: Kroner }

pub data YearLine {
  valued: ValuedYear,
  resident_months: MonthCount,
  is_best: Bool,
  best_years: Contribution,
  all_years: Contribution,
}

// `warnings` are the report's "Check the record" lines. `years` has a line for each year from the
// birth on. Its `resident_months`, and those in `working`, are only the months that count.
pub data Estimate {
  monthly: Kroner,
  warnings: List<Text> = [],
  components: Components,
  working: Working,
  years: List<YearLine>,
}

pub Estimate is Json
