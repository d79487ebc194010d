import ./fixtures { month, person, round_valuation }
import ./problem { Problem }

fn valued(record: Record, year: Int) -> ValuedYear {
  round_valuation().value_life(record)[year - record.born.year]
}

test "earnings grow with the base amount, in whatever order they're given" {
  record = person([(2020, 300_000), (1980, 100_000), (2000, 100_000)])
  expect valued(record, 1980).revalued == 400_000
  expect valued(record, 2000).revalued == 200_000
  expect valued(record, 2020).revalued == 300_000
  expect valued(record, 1981).revalued == 0
}

test "a year that doesn't count is kept, with the reason" {
  record = person([(1970, 10), (1971, 10), (2024, 10), (2025, 10), (9999, 10)])
  expect valued(record, 1970) == ValuedYear { year: 1970, standing: :too_young, earnings: 10 }
  expect valued(record, each(1971, 2024)).standing == :counted
  expect valued(record, 2025) == ValuedYear { year: 2025, standing: :retired, earnings: 10 }
  expect valued(record, 9999) == ValuedYear { year: 9999, standing: :retired, earnings: 10 }

  late = Record { ..record, retires: month("2030-01") }
  expect valued(late, 2027).standing == :counted
  expect valued(late, 2028).standing == :too_old
}

test "a year that's given twice, or is before the birth, is refused" {
  expect valued(person([(1980, 5), (1980, 5)]), 1980) fails Problem.repeated(:earnings(1980))
  expect valued(person([(1957, 5)]), 1980) fails Problem.before_birth(1957)
}

test "a base amount that's needed has to be there exactly once" {
  var tables = round_valuation()
  tables.base_amounts.retain(row => row.year != 1980)
  tables.base_amounts.push(BaseAmountRow { year: 1981, amount: 1 })
  expect tables.value_life(person([(1980, 5)])) fails Problem.missing(:base_amount(1980))
  expect tables.value_life(person([(1981, 5)])) fails Problem.repeated(:base_amount(1981))
  expect tables.value_life(person([(1980, 0)])).size == 68
}
