import ./fixtures { month, person, toy_scheme }
import ./helpers { amounts }
import ./record { Stay }
import ./valuation { BaseAmountRow }

// Four years that are each worth 600,000 earn 20,000 a month from the best years, and a balance of
// 432,000. The full basic pension is 10,000.
fn worker() -> Record {
  person([(1985, 150_000), (1995, 300_000), (2005, 300_000), (2015, 600_000)])
}

test "the birth year decides the blend" {
  older = Record { ..worker(), born: month("1953-12"), retires: month("2020-12") }
  younger = Record { ..worker(), born: month("1963-01"), retires: month("2030-01"), residence: [] }
  expect amounts(toy_scheme(), older) == [10_000, 20_000, 0, 0, 0, 0, 30_000]
  expect amounts(toy_scheme(), worker()) == [7_500, 15_000, 600, 0, 0, 0, 23_100]
  expect amounts(toy_scheme(), younger) == [0, 0, 1_800, 0, 0, 0, 1_800]
}

test "retiring early lowers the pension, and retiring late raises it" {
  expect amounts(toy_scheme(), Record { ..worker(), retires: month("2020-04") })
    == [7_500, 15_000, 600, -5_775, 0, 0, 17_325]
  expect amounts(toy_scheme(), Record { ..worker(), retires: month("2027-04") })
    == [7_500, 15_000, 600, 2_310, 0, 0, 25_410]
}

test "the top-up reaches the minimum, even after early retirement" {
  expect amounts(toy_scheme(), person([])) == [7_500, 0, 0, 0, 8_500, 0, 16_000]
  expect amounts(toy_scheme(), Record { ..person([]), retires: month("2020-04") })
    == [7_500, 0, 0, -1_875, 10_375, 0, 16_000]
}

test "short residence earns part of the minimum, or none" {
  expect amounts(toy_scheme(), Record {
    ..person([]),
    residence: [Stay { from: month("2015-01") }],
  }) == [1_875, 0, 0, 0, 2_125, 0, 4_000]

  expect amounts(toy_scheme(), Record {
    ..person([]),
    residence: [Stay { from: month("2020-02") }],
  }) == [0, 0, 0, 0, 0, 0, 0]
}

// The minimum is 16,000. The nearest multiple of 300 is 15,900, and of 700 it's 16,100.
test "a pension that's topped up is never rounded down" {
  expect amounts(Scheme { ..toy_scheme(), round_to: 300 }, person([]))
    == [7_500, 0, 0, 0, 8_500, 200, 16_200]
  expect amounts(Scheme { ..toy_scheme(), round_to: 700 }, person([]))
    == [7_500, 0, 0, 0, 8_500, 100, 16_100]
  expect amounts(Scheme { ..toy_scheme(), round_to: 1_000 }, person([]))
    == [7_500, 0, 0, 0, 8_500, 0, 16_000]
}

// The worker's 23,100 needs no top-up.
test "a pension is rounded down as far as the minimum, and no further" {
  (minimum, monthly) = each((22_999, 23_000), (23_000, 23_000), (23_001, 24_000), (23_100, 24_000))
  var scheme = Scheme { ..toy_scheme(), round_to: 1_000 }
  scheme.residence.full_minimum = minimum
  estimate = estimate_pension(scheme, worker())
  expect (estimate.monthly, estimate.components.top_up) == (monthly, 0)
}

// Half of 16,001 goes up to 8,001, and a quarter goes down to 4,000. The person has a quarter of
// the full residence.
test "the minimum is revalued to the nearest krone, and then cut and rounded up" {
  (year, minimum) = each((2020, 4_001), (2000, 2_001), (1980, 1_000))
  var scheme = toy_scheme()
  scheme.residence.full_minimum = 16_001
  scheme.residence.minimum_year = 2025
  scheme.valuation.year = year
  record = Record { ..person([]), residence: [Stay { from: month("2015-01") }] }
  expect estimate_pension(scheme, record).monthly == minimum
}

test "G in the minimum's year has to be there once, even if there's no minimum to pay" {
  var scheme = toy_scheme()
  scheme.residence.full_minimum = each(0, 16_000)
  scheme.valuation.base_amounts.push(BaseAmountRow { year: 2029, amount: 1 })
  record = each(worker(), Record { ..person([]), residence: [] })

  scheme.residence.minimum_year = 2030
  expect estimate_pension(scheme, record) fails Problem.missing(:base_amount(2030))
  scheme.residence.minimum_year = 2029
  expect estimate_pension(scheme, record) fails Problem.repeated(:base_amount(2029))
}

test "each year shows what it adds to the monthly amount" {
  years = estimate_pension(toy_scheme(), worker()).years
  paying = years.filter(line => line.best_years.monthly + line.all_years.monthly > 0)
  expect paying.map(line => (line.valued.year, line.best_years.monthly, line.all_years.monthly))
    == [(1985, 7_500, 150), (1995, 7_500, 150), (2005, 0, 150), (2015, 0, 150)]
}

test "an estimate's JSON can be read without its warnings" {
  estimate = estimate_pension(toy_scheme(), worker())
  saved = json.encode(estimate).replace(`"warnings":[],`, "")
  expect not saved.contains("warnings")
  expect json.decode_strict<Estimate>(saved) == estimate
}

test "a krone that's left over goes to the year that was nearest to it" {
  expect share_out(100, [0, 1, 1, 1]).map(each => each.monthly) == [0, 34, 33, 33]
  expect share_out(100, [1, 0, 2]).map(each => each.monthly) == [33, 0, 67]
  expect share_out(0, [0, 0]).map(each => each.monthly) == [0, 0]
}
