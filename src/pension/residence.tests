import ./fixtures { month, person, toy_residence }
import ./record { Stay }

fn months_in(record: Record, year: Year) -> Int { toy_residence().months_in(record, year) }

test "stays that overlap count each month once" {
  stays = [("1990-05", "1991-02"), ("1990-03", "1990-08"), ("1990-03", "1990-03")]
  record = Record {
    ..person([]),
    residence: stays.map(((from, to)) => Stay { from: month(from), to: month(to) }),
  }

  expect [1989, 1990, 1991, 1992].map(year => months_in(record, year)) == [0, 10, 2, 0]
}

test "residence counts only at the scheme's ages" {
  expect months_in(person([]), each(1973, 2025)) == 0
  expect months_in(person([]), each(1974, 2024)) == 12
}

test "residence stops counting at retirement" {
  expect months_in(Record { ..person([]), retires: month("2020-04") }, 2020) == 3
}

test "the minimum grows from the qualifying time to the full time, and is rounded up" {
  rules = toy_residence()
  expect rules.minimum(each(0, 59), 16_000) == 0
  expect rules.minimum(60, 16_000) == 2_000
  expect rules.minimum(61, 16_000) == 2_034
  expect rules.minimum(each(480, 612), 16_000) == 16_000
}

test "the largest revalued minimum is cut without overflow" {
  expect toy_residence().minimum(479, 1_000_000_000_000_000_000) == 997_916_666_666_666_667
}
