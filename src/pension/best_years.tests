import ./fixtures { toy_old_formula }

fn calculate(values: [Kroner]) -> BestYears { toy_old_formula().calculate(values, 100_000) }

test "the highest years are chosen, wherever they come" {
  expect calculate([200_000, 500_000, 0, 300_000, 400_000]) == BestYears {
    is_best: [false, true, false, false, true],
    accruals: [0, 192_000, 0, 0, 144_000],
    years_above_floor: 4,
    monthly: 14_000,
  }
}

test "of years that tie, the earliest are chosen, and no more than are wanted" {
  expect calculate([300_000, 300_000, 300_000]).is_best == [true, true, false]
  expect calculate([300_000, 300_000, 400_000]).is_best == [true, false, true]
}

test "one good year isn't counted again to fill a short career" {
  expect calculate([600_000, 100_000]) == BestYears {
    is_best: [true, false],
    accruals: [240_000, 0],
    years_above_floor: 1,
    monthly: 5_000,
  }
}

test "years beyond a full career add nothing" {
  expect calculate(List.filled(each(4, 5, 50), 600_000)).monthly == 20_000
}

test "a value earns less above the bend, and nothing above the ceiling" {
  expect calculate([700_000]).accruals == [252_000]
  expect calculate([each(1_200_000, 9_000_000)]).accruals == [312_000]
}

test "no qualifying year means no pension" {
  expect calculate([]).monthly == 0
  expect calculate([0, 100_000]).monthly == 0
}
