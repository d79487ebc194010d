import ./fixtures { misspellings, mistyped_record, month, person, sample_record, working_record }
import ./helpers { refusal_of }

test "a record is read, with a stay that hasn't ended" {
  expect Record.from_json(sample_record).residence
    == [Stay { from: month("1991-08"), to: month("1994-12") }, Stay { from: month("1996-01") }]
}

test "a mistake in a record is refused, with its place" {
  expect refusal_of(() => mistyped_record("caregiving", "caregivng"))
    == "line 5: caregivng isn't allowed here. Did you mean caregiving?"
  expect refusal_of(() => mistyped_record("21000", each("-1", "100000000001")))
    == `"earnings[0].amount": must be 0 to 100000000000`
  expect refusal_of(() => mistyped_record("1994-12", "1991-07"))
    == "\"residence[0]\": `from` is after `to`"
  expect refusal_of(() => mistyped_record(`"to": 1994`, `"to": 1992`))
    == "\"caregiving[0]\": `from` is after `to`"
  expect refusal_of(() => mistyped_record("2022-06", "1922-06")) == "`retires` is before `born`"
}

test "an expected period is read, and may have no end" {
  with_null = working_record.replace(`"from": 2026`, `"from": 2026, "to": null`)
  expect Record.from_json(with_null) == Record.from_json(working_record)
  expect Record.from_json(working_record).expected == [
    ExpectedEarnings { from: 2023, to: 2025, amount: 600_000 },
    ExpectedEarnings { from: 2026, amount: 300_000 },
  ]
}

test "an expected period has the limits of earnings, and can't be backward" {
  expect refusal_of(() => mistyped_record("600000", each("0", "100000000000"), working_record))
    == "accepted"
  expect refusal_of(() => mistyped_record("600000", each("-1", "100000000001"), working_record))
    == `"expected[0].amount": must be 0 to 100000000000`
  expect refusal_of(() => mistyped_record(`"to": 2025`, `"to": 2023`, working_record)) == "accepted"
  expect refusal_of(() => mistyped_record(`"to": 2025`, `"to": 2022`, working_record))
    == "\"expected[0]\": `from` is after `to`"
}

test "a stay or care from before the birth is refused" {
  person([]).check_dates()
  expect Record {
    ..person([]),
    residence: [Stay { from: month("1958-03") }],
  }.check_dates() fails Problem.before_birth(1958)

  expect Record {
    ..person([]),
    caregiving: [Caregiving { kind: :child, from: 1957, to: 1990 }],
  }.check_dates() fails Problem.before_birth(1957)
}

test "every name in a record is refused if it's misspelled" {
  for (name, source) in misspellings(working_record) {
    expect refusal_of(() => Record.from_json(source)).contains("{name}x isn't allowed here")
  }
}

// A lenient reader skips a misspelled name, and so sees a record that lacks the real one.
test "only caregiving, expected, and the end of a stay or an expected period have defaults" {
  optional = misspellings(working_record)
    .filter(((_, source)) => { json.try_decode<Record>(source) is not none })

  expect optional.map(((name, _)) => name) == ["to", "caregiving", "expected", "to"]
}

test "a figure that's given twice, or in part of a krone, is refused" {
  expect refusal_of(() => mistyped_record("21000", `21000, "amount": 5`))
    == `"earnings[0].amount": appears twice`
  expect refusal_of(() => mistyped_record(`"born"`, `"earnings": [], "born"`))
    == `"earnings": appears twice`
  expect refusal_of(() => mistyped_record("21000", "21000.5"))
    == `"earnings[0].amount": must be a whole number`
}
