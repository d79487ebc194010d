import ./fixtures { misspellings, month, person, sample_record, working_record }

fn refusal_of(source: [u8]) -> Text {
  _ = Record.from_json(source) catch e { return "{e}" }
  "accepted"
}

fn refusal(right: Str, wrong: Str) -> Text { refusal_of(sample_record.replace(right, wrong)) }

test "a record is read, with a stay that hasn't ended" {
  expect Record.from_json(sample_record).residence
    == [Stay { from: month("1991-08"), to: month("1994-12") }, Stay { from: month("1996-01") }]
}

test "a mistake in a record is refused, with its place" {
  expect refusal("caregiving", "caregivng")
    == "line 5: caregivng isn't allowed here. Did you mean caregiving?"
  expect refusal("21000", each("-1", "100000000001"))
    == `"earnings[0].amount": must be 0 to 100000000000`
  expect refusal("1994-12", "1991-07") == "\"residence[0]\": `from` is after `to`"
  expect refusal(`"to": 1994`, `"to": 1992`) == "\"caregiving[0]\": `from` is after `to`"
  expect refusal("2022-06", "1922-06") == "`retires` is before `born`"
}

fn period_refusal(right: Str, wrong: Str) -> Text {
  refusal_of(working_record.replace(right, wrong))
}

test "an expected period is read, and may have no end" {
  with_null = working_record.replace(`"from": 2026`, `"from": 2026, "to": null`)
  expect Record.from_json(with_null) == Record.from_json(working_record)
  expect Record.from_json(working_record).expected == [
    ExpectedEarnings { from: 2023, to: 2025, amount: 600_000 },
    ExpectedEarnings { from: 2026, amount: 300_000 },
  ]
}

test "an expected period has the limits of earnings, and can't be backward" {
  expect period_refusal("600000", each("0", "100000000000")) == "accepted"
  expect period_refusal("600000", each("-1", "100000000001"))
    == `"expected[0].amount": must be 0 to 100000000000`
  expect period_refusal(`"to": 2025`, `"to": 2023`) == "accepted"
  expect period_refusal(`"to": 2025`, `"to": 2022`) == "\"expected[0]\": `from` is after `to`"
}

test "a stay or care from before the birth is refused" {
  person([]).check_dates()
  expect Record {
    ..person([]),
    residence: [Stay { from: month("1958-03") }],
  }.check_dates() fails Problem.before_birth(1958)

  expect Record {
    ..person([]),
    caregiving: [Caregiving { kind: :child, from: 1957, to: 1990 }],
  }.check_dates() fails Problem.before_birth(1957)
}

test "every name in a record is refused if it's misspelled" {
  for (name, source) in misspellings(working_record) {
    expect refusal_of(source).contains("{name}x isn't allowed here")
  }
}

// A lenient reader skips a misspelled name, and so sees a record that lacks the real one.
test "only caregiving, expected, and the end of a stay or an expected period have defaults" {
  optional = misspellings(working_record)
    .filter(((_, source)) => { json.try_decode<Record>(source) is not none })

  expect optional.map(((name, _)) => name) == ["to", "caregiving", "expected", "to"]
}

test "a figure that's given twice, or in part of a krone, is refused" {
  expect refusal("21000", `21000, "amount": 5`) == `"earnings[0].amount": appears twice`
  expect refusal(`"born"`, `"earnings": [], "born"`) == `"earnings": appears twice`
  expect refusal("21000", "21000.5") == `"earnings[0].amount": must be a whole number`
}
