import ./fixtures { month, person, sample_record }

fn refusal(right: Str, wrong: Str) -> Text {
  _ = Record.from_json(sample_record.replace(right, wrong)) catch e { return "{e}" }
  "accepted"
}

test "a record is read, with a stay that hasn't ended" {
  expect Record.from_json(sample_record).residence
    == [Stay { from: month("1991-08"), to: month("1994-12") }, Stay { from: month("1996-01") }]
}

test "a mistake in a record is refused, with its place" {
  expect refusal("caregiving", "caregivng")
    == "line 5: caregivng isn't allowed here. Did you mean caregiving?"
  expect refusal("21000", each("-1", "100000000001"))
    == `"earnings[0].amount": must be 0 to 100000000000`
  expect refusal("1994-12", "1991-07") == "\"residence[0]\": `from` is after `to`"
  expect refusal(`"to": 1994`, `"to": 1992`) == "\"caregiving[0]\": `from` is after `to`"
  expect refusal("2022-06", "1922-06") == "`retires` is before `born`"
}

test "a stay or care from before the birth is refused" {
  person([]).check_dates()
  expect Record {
    ..person([]),
    residence: [Stay { from: month("1958-03") }],
  }.check_dates() fails Problem.before_birth(1958)

  expect Record {
    ..person([]),
    caregiving: [Caregiving { kind: :child, from: 1957, to: 1990 }],
  }.check_dates() fails Problem.before_birth(1957)
}
