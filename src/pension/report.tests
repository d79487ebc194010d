import ./estimate { estimate_pension }
import ./fixtures { month, person, round_scheme, sample_record, sample_scheme }
import ./record { Caregiving, Record }

fn report(scheme: Scheme, record: Record) -> Text {
  explain(scheme, estimate_pension(scheme, record))
}

fn sample_report() -> Text {
  report(Scheme.from_json(sample_scheme), Record.from_json(sample_record))
}

// The line for a year, without its padding.
fn line_for(text: Str, year: Int) -> Text {
  line = text.lines().first_where(each => each.starts_with("{year} ")) else return "no line"
  line.words().list().join(" ")
}

test "a year that earns nothing says why" {
  record = Record {
    ..person([(1970, 500), (2028, 900)]),
    retires: month("2028-04"),
    caregiving: [Caregiving { kind: :adult, from: 2030, to: 2030 }],
  }

  text = report(round_scheme(), record)
  expect line_for(text, 1969) == "no line"
  expect line_for(text, 1970) == "1970 - 500 - - - - - - - too young to earn"
  expect line_for(text, 2028) == "2028 - 900 - - - - - - - retired, so earns nothing"
  expect line_for(text, 2030) == "2030 - - - - - - - - - retired, so earns nothing"
}

test "an empty record is explained too" {
  text = report(round_scheme(), Record { ..person([]), residence: [] })
  expect text.starts_with("Monthly pension: 0 kr\n")
  expect text.contains("no year is above 1 G")
  expect text.ends_with("No years are on record.\n")
}

test "a scheme's name can't forge a line or control the terminal" {
  text = report(Scheme { ..round_scheme(), name: "a\nb\u{1b}" }, person([]))
  expect text.lines()[1] == "a\u{fffd}b\u{fffd}"
}
