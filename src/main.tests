// These tests run the real command on a simulated machine.
import random
import server/scenarios { CommandResult, run_command, start_command, write_file }
import ./pension/drawn { draw_case }
import ./pension/estimate { Estimate }
import ./pension/fixtures {
  early_record, sample_record, sample_rounding_to, sample_scheme, working_record,
}
import ./pension/helpers { warnings_in }

const report_text: Str = embed "../examples/report.txt"
const comparison_text: Str = embed "../examples/comparison.txt"

fn with_tool(scene: fn()) {
  scenarios.run(
    main,
    autostart: false,
    files: [("scheme", sample_scheme), ("record", sample_record), ("working", working_record)],
    scene,
  )
}

fn refused(message: Str) -> CommandResult {
  CommandResult { exit_code: 1, stderr: "pension: {message}\n" }
}

test "the sample is explained" with scenarios {
  with_tool(() => {
    expect run_command("scheme record") == CommandResult { stdout: report_text }
  })
}

test "--json prints the whole estimate" with scenarios {
  expected = estimate_pension(Scheme.from_json(sample_scheme), Record.from_json(sample_record))
  with_tool(() => {
    expect json.decode_strict<Estimate>(run_command("--json scheme record").stdout) == expected
  })
}

// The pension and the warnings that `--json` prints for a scheme and a record.
fn warned_as_json(files: Str) -> (Int, List<Text>) {
  estimate = json.parse(run_command("--json {files}").stdout)
  (estimate.at("monthly").int(), estimate.at("warnings").items().map(line => line.text()))
}

test "--json warns of a mistyped year, and has an empty list if there's none" with scenarios {
  with_tool(() => {
    write_file("slip", sample_record.replace(`"year": 2015`, `"year": 2051`))
    expect warned_as_json("scheme slip")
      == (15_644, ["Check the record: earnings in 2051 are after retirement."])
    expect warned_as_json("scheme record") == (16_260, [])
    expect warned_as_json("scheme working") == (27_319, [])
  })
}

test "four slips bring the same four lines in the report and in JSON" with scenarios {
  slips = working_record
    .replace(`"from": 1993`, `"from": 1963`)
    .replace(`"year": 2013`, `"year": 1971`)
    .replace(`"year": 2015`, `"year": 2051`)
    .replace(`"from": 2026`, `"from": 2206`)

  warnings: List<Text> = [
    "Check the record: earnings in 2051 are after retirement.",
    "Check the record: earnings in 1971 are before the year of turning 13.",
    "Check the record: care in 1963 is before the year of turning 13.",
    "Check the record: expected earnings from 2206 are after the year of turning 75.",
  ]

  with_tool(() => {
    write_file("slips", slips)
    expect warned_as_json("scheme slips") == (33_299, warnings)
    report = run_command("scheme slips" + each("", " --compare")).stdout
    expect warnings_in(report) == warnings
  })
}

test "--json warns of just what the report does, under any scheme" (seed: Int) with scenarios {
  var rng = random.new(seed)
  (scheme, record) = draw_case(edit rng)
  with_tool(() => {
    write_file("tables", json.encode(scheme))
    write_file("life", json.encode(record))
    (_, warnings) = warned_as_json("tables life")
    expect warnings == warnings_in(run_command("tables life").stdout)
  })
}

test "--json calls the years above the floor qualifying_years" with scenarios {
  with_tool(() => {
    estimate = json.parse(run_command("--json scheme record").stdout)
    expect estimate.at("working").at("qualifying_years").int() == 29
  })
}

test "--json gives the expected earnings that each year used" with scenarios {
  with_tool(() => {
    estimate = json.parse(run_command("--json scheme working").stdout)
    years = estimate.at("years")
      .items()
      .map(line => ["year", "earnings", "expected"].map(name => line.at("valued").at(name).int()))

    expect years[2022 - 1959] == [2022, 153_700, 0]
    expect years.last_items(2) == [[2028, 0, 300_000], [2029, 0, 0]]
  })
}

test "a year with both recorded and expected earnings is refused" with scenarios {
  with_tool(() => {
    write_file("both", working_record.replace("153700}", `153700}, {"year": 2024, "amount": 0}`))
    expect run_command("scheme both" + each("", " --compare", " --compare --json"))
      == refused("the record has both an earnings row and an expected period for 2024")
  })
}

test "a year that's given twice is blamed on the list that has it twice" with scenarios {
  two_periods = working_record.replace(`"from": 2026`, `"from": 2025`)
  row_and_period = working_record.replace(`"from": 2023`, `"from": 2022`)
  two_rows = row_and_period.replace("153700}", `153700}, {"year": 2022, "amount": 5}`)
  (record, reason) = each(
    (two_periods, "the record has more than one expected period for 2025"),
    (row_and_period, "the record has both an earnings row and an expected period for 2022"),
    (two_rows, "there is more than one row for 2022 in the record's earnings"),
  )

  with_tool(() => {
    write_file("twice", record)
    expect run_command("scheme twice") == refused(reason)
  })
}

// A record with earnings rows for these years, ahead of its own.
fn with_rows(record: Str, years: [Int]) -> Text {
  rows = years.map(year => "\{\"year\": {year}, \"amount\": 5}, ").join("")
  record.replace(`"earnings": [`, `"earnings": [` + rows)
}

test "of several faults, the tables' come first, and then an entry before the birth"
    with scenarios {
  faulty = with_rows(sample_record, [1991, 1950])
  (record, reason) = each(
    (faulty, "the record has an entry in 1950, before the person was born"),
    (
      faulty.replace("2022-06", "2021-02"),
      "there is no row for retirement age 61 in the scheme's age_factors",
    ),
    (
      sample_record.replace("1959-03", "1942-03"),
      "there is no row for birth year 1942 in the scheme's cohorts",
    ),
  )

  with_tool(() => {
    write_file("faults", record)
    expect run_command("scheme faults") == refused(reason)
  })
}

test "of two years that are given twice, the earlier is refused" with scenarios {
  two_periods = working_record.replace(`"from": 2026`, `"from": 2025`)
  with_tool(() => {
    write_file("later", with_rows(two_periods, [2027, 2027]))
    write_file("earlier", with_rows(two_periods, [1991]))
    expect run_command("scheme later")
      == refused("the record has more than one expected period for 2025")
    expect run_command("scheme earlier")
      == refused("there is more than one row for 1991 in the record's earnings")
  })
}

test "--compare ends the same report with the comparison" with scenarios {
  with_tool(() => {
    report = run_command("scheme working").stdout
    expect run_command("scheme working --compare")
      == CommandResult { stdout: "{report}\n{comparison_text}" }
  })
}

// The lines that `--compare --json` prints for a record, without their white space.
fn compared_as_json(record: Str) -> List<Text> {
  result = run_command("--compare --json scheme {record}")
  expect result.exit_code == 0 and result.stderr == ""
  json.parse(result.stdout).root().items().map(line => json.encode(line.tree()))
}

test "--compare --json prints only the list of lines" with scenarios {
  with_tool(() => {
    lines = compared_as_json("record")
    expect lines.size == 15
    expect lines[2]
      == `{"retires":"2022-06","age_in_months":759,"expected_years":0,`
        + `"monthly":16260,"top_up":0,"change":0,"break_even_months":null}`
    expect lines[3]
      == `{"retires":"2023-03","age_in_months":768,"expected_years":0,`
        + `"monthly":17169,"top_up":0,"change":909,"break_even_months":929}`
  })
}

test "another date that's refused is a line of the comparison, and no error" with scenarios {
  with_tool(() => {
    write_file(
      "overlap",
      sample_record.replace(`"born"`, `"expected": [{"from": 2022, "amount": 500000}], "born"`),
    )

    expect run_command("scheme overlap --compare").exit_code == 0
    lines = compared_as_json("overlap")
    expect lines[..3] == compared_as_json("record")[..3]
    reason = "the record has both an earnings row and an expected period for 2022"
    expect lines[3..] == List.filled_by(
      12,
      i => "\{\"retires\":\"{2023 + i}-03\",\"age_in_months\":{768 + 12 * i},"
        + "\"refused\":\"{reason}\"}",
    )
  })
}

test "input that's refused prints the reason and no estimate" with scenarios {
  with_tool(() => {
    write_file("twice", sample_record.replace(`"year": 1992`, `"year": 1991`))
    write_file("early", sample_record.replace("2022-06", "2021-02"))
    write_file("pet", sample_record.replace("adult", "pet"))
    write_file("percent", sample_scheme.replace("0.181", "18.1"))
    expect run_command("scheme twice")
      == refused("there is more than one row for 1991 in the record's earnings")
    expect run_command("scheme early")
      == refused("there is no row for retirement age 61 in the scheme's age_factors")
    expect run_command("scheme pet")
      == refused(`in the record: "caregiving[2].kind": must be child or adult`)
    expect run_command("percent record")
      == refused(`in the scheme: "new_formula.rate": must be 0 to 1`)
  })
}

test "a minimum in kroner of a year with no G is refused" with scenarios {
  with_tool(() => {
    write_file("ahead", sample_scheme.replace(`"minimum_year": 2025`, `"minimum_year": 2026`))
    expect run_command("ahead record")
      == refused("there is no row for 2026 in the scheme's base_amounts")
  })
}

test "years that the tables lack are refused unless they're before first_year" with scenarios {
  with_tool(() => {
    write_file("early", early_record)
    write_file("no_limit", sample_scheme.replace(`"first_year": 1967,`, ""))
    write_file("sooner", sample_scheme.replace(`"first_year": 1967`, `"first_year": 1966`))

    // They're 1959 to 1966, since the person was too young before that.
    expect run_command("--json scheme early").stdout.count(`"standing": "before_scheme"`) == 8
    expect run_command("no_limit early")
      == refused("there is no row for child care in 1965 in the scheme's care_credits")
    expect run_command("sooner early")
      == refused("there is no row for 1966 in the scheme's base_amounts")
  })
}

test "--json gives the rounding, and the same years and working" with scenarios {
  with_tool(() => {
    write_file("thousands", sample_rounding_to("1000"))
    exact = run_command("--json scheme record").stdout
    rounded = exact
      .replace(`"monthly": 16260`, `"monthly": 16000`)
      .replace(`"rounding": 0`, `"rounding": -260`)

    expect json.parse(exact).at("components").at("rounding").int() == 0
    expect run_command("--json thousands record") == CommandResult { stdout: rounded }
  })
}

test "a round_to of null is the same as none" with scenarios {
  with_tool(() => {
    write_file("null", sample_rounding_to("null"))
    expect run_command("null record") == CommandResult { stdout: report_text }
    expect run_command("--json null record") == run_command("--json scheme record")
  })
}

test "a round_to that isn't a whole number from 1 to 1,000 is refused" with scenarios {
  (step, reason) = each(
    ("0", "must be 1 to 1000"),
    ("-10", "must be 1 to 1000"),
    ("1001", "must be 1 to 1000"),
    ("2.5", "must be a whole number"),
    (`"100"`, "must be a whole number"),
  )

  with_tool(() => {
    write_file("bad", sample_rounding_to(step))
    expect run_command("bad record") == refused("in the scheme: \"round_to\": {reason}")
  })
}

test "a misspelled round_to is refused" with scenarios {
  with_tool(() => {
    write_file("bad", sample_scheme.replace(`"name"`, `"round_too": 100, "name"`))
    expect run_command("bad record")
      == refused("in the scheme: line 2: round_too isn't allowed here. Did you mean round_to?")
  })
}

test "a missing file or operand exits with 2" with scenarios {
  with_tool(() => {
    expect run_command("scheme x")
      == CommandResult { exit_code: 2, stderr: "pension: \"x\": no such file or folder\n" }
    expect run_command("scheme").exit_code == 2
  })
}

test "output that's lost exits with 3" with scenarios {
  with_tool(() => {
    process = start_command("scheme record")
    process.close_output()
    expect process.wait_for_exit(1m) == 3
  })
}
