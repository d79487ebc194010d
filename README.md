# Pension from an earnings record

This program estimates a monthly pension from a person's lifetime earnings, and explains it year by
year. It's for caseworkers at a Norwegian welfare agency, who have to show someone where their
pension comes from. It blends an old formula, which uses the best years, with a new one, which uses
all years, and it allows for caregiving, residence and the age of retirement.

It's a library written in Stet, with a small command that drives it. Caseworkers run the command,
and programmers can [call the library](#as-a-library). The pension and its components are proved to
be as this page describes, while reading the files, the warnings and the report are only tested.
[The last section](#whats-proved-and-whats-tested) gives the details.

## Getting an estimate

The command reads two JSON files. A **scheme** has the agency's tables, and a **record** has one
person's earnings, care and residence. To build the command and try it on the samples, run this from
the project's folder:

    stet build
    tmp/main examples/scheme.json examples/record.json

It prints a report that begins like this:

    Monthly pension: 16 260 kr
    Sample scheme (not official figures)
    Amounts are in kroner of 2025, when G is 128 116.

    COMPONENTS
    Basic pension       3 185  40% of 7 963 (old formula)
    Best years          5 550  40% of 13 876 (old formula)
    All years          10 622  60% of 17 703 (new formula)
    Retirement age     -3 097  19 357 × 0.84 = 16 260, at 63 years 3 months
    Guaranteed top-up       0  the minimum is 15 066
    Monthly pension    16 260

G is the base amount (grunnbeløpet), which follows wages and is used to revalue old earnings. After
the components, the report gives each formula with its figures, and then what each year adds.
[examples/report.txt](examples/report.txt) has all of it. To get the estimate as JSON, add `--json`:

    tmp/main examples/scheme.json examples/record.json --json

The command exits with 1 if it refuses the scheme or the record, 2 for a wrong argument or a file
that it can't read, and 3 if output was lost.

## The scheme

[The sample scheme](examples/scheme.json) shows what a scheme holds. It has G for each year, the
credits for care, the figures of both formulas, a row for each birth cohort, a factor for each
retirement age and the rules for residence. Amounts are worked out in the kroner of one year, which
is its valuation `year`.

**The sample scheme's figures aren't official.** Supply the agency's own tables, and check them with
care, because **a mistyped figure in the tables isn't noticed if it's within the limits.** If G for
1991 is typed as 3503 for 35033, the sample record gets 16 850 and no warning.
[NOTES.md](NOTES.md) lists the limits, and the names that may be left out.

## The record

[A record](examples/record.json) gives the months of birth and retirement, one earnings total for
each year in that year's whole kroner, years of care for a `child` or an `adult`, and months of
residence. A period includes both ends, and a stay with no `to` goes on.

Someone who is still working may have `expected` earnings, such as
`[{"from": 2023, "to": 2025, "amount": 600000}]`. The amount is a year's earnings in kroner of the
valuation year, so it needs no G. A period with no `to` goes on, but it only applies in
[years that count](#how-the-pension-is-calculated), so it stops at retirement. The report marks each
year that uses more than 0 with `expected earnings`. In JSON, a year's `valued.expected` is the
amount used, or 0.

Two earnings rows for one year are refused, and not added, since one may be a duplicate. So is a
counted year with two expected periods, or with a period and an earnings row (even of 0).

**An earnings row always stands for its whole year,** since a record can't say that it's a
part-year. For someone who works on, replace such a row with an expected period for that whole year.
Otherwise later dates count the part as all that was earned, and waiting looks worse than it is.

[The second example](examples/still_working.json) is the same person, who now retires in 2029-06,
and expects 600 000 a year from 2023 to 2025 and 300 000 from 2026 on. **It keeps a part-year's row
for 2022, against the advice above,** so 153 700 counts as all of that year's earnings. It gets
27 319, and would get 27 620 with 600 000 expected in place of that row.

## How the pension is calculated

Names such as `floor` are fields of the scheme. Each amount is rounded to the nearest krone, with a
half going up, before the next step uses it. So the report's components and formulas can be redone
on a calculator as they're printed. Redoing a year's line also takes the scheme's G, rates and
limits.

1. **A year's value** is its earnings × G in the valuation `year` ÷ G in that year, or its expected
   earnings as they're given, or its care credit (`level` G) if that's higher. A year counts if it's
   within `earning_ages`, before the year of retirement, and not before the scheme's `first_year`,
   if it has one. Any other year is listed with no value, and needs no G or care credit.
   `first_year` doesn't limit residence.
2. **Best years.** Of the years above `floor` G, the `best_years` highest are used. Each accrues
   `rate` of its value from `floor` to `bend` G, and `upper_rate` from there to `ceiling` G. Their
   average is a year's pension, cut in proportion if fewer than `full_years` are above the floor.
   The old formula also pays `basic_pension` G a year, in proportion to residence.
3. **All years.** Every year accrues `rate` of its value up to `ceiling` G. The total ÷ the cohort's
   `divisor` is a year's pension.
4. **The blend** is the birth cohort's `new_share` of the new formula, and the rest from the old.
5. **Retirement age** multiplies the blend by a factor from `age_factors`, which moves in equal
   monthly steps between birthdays, and is rounded to four decimal places.
6. **The top-up** lifts the result to the minimum. `full_minimum` is kroner a month in
   `minimum_year`. It's revalued like earnings, and then cut in proportion to residence and rounded
   up. Residence counts at the scheme's `ages` until retirement, up to `full_years`. Less than
   `qualifying_years` earns no minimum and no basic pension.
7. **Rounding** applies if the scheme has `round_to` beside its `name`, a whole number of kroner
   from 1 to 1 000. The sample has none. The pension goes to the nearest multiple, with a half going
   up. **If that's below the person's minimum, it goes to the next multiple up.** The difference is
   a sixth component, which may be negative, and the other five and the years stay as they are.
   Without `round_to`, the report has no Rounding line, and `components.rounding` in JSON is 0.

**Without `minimum_year`, the minimum doesn't follow G.** It's then taken to be in kroner of the
valuation `year`, whichever year that is.

## Mistyped years

An entry in an unlikely year may be true, so the record gets its estimate. In case the year is
mistyped, the top of the report says "Check the record", at most once for each of these:

- Earnings above 0, care, a stay's start and a stay's end after the calendar year of retirement.
  Each line gives the latest.
- Earnings above 0, and care, in a year before `earning_ages` begins. Each gives the earliest.
- An expected period above 0 that starts in a year after `earning_ages` ends. It gives the latest
  start.

`--json` has the same lines in `warnings`, which is empty if there are none. `--compare --json` has
no warnings. A warning never changes an amount.

**These mistyped years can't be noticed,** unless they happen to get the record refused:

- Earnings or care in any year from the start of `earning_ages` through the year of retirement, even
  one before `first_year`.
- A stay's start or end from the birth through the year of retirement, even in childhood.
- An expected period's start in any year up to the end of `earning_ages`, even in childhood or after
  retirement, and its end in any year.
- The year of an earnings row or an expected period of 0.
- The year of birth or of retirement, unless it makes one of the entries look wrong.
- A year in the scheme.

## When should I retire?

With `--compare`, the command also estimates the same record at other dates of retirement:

    tmp/main examples/scheme.json examples/still_working.json --compare

The report then ends with this:

    WHEN TO RETIRE
    Retires  Age                Expected years  Monthly  Top-up   Change  Waiting pays at
    2021-03  62 years                        0   14 998       0  -12 321  80 years 4 months
    2022-03  63 years                        0   16 044       0  -11 275  80 years 7 months
    2023-03  64 years                        0   17 169       0  -10 150  80 years 10 months
    2024-03  65 years                        1   18 566       0   -8 753  81 years 5 months
    2025-03  66 years                        2   20 011       0   -7 308  81 years 11 months
    2026-03  67 years                        3   21 709       0   -5 610  82 years 10 months
    2027-03  68 years                        4   23 182       0   -4 137  82 years 11 months
    2028-03  69 years                        5   24 915       0   -2 404  83 years 3 months
    2029-03  70 years                        6   26 919       0     -400  87 years 1 month
    2029-06  70 years 3 months               6   27 319       0        0  as on record
    2030-03  71 years                        7   28 976       0    1 657  83 years 5 months
    2031-03  72 years                        8   31 320       0    4 001  84 years
    2032-03  73 years                        9   33 964       0    6 645  84 years 4 months
    2033-03  74 years                       10   37 158       0    9 839  84 years 5 months
    2034-03  75 years                       11   40 361       0   13 042  85 years

There's a line for the record's own date, and for the month of turning each age in `age_factors`, up
to the year 9999. Dates that have passed are listed too. `--compare --json` prints only the list of
lines, each with `retires`, `age_in_months` and these:

- **Expected years** (`expected_years`) is how many years use expected earnings above 0.
- **Monthly** (`monthly`) is the pension, after any rounding, and **Top-up** (`top_up`) is the
  top-up in it.
- **Change** (`change`) is this pension less the one at the record's date.
- **Waiting pays at** (`break_even_months`) takes this date and the record's. Each pays from its own
  month on, with no interest. It's the lowest age, from the later date on, at which the later has
  paid at least as much in all, counting the months before that age. If there's none up to 100 years
  0 months, or both dates pay 0 after any rounding, it's `not by 100`. That and `as on record` are
  `null` in JSON. So if only the earlier date pays nothing, waiting pays at the later date itself,
  unless that's past 100 years.

If the record's own date is refused, so is the comparison. If another date would be, its line gives
the reason (`refused`) in place of the figures, and the exit code is still 0.

**The comparison goes by birthdays, so it doesn't show the step each January,** when another year
starts to count. If the second example were born in 1959-12, its line for 2026-12 would say 21 709,
and the next birthday is a year later. But waiting just one month, until 2027-01, would give 22 171.
To see such a date, put it in the record.

## As a library

The library is the folder src/pension, and it touches no files. Another project uses it by copying
that folder into its own src. The folder's tests read the .json files in examples, so copy those
too, or leave out the .tests files.

Build a `Scheme` and a `Record` as plain values, or read them from JSON. This goes in a file in src:

```stet
import ./pension/estimate { estimate_pension }
import ./pension/record { Record }
import ./pension/scheme { Scheme }

pub fn describe(scheme_json: [u8], record_json: [u8]) -> Text {
  estimate = estimate_pension(Scheme.from_json(scheme_json), Record.from_json(record_json))
  best = estimate.years.filter(line => line.is_best).map(line => line.valued.year)
  "{estimate.monthly} kr a month, and the best years are {best}"
}
```

`estimate_pension` fails with a `Problem` if a row that it needs is missing or repeated, or if an
entry is from before the birth. `estimate.warnings` is the list of "Check the record" lines, and
`report.explain(scheme, record, estimate)` writes the report. **`explain` needs the scheme and the
record that the estimate was made from.** It doesn't check that, and with others it may write a
report that doesn't add up, or panic.

`comparison.compare_dates(scheme, record)` gives a `Choice` for each date, whose `outcome` is
`:paid(pension)` or `:refused(problem)`. `report.when_to_retire(record, choices)` writes them as
text, and `comparison.choices_json(choices)` as JSON.

## What's proved, and what's tested

What's proved holds for every input, and what's tested has only been tried on some. `stet prove`
checks the proofs, and `stet test --scripts` runs the tests.

These things are proved of `estimate_pension`, for every `Scheme` and `Record`:

- It never overflows or crashes.
- It refuses in these cases and no others, and the reason that it gives is true of the list that it
  names. If a year is given twice in several ways, the reason is the first of them here.
  - A row that it needs from the tables is missing or repeated.
  - A year has two earnings rows.
  - A year that counts has two expected periods.
  - A year that counts has both a period and an earnings row.
  - An entry is from before the birth.

These are proved of every estimate that it gives:

- Every year from the birth to the retirement, and on to the last earnings or care, is listed once.
  It shows the record's earnings and care, and the expected earnings if the year counts.
- A year's value is the higher of its revalued earnings and its care credit, both as the tables give
  them. A year that doesn't count is worth 0.
- No year that's left out of the best years is worth more than one of them. There are as many best
  years as the scheme takes, or as are above its floor if that's fewer, and no other year is paid by
  that formula.
- The two formulas, the basic pension, the blend and the age factor give the amounts that are
  described above, to the krone.
- The six components add up to the monthly pension, to the krone.
- The pension is never below the minimum that residence has earned, revalued from `minimum_year` to
  the valuation year, even after rounding. A top-up lifts it just to that minimum, though rounding
  may then add more.
- Each month of residence counts once, however many stays cover it.
- With `round_to`, the pension is a multiple of it. It's the nearest one, with a half going up, or
  the next one up if the nearest is below the minimum. Without `round_to`, Rounding is 0.
- The years' contributions add up to the components Best years and All years, and each is less than
  a krone from its exact share.

These are proved of two records that both get an estimate, with the same scheme, birth and date of
retirement:

- Adding care or a stay to a record, or earning or expecting more in any year, never lowers the
  monthly pension or any year's value.
- Expected earnings give the same monthly pension as recorded earnings of the same revalued amount.
- Earnings, expected earnings and care from before `first_year` never change the monthly pension,
  and need no row of the tables.

Adding to a record can still get it refused, as when the tables don't cover the new year.

These are proved of `compare_dates`:

- It never overflows or crashes. It refuses exactly when the record's own estimate is refused, and
  for the same reason.
- Each line gives just the pension, top-up and expected years, or the refusal, that the record would
  get with that date.
- The dates are the record's own and each birthday in `age_factors` up to 9999, each once, earliest
  first, and with the right age.
- Change and Waiting pays at are as described above.
- Waiting is only said to pay if the later date pays more a month, so never if it pays nothing.

The proofs start from a `Scheme` and a `Record`, and stop at the `Estimate` or the list of choices.
They show that the calculation follows this page, and not that this page or the tables follow the
law.

The program checks as it runs that each figure in a scheme or a record is within its limits, and
that no range is backward. `from_json` and the command refuse a bad one. **If your own code builds a
scheme or a record with a bad one, the program panics,** so check your figures first, or use
`from_json`.

The following are only tested:

- Reading JSON, including that a misspelled, missing or repeated name is refused, and writing it.
- The report. Two reports are compared whole. For generated schemes and lives, the printed figures
  are read back, added up and redone as on a calculator, and residence is counted again from the
  record by the rule that's printed.
- Which "Check the record" lines a record gets, and that the report and the JSON have the same ones.
  The amounts are proved to be as above whatever the warnings are.
- How the comparison is printed, as text and as JSON.
- That adding `round_to` changes nothing in an estimate but the pension and Rounding.
- That the list of years goes no further than it has to, and that a year which is both too old and
  after retirement is called retired.
- Which years get the kroner that are left over from sharing out a component, and that the order of
  a record's rows doesn't matter.
- Which reason is given if several things are wrong, other than for one year that's given twice.
- The wording of refusals, and the command.

As a check on the claims themselves, estimates are also compared with examples worked by hand, and
with separate models on generated lives, under both the sample scheme and generated ones.
