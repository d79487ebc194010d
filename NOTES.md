# Notes

## Open questions about the spec

None.

## Rules that must always hold

1. The best-years formula uses my highest revalued years, with any care credit, and counts none of
   them twice.
2. Caring for someone never lowers the value of a year, or my pension. Nor does earning more,
   expecting more, or living here longer.
3. The listed components add up to my monthly pension, to the krone, and what my years are shown to
   contribute adds up to what each formula pays me.
4. My pension is never below the minimum that my residence has earned, in the same year's kroner as
   the rest of my estimate. With `round_to`, it's a multiple of that, and still not below the
   minimum.
5. A month of residence counts once, however many records mention it.
6. If the tables lack a figure that my pension needs, or they or my record give one twice, I'm told,
   and the reason is true of the list that it names. Nothing is guessed.
7. Earnings and care from before the scheme began never change my pension.
8. Expected earnings pay what recorded earnings of the same revalued amount would.
9. Each line of the comparison gives just the pension, or the refusal, that I'd get with that date
   on my record.
10. I'm never told that waiting pays if the later date pays nothing.
11. The JSON of my estimate warns of just what my report warns of, and a warning never changes an
    amount.

## Other rules

The calculation:

- The formulas follow only the outline of Norway's old and new state pensions, with one age factor
  and one minimum. The minimum depends on residence alone.
- `earning_ages` and the residence `ages` mean the calendar years in which a person turns those
  ages. The month of retirement isn't a month of residence.
- A year with no earnings row and no expected period has no earnings.
- Care earns its credit without residence, since the record lists only care that the agency has
  approved. A year with both kinds of care gets the higher credit, and not both.
- Of two years that tie for a place among the best, the earlier is chosen.
- A year's contribution is its share of a component after the blend and before the age adjustment.
  Kroner that are left over go to the years with the largest remainders.

Refusals:

- G is needed for the valuation year, for `minimum_year` even if no minimum is earned, and for each
  counted year with recorded earnings. A table row that the estimate doesn't need may be missing or
  repeated.
- A counted year of care needs a row in `care_credits`. A `level` of 0 says that it earns no credit.
- A retirement age outside `age_factors` is refused. An age that's repeated there gets one line in
  the comparison, which is refused.
- An expected period of 0 is a period like any other, so it can't share a counted year. In a year
  that doesn't count, periods may overlap each other and an earnings row.
- Repeated earnings and entries before the birth are refused even in a year before `first_year`.
- If several things are wrong, the reason is the first of these: the cohort, the age factor, G in
  the valuation year, G in `minimum_year`, an entry before the birth, and then the earliest year
  that has a fault.

The report:

- A year before `first_year` is called `before the scheme began` (`before_scheme` in JSON), unless
  it's retired, too young or too old.
- The Minimum line starts from the revalued sum. The next line shows how it was revalued, if
  `minimum_year` isn't the valuation year.
- With `round_to`, there's a Rounding line even for 0. Its reason is like
  `16 260 to the nearest 100`, or where the minimum decides, like
  `20 200 up to the next 1 000, since the nearest is below the minimum`.
- The "Check the record" lines come straight under "Amounts are in kroner of…", in the order that
  README.md lists them. One stay, or one period of care, can bring two. They go by the record's own
  date, with `--compare` too.

Reading JSON:

- An unknown or repeated name in a scheme or a record is refused. Only `caregiving`, `expected`,
  `minimum_year`, `first_year`, `round_to`, and the `to` of a stay, an expected period or a care
  credit, may be left out. A `null` for `minimum_year`, `first_year`, `round_to`, or the `to` of a
  stay or an expected period, is the same as leaving it out.
- So that nothing overflows, earnings and the minimum are at most 100 billion kroner before they're
  revalued, G is at most 10 million, multiples of G are at most 100, divisors are 1 to 100, age
  factors are at most 10, and ages and counts of years are at most 150. Decimals have at most four
  places.
- A saved estimate still reads without `warnings` and `components.rounding`, and its report still
  has the "Check the record" lines.
