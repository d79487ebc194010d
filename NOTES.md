# Notes

## Open questions about the spec

None.

## Rules that must always hold

1. The best-years formula uses my highest revalued years, with any care credit, and counts none of
   them twice.
2. Caring for someone never lowers the value of a year, or my pension. Nor does earning more,
   expecting more, or living here longer.
3. The listed components add up to my monthly pension, to the krone.
4. My pension is never below the minimum that my residence has earned, in the same year's kroner as
   the rest of my estimate. That holds after rounding too.
5. What my years are shown to contribute adds up to what each formula pays me.
6. A month of residence counts once, however many records mention it.
7. If the tables lack a figure that my pension needs, or they or my record give one twice, I'm told.
   Nothing is guessed.
8. Earnings and care from before the scheme began never change my pension.
9. A scheme with neither `minimum_year` nor `first_year` gives every amount and refusal that it gave
   before there were such fields.
10. Expected earnings pay what recorded earnings of the same revalued amount would.
11. A record without `expected` gets every amount and refusal that it got before there was such a
    field.
12. Each line of the comparison gives just the pension, or the refusal, that I'd get with that date
    on my record.
13. With `round_to`, my monthly pension is a multiple of it.
14. A scheme without `round_to` gives every amount, report and refusal that it would if there were
    no such field.
15. The JSON of my estimate warns of just what my report warns of, and a warning never changes an
    amount.
16. A refusal's reason is true of the list that it names.
17. I'm never told that waiting pays if the later date pays nothing.

## Other rules

- The formulas follow only the outline of Norway's old and new state pensions, with one age factor
  and one minimum. The minimum depends on residence alone.
- Care earns its credit without residence, since the record lists only care that the agency has
  approved.
- Of two years that tie for a place among the best, the earlier is chosen.
- Two earnings rows for one year are refused, and not added, since one may be a duplicate. A year
  with no row and no expected period has no earnings.
- An expected period of 0 is a period like any other, so it's refused if it shares a counted year
  with another period or an earnings row. In a year that doesn't count, they may overlap.
- A year that's given twice is refused for the first of these that's true: it has more than one
  earnings row, more than one expected period, or both a row and a period.
- A year with both kinds of care gets the higher credit, and not both.
- G is needed for the valuation year, for `minimum_year` even if no minimum is earned, and for each
  counted year with recorded earnings. A table row that the estimate doesn't need may be missing or
  repeated.
- A year before `first_year` is called `before the scheme began` (`before_scheme` in JSON), unless
  it's retired, too young or too old. Repeated earnings and entries before the birth are refused in
  such a year too.
- The report's Minimum line starts from the revalued sum. The next line shows how it was revalued,
  if `minimum_year` isn't the valuation year.
- The report has a Rounding line just when the scheme has `round_to`, even for 0. Its reason is like
  `16 260 to the nearest 100`, or where rule 4 decides, like
  `20 200 up to the next 1 000, since the nearest is below the minimum`.
- A "Check the record" line comes straight under "Amounts are in kroner of…". There's at most one
  each for earnings, care, a stay's start and a stay's end after retirement, for earnings and care
  before `earning_ages`, and for an expected period after them, in that order. One stay, or one
  period of care, can bring two. They go by the record's own date, with `--compare` too.
- If only the earlier of two dates pays nothing, waiting pays at the later date itself. If the later
  date is past 100 years, it's `not by 100` whatever they pay.
- An age that's repeated in `age_factors` gets one line in the comparison, which is refused.
- A counted year of care needs a row in `care_credits`. A `level` of 0 says that it earns no credit.
- `earning_ages` and the residence `ages` mean the calendar years in which a person turns those ages.
- The month of retirement isn't a month of residence.
- A retirement age outside `age_factors` is refused. A factor between two rows is rounded to four
  places.
- A year's contribution is its share of a component after the blend and before the age adjustment.
  Kroner that are left over go to the years with the largest remainders.
- An unknown or repeated name in a scheme or a record is refused. Only `caregiving`, `expected`,
  `minimum_year`, `first_year`, `round_to`, and the `to` of a stay, an expected period or a care
  credit, may be left out. A `null` for `minimum_year`, `first_year`, `round_to`, or the `to` of a
  stay or an expected period, is the same as leaving it out.
- So that nothing overflows, earnings and the minimum are at most 100 billion kroner before they're
  revalued, G is at most 10 million, multiples of G are at most 100, divisors are 1 to 100, age
  factors are at most 10, and ages and counts of years are at most 150. Decimals have at most four
  places.
