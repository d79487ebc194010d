# Notes

## Open questions about the spec

- **Which formulas, exactly?** SPEC.md names a best-years and an all-years formula, and defines
  neither. They follow the outline of Norway's old and new state pensions, including the old basic
  pension (0 turns it off), and every number comes from the scheme's tables. They aren't the letter
  of the law: there's no separate rate for years before 1992, and no partial retirement.
- **One age factor and one minimum?** SPEC.md blends, then adjusts, then tops up, so there's one of
  each, and the top-up fills the whole gap and no more. The law has one of each for each formula, and
  reduces the new guarantee by only 80% of the earned pension.
- **Should the minimum depend on marital status or on retiring early?** Here it depends on residence
  alone, as SPEC.md says. Another household rate takes another scheme file.
- **Should earnings in or after the year of retirement count?** Here they're listed and don't count.

## Rules that must always hold

1. The best-years formula uses my highest revalued years, and counts none of them twice.
2. Caring for someone never lowers the value of a year, or my pension. Nor does earning more, or
   living here longer.
3. The listed components add up to my monthly pension, to the krone.
4. My pension is never below the minimum that my residence has earned.
5. What my years are shown to contribute adds up to what each formula pays me.
6. A month of residence counts once, however many records mention it.
7. If the tables lack a figure that my pension needs, or they or my record give one twice, I'm told.
   Nothing is guessed.

## Other rules

- Best years are ranked by their value with any care credit. Of two that tie, the earlier is chosen.
- Two earnings rows for one year are refused, and not added, since one may be a duplicate. A year
  with no row has no earnings.
- A year with both kinds of care gets the higher credit, and not both.
- G is needed for the valuation year, and for each counted year with earnings. A table row that the
  estimate doesn't need may be missing or repeated.
- A counted year of care needs a row in `care_credits`. A `level` of 0 says that it earns no credit.
- `earning_ages` and the residence `ages` mean the calendar years in which a person turns those ages.
- The month of retirement isn't a month of residence.
- A retirement age outside `age_factors` is refused. A factor between two rows is rounded to four
  places.
- A year's contribution is its share of a component after the blend and before the age adjustment.
  Kroner that are left over go to the years with the largest remainders.
- An unknown or repeated name in a scheme or a record is refused. Only `caregiving`, and the `to` of
  a stay or a care credit, may be left out.
- So that nothing overflows, earnings and the minimum are at most 100 billion kroner, G is at most
  10 million, multiples of G are at most 100, divisors are 1 to 100, age factors are at most 10, and
  ages and counts of years are at most 150. Decimals have at most four places.
