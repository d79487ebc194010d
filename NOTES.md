# Notes

## Open questions about the spec

- **Which formulas, exactly?** SPEC.md names a best-years and an all-years formula, and defines
  neither. They follow the outline of Norway's old and new state pensions, including the old basic
  pension (0 turns it off), and every number comes from the scheme's tables. They aren't the letter
  of the law: there's no separate rate for years before 1992, and no partial retirement.
- **One age factor and one minimum?** SPEC.md blends, then adjusts, then tops up, so there's one of
  each, and the top-up fills the whole gap and no more. The law has one of each for each formula, and
  reduces the new guarantee by only 80% of the earned pension.
- **Should the minimum depend on marital status or on retiring early?** Here it depends on residence
  alone, as SPEC.md says. Another household rate takes another scheme file.
- **Should earnings in or after the year of retirement count?** Here they're listed and don't count.
  Someone who retires in December gets nothing for eleven months of pay, though those months can
  count as residence.
- **Should the minimum follow the valuation year?** Here it's a fixed sum, while all else follows G.
  Changing only the sample's `year` to 2022 gives the sample person a top-up of 1 133 kr that they
  don't get in 2025 kroner. It could be a multiple of G, or a table by year.
- **Should care abroad earn a credit?** Here it does. With no residence and no earnings, child care
  from 1980 to 2020 gives someone born in 1958 a pension of 17 978 kr under the sample scheme.
- **Are the best years ranked with their care credits?** SPEC.md says "highest revalued years". Here
  credits are included, so the sample's 2017 (269 057 revalued, lifted by care) beats its 1998
  (550 968). The alternative is to rank by revalued earnings alone.
- **What about years before the tables begin?** Here earnings or care in 1966 get the whole estimate
  refused under the sample scheme, so the caseworker has to take them out of the record. A scheme
  could have a first year, with earlier ones listed as not counting.
- **Should an entry long after retirement be refused?** Here it's listed and doesn't count. Typing
  2051 for 2015 lowers the sample's pension by 616 kr, and only the year-by-year list shows it.
- **Should residence ages go by birthday?** Here they go by calendar year. Of two people born in 1958
  who live here for the five years before they turn 67, the one born in January gets 2 525 kr, and
  the one born in December doesn't qualify.
- **Must other projects be able to add the library?** Here it's a folder inside the command's
  project, and `stet add` refuses it. It could be made a package, with the command in a subfolder.

## Rules that must always hold

1. The best-years formula uses my highest revalued years, with any care credit, and counts none of
   them twice.
2. Caring for someone never lowers the value of a year, or my pension. Nor does earning more, or
   living here longer.
3. The listed components add up to my monthly pension, to the krone.
4. My pension is never below the minimum that my residence has earned.
5. What my years are shown to contribute adds up to what each formula pays me.
6. A month of residence counts once, however many records mention it.
7. If the tables lack a figure that my pension needs, or they or my record give one twice, I'm told.
   Nothing is guessed.

## Other rules

- Of two years that tie for a place among the best, the earlier is chosen.
- Two earnings rows for one year are refused, and not added, since one may be a duplicate. A year
  with no row has no earnings.
- A year with both kinds of care gets the higher credit, and not both.
- G is needed for the valuation year, and for each counted year with earnings. A table row that the
  estimate doesn't need may be missing or repeated.
- A counted year of care needs a row in `care_credits`. A `level` of 0 says that it earns no credit.
- `earning_ages` and the residence `ages` mean the calendar years in which a person turns those ages.
- The month of retirement isn't a month of residence.
- A retirement age outside `age_factors` is refused. A factor between two rows is rounded to four
  places.
- A year's contribution is its share of a component after the blend and before the age adjustment.
  Kroner that are left over go to the years with the largest remainders.
- An unknown or repeated name in a scheme or a record is refused. Only `caregiving`, and the `to` of
  a stay or a care credit, may be left out.
- So that nothing overflows, earnings and the minimum are at most 100 billion kroner, G is at most
  10 million, multiples of G are at most 100, divisors are 1 to 100, age factors are at most 10, and
  ages and counts of years are at most 150. Decimals have at most four places.
