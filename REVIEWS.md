# Reviews

## 2027-01-08, at 5d7bc43

**No bug was found.**

### What was tried

- 3,000 random schemes and records, against a separate model in exact fractions that follows
  README.md and NOTES.md. They had ties, overlapping stays, missing and repeated rows, expected
  earnings and `round_to`. The 2,700 estimates agreed in their components and best years, and in
  every line of the comparison, as text and as JSON. The other 300 were refused by both.
- The edges: 59 and 60 months of residence, the first and last retirement ages, December and
  January, rounding at a half and at the minimum, a pension of 0, and care up to 9999.
- Odd files: empty, cut short, doubled, swapped, deeply nested, with a BOM, in UTF-16 or Latin-1,
  and with nulls, repeated names, `21.000` as an amount, or control characters in the scheme's name.
  Each was read rightly or refused. A folder as input exits with 2, and a full disk with 3.
- The largest input. test/largest.sh takes under a second. Its largest record with `--compare` at
  all 151 ages takes 10 s, but no real record is near that size.
- The library, copied into a new project as README.md says. The snippet and the tests work there.

### For the owner to decide

Each of these does what README.md, NOTES.md or a ticket says, but could hurt a user. They use the
sample scheme.

1. **Rounding at the minimum departs from the ticket** (NOTES.md's open question). With `round_to`
   1 000, someone born 1963-05, resident from birth, with no earnings and retiring 2030-05, gets
   21 000. The ticket's rule gives 20 000, which is below their minimum of 20 200.
2. **Rounding can take a whole small pension.** With 1 000, the same person with no residence and
   400 000 earned in 2020 has earned 476 a month, and is paid 0.
3. **A mistyped expected period leaves no trace.** In still_working.json, typing 2206 for 2026 lowers
   the pension from 27 319 to 25 997. There's no "Check the record", and 2206 is printed nowhere.
4. **The JSON has no "Check the record".** In record.json, typing 2051 for 2015 lowers the pension
   from 16 260 to 15 644. The report warns, but a program that reads `--json` gets no warning.
5. **A year mistyped to before the earning ages brings no warning.** Typing 1971 for 2013 has a
   12-year-old earn 623 100, and gives 15 539. Only that year's line shows it. README.md says that
   such a year can't be noticed, but this kind could be.
6. **A part-year's row counts as a whole year.** still_working.json keeps its 153 700 for 2022,
   against README.md's advice. With 600 000 expected in its place, it gets 27 620 and not 27 319.
7. **Without `minimum_year`, changing the valuation year silently changes who gets a top-up.** With
   `year` 2022, record.json gets 15 066 with a top-up of 1 133, and not 13 933 with none.
8. **Two expected periods that overlap are blamed on the wrong list.** In still_working.json, start
   the second in 2025. The refusal is `there is more than one row for 2025 in the record's earnings`,
   though `earnings` has no row for 2025.
