# Reviews

## 2027-01-08, at 5d7bc43

**No bug was found.**

### What was tried

- 3,000 random schemes and records, against a separate model in exact fractions that follows
  README.md and NOTES.md. They had ties, overlapping stays, missing and repeated rows, expected
  earnings and `round_to`. The 2,700 estimates agreed in their components and best years, and in
  every line of the comparison, as text and as JSON. The other 300 were refused by both.
- The edges: 59 and 60 months of residence, the first and last retirement ages, December and
  January, rounding at a half and at the minimum, a pension of 0, and care up to 9999.
- Odd files: empty, cut short, doubled, swapped, deeply nested, with a BOM, in UTF-16 or Latin-1,
  and with nulls, repeated names, `21.000` as an amount, or control characters in the scheme's name.
  Each was read rightly or refused. A folder as input exits with 2, and a full disk with 3.
- The largest input. test/largest.sh takes under a second. Its largest record with `--compare` at
  all 151 ages takes 10 s, but no real record is near that size.
- The library, copied into a new project as README.md says. The snippet and the tests work there.

### For the owner to decide

Each of these does what README.md, NOTES.md or a ticket says, but could hurt a user. They use the
sample scheme.

1. **Rounding at the minimum departs from the ticket** (NOTES.md's open question). With `round_to`
   1 000, someone born 1963-05, resident from birth, with no earnings and retiring 2030-05, gets
   21 000. The ticket's rule gives 20 000, which is below their minimum of 20 200.
2. **Rounding can take a whole small pension.** With 1 000, the same person with no residence and
   400 000 earned in 2020 has earned 476 a month, and is paid 0.
3. **A mistyped expected period leaves no trace.** In still_working.json, typing 2206 for 2026 lowers
   the pension from 27 319 to 25 997. There's no "Check the record", and 2206 is printed nowhere.
4. **The JSON has no "Check the record".** In record.json, typing 2051 for 2015 lowers the pension
   from 16 260 to 15 644. The report warns, but a program that reads `--json` gets no warning.
5. **A year mistyped to before the earning ages brings no warning.** Typing 1971 for 2013 has a
   12-year-old earn 623 100, and gives 15 539. Only that year's line shows it. README.md says that
   such a year can't be noticed, but this kind could be.
6. **A part-year's row counts as a whole year.** still_working.json keeps its 153 700 for 2022,
   against README.md's advice. With 600 000 expected in its place, it gets 27 620 and not 27 319.
7. **Without `minimum_year`, changing the valuation year silently changes who gets a top-up.** With
   `year` 2022, record.json gets 15 066 with a top-up of 1 133, and not 13 933 with none.
8. **Two expected periods that overlap are blamed on the wrong list.** In still_working.json, start
   the second in 2025. The refusal is `there is more than one row for 2025 in the record's earnings`,
   though `earnings` has no row for 2025.

## 2027-01-08, second review, at 575de30

**No bug was found.** This review looked where the one above didn't.

### What was tried

- The printed report and each year's figures, for 2,000 random schemes and records with many ties,
  rates of 0 and 1, and valuation years from 1967 to 2025. Every cell and remark under YEAR BY YEAR,
  and the same figures in JSON, agreed with a separate model, down to the leftover kroner. The
  printed components and formulas gave their amounts when redone from the text.
- The same 2,000 with their rows shuffled, and each stay and period of care given twice. The report
  and its comparison didn't change by a byte.
- About 100 ways to write a number, a month or a kind of care, such as exponents, quoted numbers,
  `0,181`, five decimals, numbers that would wrap, and a name repeated through an escape. Each was
  read rightly or refused.
- Files reached through links, a slow pipe and odd file names, CRLF line ends, wrong arguments, a
  closed output, and the program's own JSON given back as a record. `-` for standard input is
  refused, but /dev/stdin works.
- Scheme names that are empty, very long, in other scripts, or made to look like a heading.
- From a caller of the library: schemes, records and estimates saved as JSON and read back. They
  came back equal.
- 10,000 stays and 9,000 periods of care, with `--compare`, which took 0.2 s.

### For the owner to decide

These are beside the eight above, which still stand. None breaks a written rule, but each could hurt
a user. They use the sample scheme.

1. **A mistyped figure in the tables can't be seen in the report.** With G for 1991 typed as 3503
   for 35033, record.json gets 16 850 and not 16 260, and 1991 becomes a best year. There's no
   warning, though G then falls by nine tenths in one year. The report doesn't print that year's G,
   or the formulas' rates. Such a slip touches everyone who earned in that year.
2. **Care that starts in early childhood brings no warning, and can overpay by a lot.** In
   record.json, typing 1963 for 1993 has a 4-year-old care for a child. Every year from age 13 to
   1994 gets a credit, and the pension is 23 087 and not 16 260.
3. **The comparison can say that waiting pays when both dates pay nothing.** Take someone born
   1959-03, resident from 2017-07, with no earnings and retiring 2022-06. The lines for 62 and 63
   show 0, a change of 0, and that waiting pays at `63 years 3 months`.
4. **The comparison doesn't show the step at New Year.** A year's earnings count only from the next
   January, but the lines go by birthdays. Give still_working.json a birth in 1959-12 and a
   retirement in 2026-12. It gets 21 709, and the next line is a year later. One more month would
   give 22 171.
5. **`report.explain` doesn't notice an estimate from another scheme.** Make still_working.json's
   estimate with `round_to` 1 000, and explain it with the sample scheme. There's no Rounding line,
   so the components add up to 27 319 above a pension of 27 000. The function's comment asks for the
   same scheme, but README.md doesn't. The command can't do this.
