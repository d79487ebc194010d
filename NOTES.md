# Notes

## Open questions about the spec

- **Which formulas, exactly?** SPEC.md names a best-years and an all-years formula, and defines
  neither. They follow the outline of Norway's old and new state pensions, and every number comes
  from the scheme's tables. They aren't the letter of the law.

## Rules that must always hold

1. The best-years formula uses my highest revalued years, and counts none of them twice.
2. Caring for someone never lowers the value of a year, or my pension.
3. The listed components add up to my monthly pension, to the krone.
4. My pension is never below the minimum that my residence has earned.
5. What my years are shown to contribute adds up to what each formula pays me.
6. A month of residence counts once, however many records mention it.
7. If the tables or my record lack a figure, or give it twice, I'm told. Nothing is guessed.
