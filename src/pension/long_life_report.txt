Monthly pension: 25 000 kr
Round figures
Amounts are in kroner of 2025, when G is 100 000.
Check the record: earnings in 1970 are before the year of turning 13.

COMPONENTS
Basic pension       7 500  75% of 10 000 (old formula)
Best years          4 800  75% of 6 400 (old formula)
All years           1 420  25% of 5 680 (new formula)
Retirement age      2 744  13 720 × 1.2 = 16 464, at 71 years
Guaranteed top-up   8 536  the minimum is 25 000
Monthly pension    25 000

FORMULAS
Basic pension  10 000  120 000 (1.2 G) × 480/480 months of residence ÷ 12
Best years      6 400  153 600 accrued ÷ 2 best years × 40/40 years above 1 G ÷ 12
All years       5 680  1 022 400 accrued ÷ 15 years of payment ÷ 12
Minimum        25 000  25 000 × 480/480 months of residence, rounded up
Residence counts from the year of turning 16 to the year of turning 66, and stops at retirement.
Counted residence is 51 years. It takes 5 years to qualify, and at most 40 count.

YEAR BY YEAR
        Months   Earned               Care               Old       Old      New       New
Year  resident     then  Revalued   credit    Value  accrual  kr/month  accrual  kr/month
1970         -      500         -        -        -        -         -        -         -  too young to earn
1971         -        -         -        -        -        -         -        -         -
1972         -        -         -        -        -        -         -        -         -
1973         -        -         -        -        -        -         -        -         -
1974        12        -         -        -        -        -         -        -         -
1975        12        -         -        -        -        -         -        -         -
1976        12        -         -        -        -        -         -        -         -
1977        12        -         -        -        -        -         -        -         -
1978        12        -         -        -        -        -         -        -         -
1979        12        -         -        -        -        -         -        -         -
1980        12        -         -        -        -        -         -        -         -
1981        12        -         -        -        -        -         -        -         -
1982        12   30 000   120 000        -  120 000    9 600       300   21 600        30  best year
1983        12   30 000   120 000        -  120 000        -         -   21 600        30
1984        12   30 000   120 000        -  120 000        -         -   21 600        30
1985        12   30 000   120 000        -  120 000        -         -   21 600        30
1986        12   30 000   120 000        -  120 000        -         -   21 600        30
1987        12   30 000   120 000        -  120 000        -         -   21 600        30
1988        12   30 000   120 000        -  120 000        -         -   21 600        30
1989        12   30 000   120 000        -  120 000        -         -   21 600        30
1990        12   60 000   120 000        -  120 000        -         -   21 600        30
1991        12   60 000   120 000        -  120 000        -         -   21 600        30
1992        12   60 000   120 000        -  120 000        -         -   21 600        30
1993        12   60 000   120 000        -  120 000        -         -   21 600        30
1994        12   60 000   120 000        -  120 000        -         -   21 600        30
1995        12   60 000   120 000        -  120 000        -         -   21 600        30
1996        12   60 000   120 000        -  120 000        -         -   21 600        30
1997        12   60 000   120 000        -  120 000        -         -   21 600        30
1998        12   60 000   120 000        -  120 000        -         -   21 600        30
1999        12   60 000   120 000        -  120 000        -         -   21 600        30
2000        12   60 000   120 000        -  120 000        -         -   21 600        30
2001        12   60 000   120 000  400 000  400 000  144 000     4 500   72 000       100  best year, lifted by care
2002        12   60 000   120 000        -  120 000        -         -   21 600        30
2003        12   60 000   120 000        -  120 000        -         -   21 600        30
2004        12   60 000   120 000        -  120 000        -         -   21 600        30
2005        12   60 000   120 000        -  120 000        -         -   21 600        30
2006        12   60 000   120 000        -  120 000        -         -   21 600        30
2007        12   60 000   120 000        -  120 000        -         -   21 600        30
2008        12   60 000   120 000        -  120 000        -         -   21 600        30
2009        12   60 000   120 000        -  120 000        -         -   21 600        30
2010        12  120 000   120 000        -  120 000        -         -   21 600        30
2011        12  120 000   120 000        -  120 000        -         -   21 600        30
2012        12  120 000   120 000        -  120 000        -         -   21 600        30
2013        12  120 000   120 000        -  120 000        -         -   21 600        30
2014        12  120 000   120 000        -  120 000        -         -   21 600        30
2015        12  120 000   120 000        -  120 000        -         -   21 600        30
2016        12  120 000   120 000        -  120 000        -         -   21 600        30
2017        12  120 000   120 000        -  120 000        -         -   21 600        30
2018        12  120 000   120 000        -  120 000        -         -   21 600        30
2019        12  120 000   120 000        -  120 000        -         -   21 600        30
2020        12  120 000   120 000        -  120 000        -         -   21 600        30
2021        12  120 000   120 000        -  120 000        -         -   21 600        30
2022        12  120 000   120 000        -  120 000        -         -   21 600        30
2023        12  120 000   120 000        -  120 000        -         -   21 600        30
2024        12  120 000   120 000        -  120 000        -         -   21 600        30
2025         -  120 000   120 000        -  120 000        -         -   21 600        30
2026         -  120 000   120 000        -  120 000        -         -   21 600        30
2027         -        -         -        -        -        -         -        -         -
2028         -      900         -        -        -        -         -        -         -  too old to earn
2029         -      700         -        -        -        -         -        -         -  retired, so earns nothing
Months resident shows only the months that count.
The kr/month columns add up to the components Best years and All years.
