Monthly pension: 16 260 kr
Sample scheme (not official figures)
Amounts are in kroner of 2025, when G is 128 116.

COMPONENTS
Basic pension       3 185  40% of 7 963 (old formula)
Best years          5 550  40% of 13 876 (old formula)
All years          10 622  60% of 17 703 (new formula)
Retirement age     -3 097  19 357 × 0.84 = 16 260, at 63 years 3 months
Guaranteed top-up       0  the minimum is 15 066
Monthly pension    16 260

FORMULAS
Basic pension   7 963  128 116 (1 G) × 358/480 months of residence ÷ 12
Best years     13 876  4 593 366 accrued ÷ 20 best years × 29/40 years above 1 G ÷ 12
All years      17 703  3 292 794 accrued ÷ 15.5 years of payment ÷ 12
Minimum        15 066  20 200 × 358/480 months of residence, rounded up
Residence counts from the year of turning 16 to the year of turning 66, and stops at retirement.
Counted residence is 29 years 10 months. It takes 5 years to qualify, and at most 40 count.

YEAR BY YEAR
        Months   Earned               Care               Old       Old      New       New
Year  resident     then  Revalued   credit    Value  accrual  kr/month  accrual  kr/month
1991         5   21 000    76 797        -   76 797        -         -   13 900        45
1992        12  104 900   371 592        -  371 592        -         -   67 258       217
1993        12   44 400   153 602  512 464  512 464        -         -   92 756       299  lifted by care
1994        12        -         -  512 464  512 464        -         -   92 756       299  lifted by care
1995         -        -         -        -        -        -         -        -         -
1996        12   60 600   192 126  512 464  512 464        -         -   92 756       299  lifted by care
1997        12  100 800   307 478  512 464  512 464        -         -   92 756       299  lifted by care
1998        12  191 000   550 968  512 464  550 968        -         -   99 725       322  care adds nothing
1999        12  204 300   563 817        -  563 817  182 994       221  102 051       329  best year
2000        12  222 500   589 243        -  589 243  193 673       234  106 653       344  best year
2001        12  237 800   602 059        -  602 059  199 056       240  108 973       352  best year
2002        12  250 200   602 157        -  602 157  199 097       241  108 990       352  best year
2003        12  274 200   627 714        -  627 714  209 831       253  113 616       367  best year
2004        12  290 700   640 591        -  640 591  215 240       260  115 947       374  best year
2005        12  312 300   666 189        -  666 189  225 991       273  120 580       389  best year
2006        12  317 000   653 348        -  653 348  220 597       267  118 256       381  best year
2007        12  353 700   691 774        -  691 774  236 736       286  125 211       404  best year
2008        12  387 000   717 441        -  717 441  247 517       299  129 857       419  best year
2009        12  396 000   704 579        -  704 579  242 114       292  127 529       411  best year
2010        12  433 400   743 104        -  743 104  258 295       312  134 502       434  best year
2011        12  483 700   794 239        -  794 239  272 620       329  143 757       464  best year
2012        12  519 400   819 975        -  819 975  276 223       334  148 415       479  best year
2013        12  623 100   948 044        -  948 044  294 152       355  164 642       531  best year
2014        12  550 200   807 180        -  807 180  274 431       332  146 100       471  best year
2015        12  528 100   755 939        -  755 939  263 686       319  136 825       441  best year
2016        12  275 200   384 320  576 522  576 522  188 331       228  104 350       337  best year, lifted by care
2017        12  195 900   269 057  576 522  576 522  188 331       228  104 350       337  best year, lifted by care
2018        12  459 800   614 903        -  614 903  204 451       247  111 297       359  best year
2019        12  415 200   538 039        -  538 039        -         -   97 385       314
2020        12  363 100   461 255        -  461 255        -         -   83 487       269
2021        12  397 900   486 815        -  486 815        -         -   88 114       284
2022         5  153 700         -        -        -        -         -        -         -  retired, so earns nothing
Months resident shows only the months that count.
The kr/month columns add up to the components Best years and All years.
