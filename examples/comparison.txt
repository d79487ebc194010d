WHEN TO RETIRE
Retires  Age                Expected years  Monthly  Top-up   Change  Waiting pays at
2021-03  62 years                        0   14 998       0  -12 321  80 years 4 months
2022-03  63 years                        0   16 044       0  -11 275  80 years 7 months
2023-03  64 years                        0   17 169       0  -10 150  80 years 10 months
2024-03  65 years                        1   18 566       0   -8 753  81 years 5 months
2025-03  66 years                        2   20 011       0   -7 308  81 years 11 months
2026-03  67 years                        3   21 709       0   -5 610  82 years 10 months
2027-03  68 years                        4   23 182       0   -4 137  82 years 11 months
2028-03  69 years                        5   24 915       0   -2 404  83 years 3 months
2029-03  70 years                        6   26 919       0     -400  87 years 1 month
2029-06  70 years 3 months               6   27 319       0        0  as on record
2030-03  71 years                        7   28 976       0    1 657  83 years 5 months
2031-03  72 years                        8   31 320       0    4 001  84 years
2032-03  73 years                        9   33 964       0    6 645  84 years 4 months
2033-03  74 years                       10   37 158       0    9 839  84 years 5 months
2034-03  75 years                       11   40 361       0   13 042  85 years
