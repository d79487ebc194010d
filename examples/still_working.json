{
  "born": "1959-03",
  "retires": "2029-06",
  "residence": [{"from": "1991-08", "to": "1994-12"}, {"from": "1996-01"}],
  "caregiving": [
    {"kind": "child", "from": 1993, "to": 1994},
    {"kind": "child", "from": 1996, "to": 1998},
    {"kind": "adult", "from": 2016, "to": 2017}
  ],
  "earnings": [
    {"year": 1991, "amount": 21000}, {"year": 1992, "amount": 104900},
    {"year": 1993, "amount": 44400}, {"year": 1996, "amount": 60600},
    {"year": 1997, "amount": 100800}, {"year": 1998, "amount": 191000},
    {"year": 1999, "amount": 204300}, {"year": 2000, "amount": 222500},
    {"year": 2001, "amount": 237800}, {"year": 2002, "amount": 250200},
    {"year": 2003, "amount": 274200}, {"year": 2004, "amount": 290700},
    {"year": 2005, "amount": 312300}, {"year": 2006, "amount": 317000},
    {"year": 2007, "amount": 353700}, {"year": 2008, "amount": 387000},
    {"year": 2009, "amount": 396000}, {"year": 2010, "amount": 433400},
    {"year": 2011, "amount": 483700}, {"year": 2012, "amount": 519400},
    {"year": 2013, "amount": 623100}, {"year": 2014, "amount": 550200},
    {"year": 2015, "amount": 528100}, {"year": 2016, "amount": 275200},
    {"year": 2017, "amount": 195900}, {"year": 2018, "amount": 459800},
    {"year": 2019, "amount": 415200}, {"year": 2020, "amount": 363100},
    {"year": 2021, "amount": 397900}, {"year": 2022, "amount": 153700}
  ],
  "expected": [
    {"from": 2023, "to": 2025, "amount": 600000},
    {"from": 2026, "amount": 300000}
  ]
}
