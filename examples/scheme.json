{
  "name": "Sample scheme (not official figures)",
  "valuation": {
    "year": 2025,
    "first_year": 1967,
    "earning_ages": {"from": 13, "to": 75},
    "care_credits": [
      {"kind": "child", "from": 1967, "to": 2009, "level": 4},
      {"kind": "child", "from": 2010, "level": 4.5},
      {"kind": "adult", "from": 1967, "to": 1991, "level": 0},
      {"kind": "adult", "from": 1992, "to": 2009, "level": 4},
      {"kind": "adult", "from": 2010, "level": 4.5}
    ],
    "base_amounts": [
      {"year": 1967, "amount": 5400}, {"year": 1968, "amount": 5900},
      {"year": 1969, "amount": 6400}, {"year": 1970, "amount": 6800},
      {"year": 1971, "amount": 7400}, {"year": 1972, "amount": 7900},
      {"year": 1973, "amount": 8500}, {"year": 1974, "amount": 9533},
      {"year": 1975, "amount": 10800}, {"year": 1976, "amount": 12000},
      {"year": 1977, "amount": 13383}, {"year": 1978, "amount": 14550},
      {"year": 1979, "amount": 15200}, {"year": 1980, "amount": 16633},
      {"year": 1981, "amount": 18658}, {"year": 1982, "amount": 20667},
      {"year": 1983, "amount": 22333}, {"year": 1984, "amount": 23667},
      {"year": 1985, "amount": 25333}, {"year": 1986, "amount": 27433},
      {"year": 1987, "amount": 29267}, {"year": 1988, "amount": 30850},
      {"year": 1989, "amount": 32275}, {"year": 1990, "amount": 33575},
      {"year": 1991, "amount": 35033}, {"year": 1992, "amount": 36167},
      {"year": 1993, "amount": 37033}, {"year": 1994, "amount": 37820},
      {"year": 1995, "amount": 38847}, {"year": 1996, "amount": 40410},
      {"year": 1997, "amount": 42000}, {"year": 1998, "amount": 44413},
      {"year": 1999, "amount": 46423}, {"year": 2000, "amount": 48377},
      {"year": 2001, "amount": 50603}, {"year": 2002, "amount": 53233},
      {"year": 2003, "amount": 55964}, {"year": 2004, "amount": 58139},
      {"year": 2005, "amount": 60059}, {"year": 2006, "amount": 62161},
      {"year": 2007, "amount": 65505}, {"year": 2008, "amount": 69108},
      {"year": 2009, "amount": 72006}, {"year": 2010, "amount": 74721},
      {"year": 2011, "amount": 78024}, {"year": 2012, "amount": 81153},
      {"year": 2013, "amount": 84204}, {"year": 2014, "amount": 87328},
      {"year": 2015, "amount": 89502}, {"year": 2016, "amount": 91740},
      {"year": 2017, "amount": 93281}, {"year": 2018, "amount": 95800},
      {"year": 2019, "amount": 98866}, {"year": 2020, "amount": 100853},
      {"year": 2021, "amount": 104716}, {"year": 2022, "amount": 109784},
      {"year": 2023, "amount": 116239}, {"year": 2024, "amount": 122225},
      {"year": 2025, "amount": 128116}
    ]
  },
  "old_formula": {
    "basic_pension": 1,
    "best_years": 20,
    "full_years": 40,
    "floor": 1,
    "bend": 6,
    "ceiling": 12,
    "rate": 0.42,
    "upper_rate": 0.14
  },
  "new_formula": {"rate": 0.181, "ceiling": 7.1},
  "cohorts": [
    {"from": 1943, "to": 1953, "new_share": 0, "divisor": 14.5},
    {"from": 1954, "to": 1954, "new_share": 0.1, "divisor": 15.0},
    {"from": 1955, "to": 1955, "new_share": 0.2, "divisor": 15.1},
    {"from": 1956, "to": 1956, "new_share": 0.3, "divisor": 15.2},
    {"from": 1957, "to": 1957, "new_share": 0.4, "divisor": 15.3},
    {"from": 1958, "to": 1958, "new_share": 0.5, "divisor": 15.4},
    {"from": 1959, "to": 1959, "new_share": 0.6, "divisor": 15.5},
    {"from": 1960, "to": 1960, "new_share": 0.7, "divisor": 15.6},
    {"from": 1961, "to": 1961, "new_share": 0.8, "divisor": 15.7},
    {"from": 1962, "to": 1962, "new_share": 0.9, "divisor": 15.8},
    {"from": 1963, "to": 1975, "new_share": 1, "divisor": 16.1}
  ],
  "age_factors": [
    {"age": 62, "factor": 0.8}, {"age": 63, "factor": 0.83}, {"age": 64, "factor": 0.87},
    {"age": 65, "factor": 0.91}, {"age": 66, "factor": 0.95}, {"age": 67, "factor": 1},
    {"age": 68, "factor": 1.05}, {"age": 69, "factor": 1.11}, {"age": 70, "factor": 1.18},
    {"age": 71, "factor": 1.25}, {"age": 72, "factor": 1.33}, {"age": 73, "factor": 1.42},
    {"age": 74, "factor": 1.53}, {"age": 75, "factor": 1.65}
  ],
  "residence": {
    "ages": {"from": 16, "to": 66},
    "qualifying_years": 5,
    "full_years": 40,
    "full_minimum": 20200,
    "minimum_year": 2025
  }
}
