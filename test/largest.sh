#!/bin/sh
# Runs the built program on the longest life, with every figure at the limit that pays the most.
set -e

# Prints a row for each year from 0 to the first argument, with commas between them.
rows() {
  seq 0 "$1" | sed "s/.*/$2/" | paste -s -d , -
}

cat > scheme.json <<END
{
  "name": "Largest",
  "valuation": {
    "year": 9999,
    "earning_ages": {"from": 0, "to": 150},
    "care_credits": [$(rows 9999 '{"kind": "child", "from": &, "to": &, "level": 100}')],
    "base_amounts": [$(rows 9998 '{"year": &, "amount": 1}'), {"year": 9999, "amount": 10000000}]
  },
  "old_formula": {
    "basic_pension": 100, "best_years": 150, "full_years": 150,
    "floor": 0, "bend": 50, "ceiling": 100, "rate": 1, "upper_rate": 1
  },
  "new_formula": {"rate": 1, "ceiling": 100},
  "cohorts": [$(rows 9999 '{"from": &, "to": &, "new_share": 1, "divisor": 1}')],
  "age_factors": [{"age": 150, "factor": 10}],
  "residence": {
    "ages": {"from": 0, "to": 150},
    "qualifying_years": 0, "full_years": 150, "full_minimum": 100000000000
  }
}
END

cat > record.json <<END
{
  "born": "0000-01",
  "retires": "0150-01",
  "earnings": [$(rows 9999 '{"year": &, "amount": 100000000000}')],
  "caregiving": [$(rows 9999 '{"kind": "child", "from": &, "to": &}')],
  "residence": [$(rows 9999 '{"from": "9999-12"}'), {"from": "0000-01"}]
}
END

# 150 years at 100 G, paid out over 12 months, with an age factor of 10.
"$PROGRAM" scheme.json record.json > report
grep -qx 'Monthly pension: 125 000 000 000 kr' report
test "$(grep -c 'best year,' report)" = 150
grep -q '^9999 .*retired' report

"$PROGRAM" --json scheme.json record.json > estimate
grep -qx '  "monthly": 125000000000,' estimate

# The largest minimum, revalued from the lowest G to the highest.
sed 's/"full_minimum"/"minimum_year": 0, &/' scheme.json > revalued.json
"$PROGRAM" revalued.json record.json > report
grep -qx 'Monthly pension: 1 000 000 000 000 000 000 kr' report

# That minimum is a krone above a multiple of 999, so rounding adds 998.
sed 's/"name"/"round_to": 999, &/' revalued.json > rounded.json
"$PROGRAM" rounded.json record.json > report
grep -qx 'Monthly pension: 1 000 000 000 000 000 998 kr' report

# Every age is compared, with 10,000 expected periods and pensions of up to 10^18.
sed "s/\"age_factors\": .*/\"age_factors\": [$(rows 150 '{"age": &, "factor": 10}')],/" \
  revalued.json > every_age.json

cat > working.json <<END
{
  "born": "0000-01",
  "retires": "0040-01",
  "earnings": [],
  "expected": [$(rows 9999 '{"from": &, "to": &, "amount": 100000000000}')],
  "residence": [{"from": "0000-01"}]
}
END

"$PROGRAM" --compare --json every_age.json working.json > comparison
test "$(grep -c '"monthly"' comparison)" = 151

# The minimum grows evenly with residence, so retiring at 30 is caught up at 30 + 40.
"$PROGRAM" --compare every_age.json working.json > report
grep -q '^0030-01 .* 30  *200 000 000 000 000 000  .*  70 years$' report
grep -q '^0150-01 .* 150  1 000 000 000 000 000 000  .*  not by 100$' report
