#!/bin/sh
# Runs budgets that are far larger than a household's through the built program, $PROGRAM.
set -eu

# Fails unless the report has this many months, and the two totals agree in each.
expect_months() {
  awk -v expected="$1" '
    /^Total, new app/ { total = $NF }
    /^Total, old app/ { months++; if ($NF != total) differs = 1 }
    END { exit differs || months != expected }
  ' report.txt
}

# Fifty years, with 200 envelopes, 100 spills, and 120,000 each of allocations and purchases.
awk 'BEGIN {
  split("everyday savings yearly_bill", kinds, " ")
  printf "{\"envelopes\": ["
  for (e = 0; e < 200; e++)
    printf "%s{\"name\": \"E%d\", \"kind\": \"%s\"}", e ? "," : "", e, kinds[e % 3 + 1]
  printf "], \"spills\": ["
  for (e = 0; e < 100; e++)
    printf "%s{\"from\": \"E%d\", \"into\": \"E%d\", \"what\": \"%s\"}", e ? "," : "",
      e, 100 + e * 7 % 100, e % 2 ? "leftover" : "overspending"
  printf "], \"allocations\": ["
  for (i = 0; i < 120000; i++)
    printf "%s{\"month\": \"%d-%02d\", \"envelope\": \"E%d\", \"amount\": 50}", i ? "," : "",
      1976 + int(i / 2400), int(i / 200) % 12 + 1, i % 200
  printf "], \"purchases\": ["
  for (i = 0; i < 120000; i++)
    printf "%s{\"date\": \"%d-%02d-15\", \"envelope\": \"E%d\", \"amount\": %d.%02d}", i ? "," : "",
      1976 + int(i / 2400), int(i / 200) % 12 + 1, i % 200, i * 31 % 101, i % 100
  print "]}"
}' > old.json
"$PROGRAM" old.json --max-categories 40 --out new.json > report.txt
expect_months 600
[ "$(grep -c '"old_envelope":' new.json)" = 120000 ]
[ "$(grep -c '"old_envelopes":' new.json)" = 40 ]

# The longest history that dates allow, with the most money that a file may hold.
# An allocation of nothing each year keeps it from being refused for a gap.
awk 'BEGIN {
  printf "{\"envelopes\": [{\"name\": \"Food\", \"kind\": \"everyday\"}], \"allocations\": ["
  for (year = 0; year < 10000; year++)
    printf "%s{\"month\": \"%04d-06\", \"envelope\": \"Food\", \"amount\": 0}", year ? "," : "", year
  print "], \"purchases\": ["
  print "{\"date\": \"0000-01-01\", \"envelope\": \"Food\", \"amount\": 999999999999999.99},"
  print "{\"date\": \"9999-12-31\", \"envelope\": \"Food\", \"amount\": 0.01}]}"
}' > old.json
"$PROGRAM" old.json --max-categories 1 > report.txt
expect_months 120000
grep -qF 'Food ends 1,000,000,000,000,000.00 overspent' report.txt

# Fails unless the plan has 120 months, with nothing below zero, and its last has these totals.
# A second argument says how many of its months are skipped.
expect_plan() {
  awk -v expected="$1" -v expected_skips="${2:-0}" '
    /, planned$/ { months++ }
    /, planned \(skipped\)$/ { months++; skips++ }
    /^Before you carry on/ { exit }
    months && / -[0-9]/ { is_negative = 1 }
    months && /^Total / { totals = $2 " " $3 " " $4 }
    END { exit is_negative || months != 120 || skips != expected_skips || totals != expected }
  ' report.txt
}

# The longest plan, for 2,000 overspent bills in 500 categories.
awk 'BEGIN {
  printf "{\"current_month\": \"2026-01\", \"envelopes\": ["
  for (e = 0; e < 2000; e++) {
    printf "%s{\"name\": \"E%d\", \"kind\": \"yearly_bill\", \"category\": \"C%d\", ",
      e ? "," : "", e, e % 500
    printf "\"opening\": -%d, \"cost\": 120, \"due\": \"2026-12\"}", e + 1
  }
  print "]}"
}' > old.json
"$PROGRAM" old.json --max-categories 500 --plan 120 --out new.json > report.txt
expect_plan '20,000.00 240,000.00 0.00'

# The same, skipping the month in which they're all due.
"$PROGRAM" old.json --max-categories 500 --plan 120 --skip 12 --out new.json > report.txt
expect_plan '0.00 240,000.00 0.00' 10

# The same bills, all overdue, so that they're paid in a first month that's skipped.
sed 's/2026-12/2025-12/g' old.json > overdue.json
"$PROGRAM" overdue.json --max-categories 500 --plan 120 --skip 1 --out new.json > report.txt
expect_plan '21,800.00 240,000.00 0.00' 10
[ "$(grep -c 'is due in 2025-12, but the plan only pays it in 2026-01' new.json)" = 2000 ]
[ "$(grep -c 'is paid this month and lacks 120.00' new.json)" = 2000 ]

# The latest plan that dates allow, with the most money that a file may hold.
cat > old.json <<'END'
{"current_month": "9990-01", "envelopes": [{"name": "Tax", "kind": "yearly_bill",
 "opening": -400000000000000, "cost": 600000000000000, "due": "9989-12"}]}
END
"$PROGRAM" old.json --max-categories 1 --plan 120 > report.txt
expect_plan '50,000,000,000,000.00 600,000,000,000,000.00 0.00'

# The same, skipping its first month, in which the bill is overdue and has to be paid.
"$PROGRAM" old.json --max-categories 1 --plan 120 --skip 1 > report.txt
expect_plan '54,545,454,545,454.54 600,000,000,000,000.00 0.00' 10
