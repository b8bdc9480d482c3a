#!/bin/sh
# Assesses a lawsuit far larger than any real one, to catch work that grows faster than the input.
set -eu

scratch=$(mktemp -d)
trap 'rm -rf "$scratch"' EXIT
cd "$scratch"

n=100000

# Step i is from 10 * i, and its fee is i.
awk -v n=$n 'BEGIN {
  print "{\"court\": \"Court\", \"currency\": \"USD\", \"filing_office\": \"Cashier\","
  print "\"recurring\": {\"open_ended_months\": 12},"
  print "\"service_methods\": {\"post\": {\"office\": \"Post\", \"fee\": 2}},"
  print "\"waivers\": {\"full\": {\"filing_percent\": 100, \"service_percent\": 100}},"
  print "\"scale\": {\"on_boundary\": \"upper_step\", \"steps\": [{\"from\": 0, \"fee\": 0}"
  for (i = 1; i <= n; i++) print ",{\"from\": " 10 * i ", \"fee\": " i "}"
  print "]}}"
}' > schedule.json

# Each of n plaintiffs has two alternatives, of 3 and 10, and pays for one service. Half have waivers.
list() { seq "$1" | sed "s/.*/$2/" | paste -s -d , -; }
alternative='"name": "claim &", "kind": "alternative", "group": "g&"'
cat > lawsuit.json <<END
{
  "plaintiffs": [$(list $n '{"name": "p&"}')],
  "defendants": [$(list $n '"d&"')],
  "claims": [$(list $n "{$alternative, \"amount\": 3}, {$alternative, \"amount\": 10}")],
  "services": [$(list $n '{"on": "d&", "method": "post", "paid_by": "p&"}')],
  "waivers": {$(list $((n / 2)) '"p&": "full"')}
}
END

timeout 60 "$PROGRAM" schedule.json lawsuit.json > out
tail -n 4 out > totals
diff - totals <<END
Payable to each office
  Cashier   50,000.00
  Post     100,000.00
  Total    150,000.00
END

timeout 60 "$PROGRAM" schedule.json lawsuit.json --json > out
grep -qF '"total": 150000.00' out
