#!/bin/sh
# Runs both commands on a large directory, in which one show has run daily for 25 years.
set -eu

python3 - > feeds.csv <<'END'
from datetime import date, timedelta

print("show,published,title")
last_monday = date(2026, 12, 28)
for age in range(9000):
    print(f"Daily,{last_monday - timedelta(days=age)},Episode")
for show in range(500):
    for age in range(200):
        print(f"Weekly {show},{last_monday - timedelta(weeks=age)},Episode")
END

"$PROGRAM" labels feeds.csv --on 2026-12-28 > labels
test "$(grep -c 'Weekly on Mondays  2027-01-04$' labels)" -eq 500
grep -q '^Daily .* Daily  *2026-12-29$' labels

# Each version is right from its first prediction on. The old one starts on a show's third release
# day, and the new one on a weekly show's sixth and a daily show's 22nd.
"$PROGRAM" score feeds.csv --on 2026-12-28 | tr -s ' ' > scores
grep -qx 'All shows 108499 107497 0 105978 0 105978 0.0 0.0' scores
