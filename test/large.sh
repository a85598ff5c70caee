#!/bin/sh
# Runs both commands on a large directory, in which one show has run daily for 25 years.
set -eu

python3 - > feeds.csv <<'END'
from datetime import date, timedelta

print("show,published,title")
last_monday = date(2026, 12, 28)
for age in range(9000):
    print(f"Daily,{last_monday - timedelta(days=age)},Episode")
for show in range(500):
    for age in range(200):
        print(f"Weekly {show},{last_monday - timedelta(weeks=age)},Episode")
END

"$PROGRAM" labels feeds.csv --on 2026-12-28 > labels
test "$(grep -c 'Weekly on Mondays  2027-01-04$' labels)" -eq 500
grep -q '^Daily .* Daily  *2026-12-29$' labels

# Each version is right from its first prediction on. The old one starts on a show's third release
# day, and the new one on a weekly show's sixth and a daily show's 22nd.
"$PROGRAM" score feeds.csv --on 2026-12-28 | tr -s ' ' > scores
grep -qx 'All shows 108499 107497 0 105978 0 105978 0.0 0.0' scores

# This show is only weekly by way of every earlier break, since it posts two extras in each.
python3 - > breaks.csv <<'END'
from datetime import date, timedelta

print("show,published,title")
first_monday = date(1, 1, 1)
for week in range(6):
    print(f"Breaks,{first_monday + timedelta(weeks=week)},Episode")
for week in range(9, 521_000, 6):
    for offset in (-12, -3, 0, 7, 14):
        print(f"Breaks,{first_monday + timedelta(weeks=week, days=offset)},Episode")
END

"$PROGRAM" labels breaks.csv --on "$(tail -n 1 breaks.csv | cut -d , -f 2)" > labels
grep -q '^Breaks .* Weekly on Mondays' labels
