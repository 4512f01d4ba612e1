#!/bin/sh
# Runs the built program, $PROGRAM, on far more than any town would give it.
set -eu

expect_pages_fit() {
  awk '$0 == "\f" { lines = 0; next } ++lines > 64 { exit 1 }' "$1"
}

# 2,000 rounds, and New Year's Day for every year that's allowed.
awk 'BEGIN {
  print "crews work: Mon Tue Wed Thu Fri Sat"
  split("Mon Tue Wed Thu Fri", days)
  for (n = 0; n < 2000; n++) printf "round Route %d: every %s\n", n, days[n % 5 + 1]
  for (year = 1; year <= 9998; year++) printf "holiday %04d-01-01: New Year\n", year
}' > city

for year in 1 2027 9998; do
  "$PROGRAM" city $year > out 2> err
  test "$(grep -c "^Route [0-9]*, $year\$" out)" = 2000
  test "$(wc -l < err)" -eq 1
  grep -q "the only holidays listed for $year are in January" err

  # None of these years has a delay that crosses New Year, so each day is one round's in five.
  test "$(grep -o '[[<][ 0-9][0-9][]>]' out | wc -l)" -eq $((261 * 400))
done

# Crews are off for ten years, and the clerk combines every pickup with the next.
python3 - > closed <<'END'
import datetime
print("crews work: Mon Tue Wed Thu Fri Sat\nround Trash: every Monday")
for days in range(520 * 7):
    print(f"holiday {datetime.date(2027, 1, 4) + datetime.timedelta(days)}: Closed")
END

code=0
"$PROGRAM" closed 2027 > out 2> err || code=$?
test $code = 3
grep '^    combine' err >> closed
"$PROGRAM" closed 2036 > out 2> err
test "$(grep -c -- '-> Mon Dec 22: Combined' out)" = 520
expect_pages_fit out

# Rules take every day that crews work, so each pickup in all 9,998 years is a question.
python3 - > never <<'END'
import calendar
print("crews work: Mon\nround Trash: every Monday")
for month in calendar.month_name[1:]:
    for nth in "first second third fourth last".split():
        print(f"holiday every {nth} Monday in {month}: Closed")
END

test "$("$PROGRAM" never 2027 2>&1 | grep -c '^    combine')" = $(((3651694 + 6) / 7))

# Every date is an observed rule, which gives nearly the most holidays that there can be.
python3 - > daily <<'END'
import datetime
print("crews work: Mon Tue Wed Thu Fri Sat\nround Trash: every Monday")
for days in range(365):
    date = datetime.date(2027, 1, 1) + datetime.timedelta(days)
    print(f"holiday every {date:%b %d} observed next free weekday: Closed")
END

# February 29, 2028 is a Tuesday, and the only free weekday in its week.
"$PROGRAM" daily 2028 --holidays > out
test "$(wc -l < out)" -eq 366
test "$(grep observed out)" = "holiday 2028-02-29: Closed (observed)"

# A round has an extra pickup on every day that it can, for a thousand years.
python3 - > extras <<'END'
import datetime
print("crews work: Mon Tue Wed Thu Fri Sat Sun\nround Trash: every Monday")
for days in range(365_242):
    date = datetime.date(2000, 1, 1) + datetime.timedelta(days)
    if date.weekday() != 0:
        print(f"extra Trash: {date}")
END

"$PROGRAM" extras 2027 > out 2> err
grep -q '^Every Monday, 365 collection days in all$' out
test "$(grep -o '{[ 0-9][0-9]}' out | wc -l)" -eq $((365 - 52))
test "$(grep -c '^  [A-Z][a-z][a-z] [A-Z][a-z][a-z] [0-9]*$' out)" -eq $((365 - 52))

# The list goes on for six more pages. Each adds a form feed, a title, a blank line and a heading.
test "$(grep -c '^Trash, 2027 (continued)$' out)" -eq 6
test "$(sed '1,/^Extra pickups$/d' out | wc -l)" -eq $((365 - 52 + 6 * 4))
expect_pages_fit out
