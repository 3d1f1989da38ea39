#!/bin/sh
# Runs the built program, $PROGRAM, on the real clock, the README's examples and very long logs.
set -e

project=$(cd "$(dirname "$0")/.." && pwd)
readme=$project/README.md
scratch=$(mktemp -d)
trap 'rm -rf "$scratch"' EXIT
cd "$scratch"

cat > requirements.json <<'END'
[{"name": "CPA", "start": "1970-01-01", "cycle_months": 12, "hours": 2000,
  "minimums": {"ethics": 100}, "caps": {"online": 900}, "carryover": 50, "grace_days": 30}]
END
echo 'date,title,hours,format,subjects,credentials' > courses.csv

# With no --on, the date is the local one. These two zones never share a date.
for zone in WEST+12 EAST-14; do
  before=$(TZ=$zone date +%F)
  TZ=$zone "$PROGRAM" requirements.json courses.csv > out
  after=$(TZ=$zone date +%F)
  grep -qx -e "As of $before" -e "As of $after" out
done
grep -qx 'CPA: lapsed' out

# A report that can't be written, as on a full disk, has an exit code of its own.
status=0
"$PROGRAM" requirements.json courses.csv --on 1970-06-01 > /dev/full 2> errors || status=$?
test "$status" = 3
grep -q '^upkeep: the report is incomplete:' errors

# The README's first command prints what's shown under it.
sed -n '/^    \$ out\/upkeep /,/^[^ ]/p' "$readme" | sed '$d' | sed '$d; s/^    //' > shown
arguments=$(sed -n '1s/^\$ out\/upkeep //p' shown)
(cd "$project" && "$PROGRAM" $arguments) > out
sed 1d shown | diff - out

# The README's short first cycle and change of rules get the report that it shows.
block() { sed -n '/^```'"$1"'$/,/^```$/{/^```/!p;}' "$readme"; }
block json > changing.json
cat courses.csv - > few.csv <<'END'
2024-12-31,Tax,10,live,tax,
2025-03-01,Ethics,2,live,ethics,
2025-06-01,Tax,18,live,tax,
END
"$PROGRAM" changing.json few.csv --on 2026-07-01 > out
block text | diff - out

# The README's pair of rows gives each board its own hours.
block csv > pair.csv
cat > boards.json <<'END'
[{"name": "CPA", "start": "2025-01-01", "cycle_months": 12, "hours": 20},
 {"name": "Bar", "start": "2025-01-01", "cycle_months": 24, "hours": 12}]
END
"$PROGRAM" boards.json pair.csv --on 2025-06-01 --details > out
test "$(grep -e needs -e 'not counted' out)" = "    needs 14 h in any subject
    needs 7 h in any subject"

# The same course has 100,000 more rows, each for a board of its own. Bar has none this time.
grep -v Bar pair.csv > rows.csv
awk 'BEGIN {
  for (n = 0; n < 100000; n++) printf "2025-03-01,Tax forum,%d,live,,Board %d\n", n % 9 + 1, n
}' >> rows.csv
"$PROGRAM" boards.json rows.csv --on 2025-06-01 --details > out
grep -qx '    needs 14 h in any subject' out
test "$(grep -c ' not approved ' out)" = 100001
grep ' not approved ' out | sort -c

echo '2025-03-01,Tax forum,1,live,,Bar;board 0' >> rows.csv
status=0
"$PROGRAM" boards.json rows.csv --on 2025-06-01 > out 2> errors || status=$?
test "$status" = 1
test ! -s out
grep -qx 'upkeep: in the log: Tax forum is logged twice on 2025-03-01' errors

# 1970 has no courses. Each of the next 50 years has exactly 2,000 hours in 2,000 courses, so each
# one pays for the year before it and is left empty.
awk 'BEGIN {
  for (year = 1971; year <= 2020; year++)
    for (n = 0; n < 2000; n++)
      printf "%d-%02d-%02d,Course %d,1,%s,%s,\n", year, n % 12 + 1, n % 28 + 1, n,
        n % 3 ? "live" : "online", n % 10 ? "tax" : "ethics;tax"
}' >> courses.csv
"$PROGRAM" requirements.json courses.csv --on 2020-12-31 --details > out
grep -qx 'CPA: current' out
test "$(grep -c ': made up on ' out)" = 50
test "$(grep -c ' 1 h of make-up ' out)" = 100000
grep -qx '    needs 100 h in ethics, 1900 h in any subject' out

# With 55 years of grace, every cycle chooses among all of the later courses.
sed 's/"grace_days": 30/"grace_days": 20000/' requirements.json > long_grace.json
"$PROGRAM" long_grace.json courses.csv --on 2020-12-31 > out
grep -qx 'CPA: current' out
test "$(grep -c ': made up on ' out)" = 50
grep -q '^    check again ' out

# Every month from 1971 to 9000 is a cycle with a change and an exception of its own. Each month of
# the log has at least 166 hours.
awk 'BEGIN {
  printf "[{\"name\": \"CPA\", \"start\": \"1971-01-01\", \"cycle_months\": 1, \"hours\": 1,"
  printf "\"formats\": [\"live\"], \"changes\": ["
  for (n = 0; n < 84360; n++)
    printf "%s{\"from\": \"%d-%02d-01\", \"caps\": {\"online\": %d}}", n ? ", " : "",
      1971 + n / 12, n % 12 + 1, 200 + n % 7
  printf "], \"exceptions\": ["
  for (n = 0; n < 84360; n++)
    printf "%s{\"cycle\": \"%d-%02d-01\", \"hours\": %d}", n ? ", " : "",
      1971 + n / 12, n % 12 + 1, 155 + n % 12
  print "]}]"
}' > monthly.json
"$PROGRAM" monthly.json courses.csv --on 2020-12-31 > out
test "$(grep -c ': met$' out)" = 600
test "$(grep -cx '    requires 166 h' out)" = 50

# Each of 2,000 formats has a cap of one hour, and two courses to choose from.
awk 'BEGIN {
  printf "[{\"name\": \"CPA\", \"start\": \"1970-01-01\", \"cycle_months\": 12, \"hours\": 2000,"
  printf "\"minimums\": {\"ethics\": 100}, \"grace_days\": 30, \"caps\": {"
  for (n = 0; n < 2000; n++) printf "%s\"format %d\": 1", n ? ", " : "", n
  print "}}]"
}' > many_caps.json
awk 'BEGIN {
  print "date,title,hours,format,subjects,credentials"
  for (n = 0; n < 4000; n++)
    printf "1971-01-%02d,Course %d,1,format %d,%s,\n", n % 28 + 1, n, n / 2, n % 20 ? "tax" : "ethics"
}' > many_formats.csv
"$PROGRAM" many_caps.json many_formats.csv --on 1971-12-31 > out
grep -qx 'CPA: current' out
grep -q '^  1970-01-01 to 1970-12-31: made up on ' out

# Every month of the calendar is a short cycle that accepts 20 subjects, and all but the first have
# a warning.
awk 'BEGIN {
  printf "[{\"name\": \"CPA\", \"start\": \"0001-01-01\", \"cycle_months\": 1, \"hours\": 2,"
  printf "\"subjects\": ["
  for (n = 29; n >= 10; n--) printf "%s\"Subject %d\"", n < 29 ? ", " : "", n
  print "]}]"
}' > every_month.json
head -n 1 courses.csv > none.csv
"$PROGRAM" every_month.json none.csv --on 9998-12-31 > out
test "$(grep -c '^    subjects accepted: Subject 10, Subject 11, ' out)" = 119976
test "$(grep -c '^    check again whenever ' out)" = 119975

# All 100,000 rows have a harmless comma, and then one more has a comma that hides a subject.
sed 's/,tax,$/,"wills, trusts",/; s/,ethics;tax,$/,"ethics;wills, trusts",/' courses.csv > commas.csv
"$PROGRAM" requirements.json commas.csv --on 2020-12-31 > out
grep -qx 'CPA: current' out

echo '2020-12-31,Forum,1,live,"tax, ethics",' >> commas.csv
status=0
"$PROGRAM" requirements.json commas.csv --on 2020-12-31 > out 2> errors || status=$?
test "$status" = 1
test ! -s out
grep -q 'Forum on 2020-12-31 lists "tax, ethics" as one name: separate names with ;$' errors
