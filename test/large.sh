#!/bin/sh
# Runs large inputs through the built program, $PROGRAM.
set -eu

# Prints 200,000 reports. `link` and `road` are awk expressions in the report's number, i.
reports() {
  link=$1 road=$2
  awk "BEGIN { for (i = 0; i < 200000; i++) print i, $road, $link }" | awk '{
    printf "{\"id\":\"%d\",\"source\":\"s%d\",\"rating\":\"A\",\"claim\":\"blocked\",", $1, $1
    printf "\"observed_at\":\"2027-01-08T%02d:00:00Z\",\"repeats\":[%s],", $1 % 12, ($3 == "" ? "" : "\"" $3 "\"")
    printf "\"place\":{\"kind\":\"road\",\"latitude\":%.3f,\"longitude\":0}}\n", $2 / 500
  }'
}

grade_reports() { "$PROGRAM" --at 2027-01-08T12:00:00Z "$@" > out; }

echo "one chain, and then one circle"
reports '(i ? i - 1 : "")' 0 | grade_reports
grep -qF 'LIKELY (200,000 reports, 1 source; 1 witness counts' out
reports '(i + 1) % 200000' 0 | grade_reports
grep -qF 'LIKELY, on hearsay alone (200,000 reports, 1 source; 0 witnesses count' out

echo "20,000 roads, each with two witnesses and eight reposts"
reports '(i % 10 < 2 ? "" : i - 2)' 'int(i / 10)' | grade_reports
test "$(grep -cF 'CONFIRMED (10 reports, 2 sources; 2 witnesses count' out)" = 20000
reports '(i % 10 < 2 ? "" : i - 2)' 'int(i / 10)' | grade_reports --brief
test "$(grep -c ': blocked, CONFIRMED, 2 witnesses$' out)" = 20000

echo "199,999 unrated callers, 222 m from one who saw it open"
reports '""' '(i ? 1 : 0)' | sed 's/"A"/"F"/; 1s/blocked/open/' | grade_reports
test "$(grep -c '^    nearby ' out)" = 199999
reports '""' '(i ? 1 : 0)' | sed 's/"A"/"F"/; 1s/blocked/open/' | grade_reports --brief
grep -qF 'open, LIKELY, 1 witness; nearby: blocked at Unnamed, 222 m away (199,999 witnesses)' out

echo "199,800 reposts of one link, among 200 open lanes"
reports '(i < 200 ? "" : "url")' 0 | awk 'NR <= 200 {
  sub(/blocked/, "open")
  sub(/"kind"/, "\"name\":\"Lane " NR "\",\"kind\"")
}
NR > 200 { sub(/"kind"/, "\"name\":\"Bridge\",\"kind\"") }
{ print }' | grade_reports --brief
test "$(grep -c '^Lane .*; nearby: blocked at Bridge, 0 m away (hearsay)$' out)" = 200

echo "one road that's blocked and reopened 50,000 times, at 200,000 different moments"
reports '""' 0 | awk -F 'T..:00:00Z' '{
  if (NR % 4 == 3 || NR % 4 == 0) sub(/blocked/, "open", $1)
  printf "%sT09:00:00.%06dZ%s\n", $1, NR, $2
}' | grade_reports --brief
grep -q ': open, CONFIRMED, 2 witnesses$' out

echo "10,000 findings about the 20,000 roads, whose places all reach 5 km"
awk 'BEGIN {
  for (i = 0; i < 3000; i++) printf "{\"source\":\"s%d\",\"also\":[\"s%d\"]}\n", i * 10, i * 10 + 1
  for (i = 3000; i < 6000; i++) printf "{\"retract\":\"%d\",\"reason\":\"false\"}\n", i * 10
  for (i = 6000; i < 10000; i++) {
    printf "{\"place\":{\"kind\":\"road\",\"name\":\"Road %d\",", i
    printf "\"latitude\":%.3f,\"longitude\":0},\"meters\":5000}\n", i / 500
  }
}' > findings
reports '(i % 10 < 2 ? "" : i - 2)' 'int(i / 10)' | grade_reports --findings findings
test "$(grep -cF 'LIKELY (10 reports, 1 source; 1 witness counts' out)" = 3000
test "$(grep -c '^Retracted ' out)" = 3000
test "$(grep -c '^  blocked at Unnamed, from ' out)" = 15000
test "$(grep -c '^Road ' out)" = 4000

echo "10,000 retractions along one chain"
awk 'BEGIN { for (i = 0; i < 10000; i++) printf "{\"retract\":\"%d\",\"reason\":\"false\"}\n", i }' > findings
reports '(i ? i - 1 : "")' 0 | grade_reports --findings findings
test "$(grep -c '^  blocked at Unnamed, from ' out)" = 200000
