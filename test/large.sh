#!/bin/sh
# Runs 30 stations over 30 years. The first 24 years are still, which is the fit's slowest case.
# Then ten stations swell, and sink every 100 days.
set -eu

awk 'BEGIN {
  print "station,date,up_mm"
  split("31 28 31 30 31 30 31 31 30 31 30 31", days_in)
  n = 0
  for (year = 1996; year < 2026; year++)
    for (month = 1; month <= 12; month++)
      for (day = 1; day <= days_in[month] + (month == 2 && year % 4 == 0); day++) {
        height = n > 9000 ? 4 * ((n - 9000) % 100) : 0
        for (s = 0; s < 30; s++) {
          # A generator of our own gives every awk the same noise.
          noise = 0
          for (i = 0; i < 3; i++) {
            seed = ((seed ? seed : 1) * 16807) % 2147483647
            noise += 7 * seed / 2147483647
          }
          share = s < 10 ? 1 - s / 10 : 0
          printf "S%d,%d-%02d-%02d,%.1f\n", s, year, month, day, height * share + noise
        }
        n++
      }
}' > positions
echo station,date,event > log

"$PROGRAM" positions log > catalog
test "$(grep -c '^pause' catalog)" = 1
test "$(grep -c '^swelling' catalog)" = 20
test "$(grep -c '^sinking' catalog)" = 19
grep -q '^sinking  *2020-11-30  *2020-11-30 ' catalog

# Only the newest sinking is left, and like the others it takes 99 days to refill, give or take one.
"$PROGRAM" positions log --outlook > outlook
test "$(grep -c '^20' outlook)" = 11
grep -q '^2025-11-04  *ground .* +2.4  2026-02-1[012]$' outlook

# S29 stands still, so the same sinkings are found from there.
"$PROGRAM" positions log --reference S29 > measured
test "$(grep -c S29 measured)" = 0
test "$(awk '/^sinking/ { print $2 }' measured)" = "$(awk '/^sinking/ { print $2 }' catalog)"
