#!/bin/sh
# Runs the built program on inputs that are large in different ways: in holdouts, in reboots, in
# services and in a program's lines.
set -e
. "$(dirname "$0")/helpers.sh"

# Half a million records leave 100,000 holdouts until a reboot.
echo 'A 2026-01-02T00:00:00Z ssl 2' > advisories
echo 'server ssl' > programs
printf '%s\n' '2026-01-01T00:00:00Z install ssl 1' '2026-01-03T00:00:00Z upgrade ssl 2' > packages
awk 'BEGIN {
  print "2026-01-01T08:00:00Z start 1 server"
  for (pid = 1; pid < 300000; pid++) {
    print "2026-01-04T00:00:00Z fork", pid, pid + 1
    if (pid <= 200000) print "2026-01-04T00:00:00Z exit", pid
  }
  print "2026-01-09T00:00:00Z reboot"
}' > processes
set -- --advisories advisories --programs programs --packages packages --processes processes

expect_exit 1 "$PROGRAM" "$@" --at 2026-01-05T00:00:00Z
grep -q 'server   2d so far           old copy in 100,000 processes' out
test "$(grep -c '2026-01-04T00:00:00Z  1$' out)" = 100000

expect_exit 1 "$PROGRAM" "$@" --at 2026-01-05T00:00:00Z --plan
test "$(grep '^  Processes' out | wc -w)" = 100001

expect_exit 0 "$PROGRAM" "$@"
grep -q 'server   6d                  fixed at 2026-01-09T00:00:00Z' out

# Each of 100,000 reboots settles one warning, and has to do so without visiting the earlier ones.
awk 'BEGIN {
  for (boot = 0; boot < 100000; boot++) print "2026-01-10T00:00:00Z exit 1\n2026-01-10T00:00:00Z reboot"
}' > reboots
expect_exit 0 "$PROGRAM" "$@" --processes reboots
test "$(grep -c 'process 1 exits' err)" = 100000

# Each of 100,000 services gets a restart, which has to be planned without visiting the others.
echo 'A 2026-01-02T00:00:00Z ssl 3 1d' > advisories
awk 'BEGIN {
  for (pid = 1; pid <= 100000; pid++) print "2026-01-04T00:00:00Z start", pid, "server", "s" pid
}' > processes
expect_exit 1 "$PROGRAM" "$@" --plan
grep -q ': 100,001 steps, 100,001 late$' out
grep -q '^1. Install ssl 3 or later$' out
grep -q '^100001. Restart s99999$' out

# The last of them is put first, and only its installation stays ahead of it.
expect_exit 1 "$PROGRAM" "$@" --first s99999
grep -q ': 100,001 steps, 100,001 late$' out
grep -q '^1. Install ssl 3 or later$' out
grep -q '^2. Restart s99999$' out
grep -q '^3. Restart s1$' out
grep -q '^100001. Restart s99998$' out

# A program's line is given 3,000 times. Its 100,000 starts take under a second, and would take
# minutes if each one loaded its 20 libraries again for every line.
echo 'A 2026-01-02T00:00:00Z lib1 2' > advisories
seq -f '2026-01-01T00:00:00Z install lib%g 2' 20 > packages
awk 'BEGIN {
  for (pid = 1; pid <= 100000; pid++) {
    print "2026-01-04T00:00:00Z start", pid, "server\n2026-01-04T00:00:00Z exit", pid
  }
}' > processes
line="server $(seq -s ' ' -f 'lib%g' 20)"
echo "$line" > programs
"$PROGRAM" "$@" > once
yes "$line" | head -n 3000 > programs
expect_exit 0 timeout 30 "$PROGRAM" "$@"
cmp once out
