#!/bin/sh
# Tests the output and exit codes of the built program, $PROGRAM. It runs in an empty folder.
set -eu
. "$(dirname "$0")/helpers.sh"

echo 'A 2026-01-02T00:00:00Z ssl 2' > advisories
echo 'server ssl' > programs
cat > packages <<END
2026-01-01T00:00:00Z install ssl 1
2026-01-03T00:00:00Z upgrade ssl 2
END
cat > processes <<END
2026-01-01T08:00:00Z start 1 server
2026-01-07T00:00:00Z reboot
END
set -- --advisories advisories --programs programs --packages packages

expect_exit 0 "$PROGRAM" "$@" --processes processes
expect_text out 'Wait for installation  1d'
expect_text out 'Wait for a restart     4d'

expect_exit 1 "$PROGRAM" "$@" --processes processes --at 2026-01-05T00:00:00Z
expect_text out 'A (ssl): patched but still running'

expect_exit 1 "$PROGRAM" "$@" --processes processes --at 2026-01-05T00:00:00Z --plan
expect_text out '1. Restart server'

echo '2026-01-08T00:00:00Z exit 7' > doubtful
expect_exit 4 "$PROGRAM" "$@" --processes processes --processes doubtful
expect_text out 'A (ssl): fixed'
expect_text err "process 7 exits, but wasn't known to be running"

expect_exit 2 "$PROGRAM" "$@" --processes missing
expect_text err 'no such file or folder'

if [ -w /dev/full ]; then
  expect_exit 3 sh -c '"$@" > /dev/full' sh "$PROGRAM" "$@" --processes processes
  expect_text err 'the report is incomplete'
  expect_exit 3 sh -c '"$@" > /dev/full' sh "$PROGRAM" "$@" --processes processes --plan
  expect_exit 3 sh -c '"$@" > /dev/full' sh "$PROGRAM" "$@" --processes doubtful --processes processes

  # A warning that can't be printed still counts, and doesn't cost the report.
  expect_exit 4 sh -c '"$@" 2> /dev/full' sh "$PROGRAM" "$@" --processes doubtful --processes processes
  expect_text out 'A (ssl): fixed'
fi

expect_exit 0 "$PROGRAM" --help
expect_text out usage
expect_text out '4 if every advisory reads as fixed'
expect_text out --plan
expect_text out '--first SERVICE'
expect_text out DEADLINE
