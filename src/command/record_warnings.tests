// The warnings about records that are missing, or whose order is in doubt.
import server/scenarios { CommandResult }
import ../main {
  Files, early_start, example, example_report, fixed_by_reboot, fixed_on_install, maybe_renamed,
  patched_on_the_3rd, ssl_fix,
}

// Logs of 2 March 2026, whose lines are given without the date. ssl's advisory is published at
// 09:00, and version 2 fixes it.
fn on_one_day(package_lines: [Str], process_lines: [Str]) -> Files {
  Files {
    advisories: "A 2026-03-02T09:00:00Z ssl 2\n",
    programs: "server ssl\n",
    packages: package_lines.map(line => "2026-03-02T{line}\n").join(""),
    processes: process_lines.map(line => "2026-03-02T{line}\n").join(""),
  }
}

// Missing records

test "a warning goes to standard error, and the report is still made" with scenarios {
  files = example().with_file("more", "2026-03-07T18:00:00Z exit 7\n")
  expect files.run("--processes more") == CommandResult {
    exit_code: 1,
    stdout: example_report.utf8_lossy(),
    stderr: "holdouts: warning: more:1: process 7 exits, but wasn't known to be running\n",
  }
}

test "a fork that reuses a holdout's id ends it, and gives 4" with scenarios {
  run = patched_on_the_3rd("""
    2026-03-01T01:00:00Z reboot
    2026-03-01T02:00:00Z start 400 nginx web
    2026-03-04T00:00:00Z start 500 nginx web
    2026-03-04T06:00:00Z fork 500 400

    """)
    .run()

  expect run.exit_code == 4
  expect run.stderr
    == "holdouts: warning: processes:4: id 400 is reused, so its earlier process is taken to end here\n"
  expect run.stdout == """
    Fixed as of 2026-03-04T06:00:00Z: 1 of 1 advisory

    ADV-1 (ssl): fixed
      Published              2026-03-02T00:00:00Z
      Fixed in               2
      On disk                2
      Wait for installation  1d
      Wait for a restart     1d 6h

      WHEN                  EVENT                   RESULT
      2026-03-03T00:00:00Z  2 installed             patched but still running
      2026-03-04T06:00:00Z  process 500 forked 400  fixed

      SERVICE  WAIT FOR A RESTART  STATE
      web      1d 6h               fixed at 2026-03-04T06:00:00Z

    """
}

test "warnings that a reboot has settled are printed, and give 0" with scenarios {
  late = """
    2026-03-04T00:00:00Z exit 77
    2026-03-04T01:00:00Z reboot
    2026-03-04T01:01:00Z start 400 nginx web

    """
  run = Files { processes: late }.run()
  expect run.exit_code == 0 and run.stdout == fixed_on_install("2026-03-04T01:01:00Z")
  expect run.stderr.contains("before the process logs begin")
  expect run.stderr.contains("process 77 exits")
}

// Logs that begin late, or are out of order

test "package logs that begin late, or are out of order, are warned of" with scenarios {
  reboot: List<Str> = ["12:00:00Z reboot"]
  expect on_one_day(["09:00:00Z install ssl 2"], reboot).run().stderr == ""
  expect on_one_day(["09:00:01Z install ssl 2"], reboot)
    .run().stderr
    .contains("the package logs don't mention ssl before A was published")
  expect on_one_day(["10:00:00Z upgrade ssl 2", "08:00:00Z install ssl 1"], reboot)
    .run().stderr
    .contains("packages:2: time goes backward here")
}

test "a reboot doesn't settle the warning that records are out of order" with scenarios {
  files = patched_on_the_3rd("""
    2026-03-01T02:00:00Z start 400 nginx web
    2026-03-01T01:00:00Z reboot
    2026-03-05T00:00:00Z reboot

    """)
  expect files.run() == CommandResult {
    exit_code: 4,
    stdout: fixed_by_reboot,
    stderr: "holdouts: warning: processes:2: time goes backward here, so the records were sorted by time\n",
  }
}

test "warnings that an unknown version counts as old are printed, and give 0" with scenarios {
  run = Files { packages: ssl_fix }.run()
  expect run.exit_code == 0
  expect run.stdout.contains("  web      1h                  fixed at 2026-03-03T07:00:00Z\n")
  expect run.stderr.contains("so it counts as old") and run.stderr.contains("copies count as old")
}

test "process logs that begin after the fix, or after the report's time, are warned of"
    with scenarios {
  files = on_one_day(["08:00:00Z install ssl 1", "10:00:00Z upgrade ssl 2"], ["12:00:00Z reboot"])
  expect files.run().stderr
    == "holdouts: warning: packages:2: the fix for A comes before the process logs "
      + "begin, so its wait for a restart may be too short\n"
  expect files.run("--at 2026-03-02T11:00:00Z").stderr
    == "holdouts: warning: the process logs begin after the report's time, so they show no holdouts\n"
}

test "process logs that begin after the fix give 4, though they have a reboot after --at"
    with scenarios {
  late = "2026-03-04T01:00:00Z start 400 nginx web\n2026-03-06T00:00:00Z reboot\n"
  run = Files { processes: late }.run("--at 2026-03-05T00:00:00Z")
  expect run.exit_code == 4 and run.stderr.contains("before the process logs begin")
  expect run.stdout == fixed_on_install("2026-03-05T00:00:00Z")
}

test "process logs that begin after the report's time give 4" with scenarios {
  run = Files { processes: "2026-03-06T00:00:00Z reboot\n" }.run("--at 2026-03-05T00:00:00Z")
  expect run.exit_code == 4 and run.stderr.contains("begin after the report's time")
  expect run.stdout == fixed_on_install("2026-03-05T00:00:00Z")
}

// A library that's loaded in the second that it changes

test "a microsecond decides which copy a process gets, whatever the offsets" with scenarios {
  // Both are in the second of the change, so the one that reads as fixed is in doubt.
  (started, exit_code) = each(("11:00:00.499999+01:00", 1), ("09:00:00.500001-01:00", 4))
  files = on_one_day(
    ["08:00:00Z install ssl 1", "10:00:00.5Z upgrade ssl 2"],
    ["{started} start 1 server"],
  )
  expect files.run().exit_code == exit_code
}

test "a start is warned of for the rest of the second in which its library changed" with scenarios {
  (change, other_warnings) = each(
    ("10:00:00Z upgrade ssl 2", ""),
    (
      "10:00:00Z remove ssl",
      "holdouts: warning: processes:2: process 1 loads ssl while it's logged as removed, and is taken to hold no copy\n"
        + maybe_renamed(1, "ssl"),
    ),
  )
  changes: List<Str> = ["08:00:00Z install ssl 1", change]
  expect on_one_day(changes, ["10:00:00.999Z start 1 server"])
    .run().stderr
    .contains("processes:1: process 1 loads ssl in the second that it changed")
  expect on_one_day(changes, ["08:00:00Z reboot", "10:00:01Z start 1 server"]).run().stderr
    == other_warnings
}

test "a start that's logged just before a rollback, in the same second, is warned of"
    with scenarios {
  files = on_one_day(
    ["08:00:00Z install ssl 2", "10:00:00.5Z rollback ssl 1", "11:00:00Z upgrade ssl 2"],
    ["08:00:00Z reboot", "10:00:00Z start 1 server"],
  )
  expect files.run().stderr
    == "holdouts: warning: processes:2: process 1 loads ssl in the second that "
      + "it changed, and is taken to come before the change\n"
}

test "a library that's listed three times for a program gets one warning" with scenarios {
  files = Files {
    programs: "nginx ssl\n".repeat(3),
    processes: "{early_start}2026-03-03T06:00:00Z start 400 nginx web\n",
  }

  expect files.run().stderr
    == "holdouts: warning: processes:3: process 400 loads ssl in the second that it changed, "
      + "and is taken to come after the change\n"
}
