// The warnings about a library that's logged as removed, and may only have been renamed.
import server/scenarios { CommandResult }
import ../main { Files, early_start, maybe_renamed }

test "a start after its library was renamed gives 4" with scenarios {
  run = Files {
    packages: """
      2026-02-01T00:00:00Z install ssl 3.0.9-1
      2026-02-02T00:00:00Z remove ssl
      2026-02-02T00:00:00Z install sslt64 3.0.9-2

      """,
    processes: "2026-02-01T01:00:00Z reboot\n2026-02-03T01:00:00Z start 300 nginx web\n{early_start}",
  }.run("--at 2026-03-05T00:00:00Z")

  expect run.exit_code == 4 and run.stdout.contains("ADV-1 (ssl): fixed\n")
  expect run.stderr.lines() == [
    "holdouts: warning: processes:2: process 300 loads ssl while it's logged as removed, and is taken to hold no copy",
    "holdouts: warning: processes:4: process 400 loads ssl while it's logged as removed, and is taken to hold no copy",
    maybe_renamed(400, "ssl").trim_end(),
  ]
}

// libssl3 was renamed, and only nginx is still listed with the old name.
fn half_renamed(process_log: Str) -> Files {
  Files {
    advisories: "ADV-1 2026-03-02T00:00:00Z libssl3t64 3.0.14-1\n",
    programs: "nginx libssl3\npostfix libssl3t64\n",
    packages: """
      2026-02-01T00:00:00Z install libssl3 3.0.9-1
      2026-02-20T00:00:00Z remove libssl3
      2026-02-20T00:00:00Z install libssl3t64 3.0.9-2
      2026-03-03T00:00:00Z upgrade libssl3t64 3.0.14-1

      """,
    processes: process_log,
  }
}

fn half_renamed_report(as_of: Str) -> Text {
  """
    Fixed as of {as_of}: 1 of 1 advisory

    ADV-1 (libssl3t64): fixed
      Published              2026-03-02T00:00:00Z
      Fixed in               3.0.14-1
      On disk                3.0.14-1
      Wait for installation  1d
      Wait for a restart     0s

      WHEN                  EVENT               RESULT
      2026-03-03T00:00:00Z  3.0.14-1 installed  fixed

    """
}

test "a half-finished rename gives 4, if a process started after it" with scenarios {
  files = half_renamed("2026-03-01T08:00:00Z reboot\n2026-03-01T08:00:01Z start 400 nginx web\n")
  expect files.run() == CommandResult {
    exit_code: 4,
    stdout: half_renamed_report("2026-03-03T00:00:00Z"),
    stderr: maybe_renamed(400, "libssl3"),
  }
}

test "a half-finished rename gives 4 until a process from before it has ended" with scenarios {
  var files = half_renamed("""
    2026-02-10T08:00:00Z reboot
    2026-02-10T08:00:01Z start 400 nginx web
    2026-03-04T00:00:00Z start 420 postfix mail

    """)
  in_doubt = CommandResult {
    exit_code: 4,
    stdout: half_renamed_report("2026-03-04T00:00:00Z"),
    stderr: maybe_renamed(400, "libssl3"),
  }

  expect files.run() == in_doubt

  files.processes += "2026-03-05T00:00:00Z exit 400\n"
  expect files.run()
    == CommandResult { exit_code: 0, stdout: half_renamed_report("2026-03-05T00:00:00Z") }
  expect files.run("--at 2026-03-04T00:00:00Z") == in_doubt
}
