// The report, and the options that choose its time and its tables.
import server/scenarios { CommandResult, start_command }
import ../main { example, example_report, file_options, refused }

test "the example gives its report, and exits with 1" with scenarios {
  expect example().run() == CommandResult { exit_code: 1, stdout: example_report.utf8_lossy() }
}

test "later logs can fix everything, and --at looks back before them" with scenarios {
  files = example()
    .with_file("packages2", "2026-03-08T00:00:00Z remove libxml2\n")
    .with_file("processes2", "2026-03-09T00:00:00Z reboot\n")
  options = "--packages packages2 --processes processes2"

  latest = files.run(options)
  expect latest.exit_code == 0 and latest.stderr == ""
  expect latest.stdout.starts_with("Fixed as of 2026-03-09T00:00:00Z: 3 of 3 advisories\n")

  earlier = files.run("{options} --at 2026-03-09T00:30:00+01:00")
  expect earlier.exit_code == 1
  expect earlier.stdout.starts_with("Fixed as of 2026-03-08T23:30:00Z: 2 of 3 advisories\n")
}

test "--copies lists what every process held at that time" with scenarios {
  run = example().run("--copies --at 2026-03-03T10:01:00Z")
  expect run.stdout.cut_text("Copies held by ").1 == """
    4 running processes

      PID  SERVICE  PROGRAM  LIBRARY  HOLDS
      400  web      nginx    libssl3  3.0.9-1
      400  web      nginx    zlib1g   1:1.2.13-2
      401  web      nginx    libssl3  3.0.9-1
      401  web      nginx    zlib1g   1:1.2.13-2
      410  ssh      sshd     libssl3  3.0.9-1
      410  ssh      sshd     zlib1g   1:1.2.13-2
      900  mail     postfix  libssl3  3.0.14-1

    """
}

test "--at takes the same range of times as the logs do" with scenarios {
  for at in ["0000-01-01T00:00:00Z", "9999-12-31T23:59:59.999999Z"] {
    expect example().run("--at {at}").stdout.starts_with("Fixed as of {at}: ")
  }

  for at in [
    "0000-01-01T00:00:00+23:59", "0000-01-01T00:00:59.9999+00:01", "9999-12-31T23:59:59-23:59",
  ] {
    expect example().run("--at {at}")
      == refused("--at: must be in the years 0 to 9999, in UTC (see --help)")
  }
}

test "a reader that goes away ends the tool with 141" with scenarios {
  example().on_new_machine(() => {
    process = start_command(file_options)
    process.close_output()
    expect process.wait_for_exit(1m) == 141
  })
}
