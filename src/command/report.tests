// The report, and the options that choose its time and its tables.
import server/scenarios { CommandResult, start_command }
import ../main {
  Files, example, example_report, file_options, on_new_machine, patched_on_the_3rd, refused,
}

test "the example gives its report, and exits with 1" with scenarios {
  expect example().run() == CommandResult { exit_code: 1, stdout: example_report.utf8_lossy() }
}

test "after a rollback, holdouts are still listed, and a stopped service isn't fixed"
    with scenarios {
  run = Files {
    advisories: "ADV-1 2026-03-02T00:00:00Z ssl 2\nADV-2 2026-03-02T00:00:00Z zlib 1.3\n",
    programs: "nginx ssl zlib\npostfix ssl\n",
    packages: """
      2026-03-01T00:00:00Z install ssl 1
      2026-03-01T00:00:00Z install zlib 1.2
      2026-03-03T00:00:00Z upgrade ssl 2
      2026-03-03T00:00:00Z upgrade zlib 1.3
      2026-03-05T00:00:00Z rollback ssl 1

      """,
    processes: """
      2026-03-01T01:00:00Z reboot
      2026-03-01T02:00:00Z start 400 nginx web
      2026-03-01T02:00:00Z start 420 postfix mail
      2026-03-04T00:00:00Z exit 420
      2026-03-04T12:00:00Z fork 400 401

      """,
  }.run("--at 2026-03-06T00:00:00Z")

  expect run.exit_code == 1 and run.stderr == ""
  expect run.stdout == """
    Fixed as of 2026-03-06T00:00:00Z: 0 of 2 advisories

    ADV-1 (ssl): fix not installed
      Published              2026-03-02T00:00:00Z
      Fixed in               2
      On disk                1
      Wait for installation  2d so far
      Wait for a restart     2d so far

      WHEN                  EVENT        RESULT
      2026-03-03T00:00:00Z  2 installed  patched but still running
      2026-03-05T00:00:00Z  1 installed  fix not installed

      SERVICE  WAIT FOR A RESTART  STATE
      mail     1d                  would load the old copy again
      web      2d so far           old copy in 2 processes

      HOLDOUT  SERVICE  PROGRAM  STARTED               HOLDS
      400      web      nginx    2026-03-01T02:00:00Z  1
      401      web      nginx    2026-03-04T12:00:00Z  1

    ADV-2 (zlib): patched but still running
      Published              2026-03-02T00:00:00Z
      Fixed in               1.3
      On disk                1.3
      Wait for installation  1d
      Wait for a restart     3d so far

      WHEN                  EVENT          RESULT
      2026-03-03T00:00:00Z  1.3 installed  patched but still running

      SERVICE  WAIT FOR A RESTART  STATE
      web      3d so far           old copy in 2 processes

      HOLDOUT  SERVICE  PROGRAM  STARTED               HOLDS
      400      web      nginx    2026-03-01T02:00:00Z  1.2
      401      web      nginx    2026-03-04T12:00:00Z  1.2

    """
}

test "only a reload that names the library ends the wait, and a reload can add a library"
    with scenarios {
  var files = patched_on_the_3rd("""
    2026-03-01T01:00:00Z reboot
    2026-03-01T02:00:00Z start 400 nginx web
    2026-03-03T01:00:00Z reload 400
    2026-03-03T02:00:00Z reload 400 zlib
    2026-03-03T06:00:00Z reload 400 ssl

    """)
  files.packages = "2026-03-01T00:00:00Z install zlib 1.2\n{files.packages}"

  run = files.run("--copies")
  expect run.exit_code == 0 and run.stderr == ""
  expect run.stdout == """
    Fixed as of 2026-03-03T06:00:00Z: 1 of 1 advisory

    ADV-1 (ssl): fixed
      Published              2026-03-02T00:00:00Z
      Fixed in               2
      On disk                2
      Wait for installation  1d
      Wait for a restart     6h

      WHEN                  EVENT                 RESULT
      2026-03-03T00:00:00Z  2 installed           patched but still running
      2026-03-03T06:00:00Z  process 400 reloaded  fixed

      SERVICE  WAIT FOR A RESTART  STATE
      web      6h                  fixed at 2026-03-03T06:00:00Z

    Copies held by 1 running process

      PID  SERVICE  PROGRAM  LIBRARY  HOLDS
      400  web      nginx    ssl      2
      400  web      nginx    zlib     1.2

    """
}

test "times are printed in UTC with their fractions, and a short wait isn't called 0s"
    with scenarios {
  var files = patched_on_the_3rd("""
    2026-03-01T01:00:00Z reboot
    2026-03-01T02:00:00Z start 400 nginx web
    2026-03-03T01:00:01+01:00 exit 400

    """)
  files.packages = "2026-03-01T00:00:00Z install ssl 1\n2026-03-03T00:00:00.25Z upgrade ssl 2\n"

  run = files.run()
  expect run.exit_code == 0 and run.stderr == ""
  expect run.stdout == """
    Fixed as of 2026-03-03T00:00:01Z: 1 of 1 advisory

    ADV-1 (ssl): fixed
      Published              2026-03-02T00:00:00Z
      Fixed in               2
      On disk                2
      Wait for installation  1d
      Wait for a restart     under 1s

      WHEN                     EVENT               RESULT
      2026-03-03T00:00:00.25Z  2 installed         patched but still running
      2026-03-03T00:00:01Z     process 400 exited  fixed

      SERVICE  WAIT FOR A RESTART  STATE
      web      under 1s            fixed at 2026-03-03T00:00:01Z

    """
}

test "later logs can fix everything, and --at looks back before them" with scenarios {
  files = example()
    .with_file("packages2", "2026-03-08T00:00:00Z remove libxml2\n")
    .with_file("processes2", "2026-03-09T00:00:00Z reboot\n")
  options = "--packages packages2 --processes processes2"

  latest = files.run(options)
  expect latest.exit_code == 0 and latest.stderr == ""
  expect latest.stdout.starts_with("Fixed as of 2026-03-09T00:00:00Z: 3 of 3 advisories\n")

  earlier = files.run("{options} --at 2026-03-09T00:30:00+01:00")
  expect earlier.exit_code == 1
  expect earlier.stdout.starts_with("Fixed as of 2026-03-08T23:30:00Z: 2 of 3 advisories\n")
}

test "--copies lists what every process held at that time" with scenarios {
  run = example().run("--copies --at 2026-03-03T10:01:00Z")
  expect run.stdout.cut_text("Copies held by ").1 == """
    4 running processes

      PID  SERVICE  PROGRAM  LIBRARY  HOLDS
      400  web      nginx    libssl3  3.0.9-1
      400  web      nginx    zlib1g   1:1.2.13-2
      401  web      nginx    libssl3  3.0.9-1
      401  web      nginx    zlib1g   1:1.2.13-2
      410  ssh      sshd     libssl3  3.0.9-1
      410  ssh      sshd     zlib1g   1:1.2.13-2
      900  mail     postfix  libssl3  3.0.14-1

    """
}

test "--at takes the same range of times as the logs do" with scenarios {
  for at in ["0000-01-01T00:00:00Z", "9999-12-31T23:59:59.999999Z"] {
    expect example().run("--at {at}").stdout.starts_with("Fixed as of {at}: ")
  }

  for at in [
    "0000-01-01T00:00:00+23:59", "0000-01-01T00:00:59.9999+00:01", "9999-12-31T23:59:59-23:59",
  ] {
    expect example().run("--at {at}")
      == refused("--at: must be in the years 0 to 9999, in UTC (see --help)")
  }
}

test "a reader that goes away ends the tool with 141" with scenarios {
  on_new_machine(() => {
    example().write()
    process = start_command(file_options)
    process.close_output()
    expect process.wait_for_exit(1m) == 141
  })
}
