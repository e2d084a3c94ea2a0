// Deadlines and --plan.
import server/scenarios { CommandResult }
import ../main { Files, early_start, fixed_on_install }

test "a plan asks for the highest fix, and only restarts the services that have a holdout"
    with scenarios {
  run = Files {
    advisories: """
      ADV-9 2026-03-02T09:00:00Z ssl 3.0.14-1
      ADV-10 2026-03-02T09:00:00Z zlib 1.3
      ADV-11 2026-03-04T00:00:00Z xml 2.9
      ADV-12 2026-03-05T00:00:00Z xml 2.10
      ADV-13 2026-03-05T00:00:00Z xml 2.10-0
      ADV-14 2026-03-01T12:00:00Z xml 2.8

      """,
    programs: """
      nginx ssl zlib
      postfix ssl
      indexer xml

      """,
    packages: """
      2026-03-01T00:00:00Z install ssl 3.0.9-1
      2026-03-01T00:00:00Z install zlib 1.2
      2026-03-01T00:00:00Z install xml 2.8
      2026-03-03T06:00:00Z upgrade ssl 3.0.14-1
      2026-03-03T06:00:00Z upgrade zlib 1.3

      """,
    processes: """
      2026-03-01T01:00:00Z reboot
      2026-03-01T01:01:00Z start 400 nginx web
      2026-03-01T01:01:00Z start 420 postfix mail
      2026-03-03T07:00:00Z fork 400 1250
      2026-03-06T00:00:00Z start 420 postfix

      """,
  }.run("--plan")

  expect run.exit_code == 1
  expect run.stdout == """
    Plan as of 2026-03-06T00:00:00Z: 2 steps, 0 late

    1. Install xml 2.10 or later
      Due         none
      Advisories  ADV-11 ADV-12 ADV-13
      On disk     2.8

    2. Restart web
      Due         none
      Advisories  ADV-10 ADV-9
      Processes   400 1250

    """
}

test "a plan as of --at is in order of due time, and a step isn't late at its due time"
    with scenarios {
  run = Files {
    advisories: """
      ADV-1 2026-03-02T09:00:00Z ssl 3.0.14-1 48h
      ADV-2 2026-03-02T09:00:00Z xml 2.10 30d
      ADV-3 2026-03-02T09:00:00Z zlib 1.3 7d
      ADV-4 2026-03-02T09:00:00Z png 1.7

      """,
    programs: """
      nginx ssl xml
      postfix ssl
      backup zlib
      thumbs png
      indexer xml

      """,
    packages: """
      2026-03-01T00:00:00Z install ssl 3.0.9-1
      2026-03-01T00:00:00Z install zlib 1.2
      2026-03-01T00:00:00Z install xml 2.8
      2026-03-01T00:00:00Z install png 1.6
      2026-03-03T06:00:00Z upgrade ssl 3.0.14-1
      2026-03-03T06:00:00Z upgrade zlib 1.3
      2026-03-10T00:00:00Z upgrade xml 2.10

      """,
    processes: """
      2026-03-01T01:00:00Z reboot
      2026-03-01T01:01:00Z start 400 nginx web
      2026-03-01T01:01:00Z start 420 postfix mail
      2026-03-01T01:01:00Z start 430 backup
      2026-03-01T01:01:00Z start 440 indexer search
      2026-03-10T01:00:00Z reboot

      """,
  }.run("--plan --at 2026-03-09T09:00:00Z")

  expect run.exit_code == 1
  expect run.stdout == """
    Plan as of 2026-03-09T09:00:00Z: 6 steps, 3 late

    1. Install xml 2.10 or later
      Due         2026-03-04T09:00:00Z, late by 5d
      Advisories  ADV-2
      On disk     2.8

    2. Restart mail
      Due         2026-03-04T09:00:00Z, late by 5d
      Advisories  ADV-1
      Processes   420

    3. Restart web
      Due         2026-03-04T09:00:00Z, late by 5d
      Advisories  ADV-1 ADV-2
      Processes   400
      After       xml

    4. Restart backup
      Due         2026-03-09T09:00:00Z
      Advisories  ADV-3
      Processes   430

    5. Restart search
      Due         2026-04-01T09:00:00Z
      Advisories  ADV-2
      Processes   440
      After       xml

    6. Install png 1.7 or later
      Due         none
      Advisories  ADV-4
      On disk     1.6

    """
}

test "a restart waits for a rolled-back library of any of the service's processes" with scenarios {
  run = Files {
    advisories: """
      ADV-1 2026-03-02T09:00:00Z ssl 3.0.14-1
      ADV-2 2026-03-02T09:00:00Z zlib 1.3 1d

      """,
    programs: """
      nginx zlib
      helper
      postfix ssl

      """,
    packages: """
      2026-03-01T00:00:00Z install ssl 3.0.14-1
      2026-03-01T00:00:00Z install zlib 1.2
      2026-03-03T06:00:00Z upgrade zlib 1.3
      2026-03-03T10:30:00Z rollback ssl 3.0.9-1

      """,
    processes: """
      2026-03-01T01:00:00Z reboot
      2026-03-01T01:01:00Z start 400 nginx web
      2026-03-01T01:01:00Z start 420 postfix mail
      2026-03-01T01:02:00Z fork 400 401
      2026-03-01T01:02:00Z start 401 helper
      2026-03-01T01:03:00Z reload 401 ssl

      """,
  }.run("--plan")

  expect run.exit_code == 1
  expect run.stdout == """
    Plan as of 2026-03-03T10:30:00Z: 2 steps, 2 late

    1. Install ssl 3.0.14-1 or later
      Due         2026-03-03T09:00:00Z, late by 1h 30m
      Advisories  ADV-1
      On disk     3.0.9-1

    2. Restart web
      Due         2026-03-03T09:00:00Z, late by 1h 30m
      Advisories  ADV-2
      Processes   400
      After       ssl

    """
}

test "a plan counts an advisory that isn't published yet, names a removed library, and takes --copies"
    with scenarios {
  run = Files {
    advisories: """
      ADV-1 2026-03-02T09:00:00Z zlib 1.3
      ADV-1 2026-03-20T00:00:00Z ssl 3.0.14-1 0h

      """,
    programs: "nginx ssl zlib\n",
    packages: """
      2026-03-01T00:00:00Z install zlib 1.2
      2026-03-03T06:00:00Z remove zlib

      """,
    processes: """
      2026-03-01T01:00:00Z reboot
      2026-03-01T01:01:00Z start 400 nginx web

      """,
  }.run("--plan --copies")

  expect run.exit_code == 1
  expect run.stdout == """
    Plan as of 2026-03-03T06:00:00Z: 2 steps, 0 late

    1. Install ssl 3.0.14-1 or later
      Due         2026-03-20T00:00:00Z
      Advisories  ADV-1
      On disk     unknown version

    2. Restart web
      Due         2026-03-20T00:00:00Z
      Advisories  ADV-1
      Processes   400
      After       ssl
      Missing     zlib

    Copies held by 1 running process

      PID  SERVICE  PROGRAM  LIBRARY  HOLDS
      400  web      nginx    ssl      unknown version
      400  web      nginx    zlib     1.2

    """
}

test "a plan leaves out processes that have ended or let go, and is late by a second"
    with scenarios {
  run = Files {
    advisories: "ADV-1 2026-03-02T10:00:00+01:00 ssl 3.0.14-1 2d # urgent\n",
    programs: """
      sshd ssl
      postfix ssl
      bash

      """,
    packages: """
      2026-03-01T00:00:00Z install ssl 3.0.9-1
      2026-03-03T06:00:00Z upgrade ssl 3.0.14-1

      """,
    processes: """
      2026-03-01T00:30:00Z start 90 postfix mail
      2026-03-01T01:00:00Z reboot
      2026-03-01T01:01:00Z start 410 sshd ssh
      2026-03-04T07:10:00Z fork 410 1300
      2026-03-04T07:10:00Z fork 1300 1301
      2026-03-04T07:10:00Z start 1301 bash
      2026-03-04T09:00:01Z exit 410
      2026-03-04T09:00:01Z start 1350 sshd ssh

      """,
  }.run("--plan")

  expect run.exit_code == 1
  expect run.stdout == """
    Plan as of 2026-03-04T09:00:01Z: 1 step, 1 late

    1. Restart ssh
      Due         2026-03-04T09:00:00Z, late by 1s
      Advisories  ADV-1
      Processes   1300

    """
}

test "a step is late from the first microsecond after its due time" with scenarios {
  (at, late, due) = each(
    ("10:00:00.5Z", 0, "10:00:00.5Z"),
    ("10:00:00.500001Z", 1, "10:00:00.5Z, late by under 1s"),
  )
  run = Files { advisories: "ADV-1 2026-03-02T09:00:00.5Z ssl 3.0.14-1 1h\n" }.run(
    "--plan --at 2026-03-02T{at}"
  )
  expect run.stdout.contains(": 2 steps, {late * 2} late\n")
  expect run.stdout.count("  Due         2026-03-02T{due}\n") == 2
}

test "an empty plan is just its heading, and a warning still gives 4" with scenarios {
  run = Files {
    advisories: "ADV-1 2026-03-02T09:00:00Z ssl 3.0.14-1 1h\n",
    programs: "nginx ssl,\n",
    processes: early_start,
  }.run("--plan")

  expect run.exit_code == 4 and run.stderr.contains("spelling")
  expect run.stdout == "Plan as of 2026-03-03T06:00:00Z: 0 steps, 0 late\n"
}

test "a deadline that was missed changes neither the report nor the exit code" with scenarios {
  run = Files {
    advisories: "ADV-1 2026-03-02T09:00:00Z ssl 3.0.14-1 1h\n",
    processes: "2026-03-01T01:00:00Z reboot\n2026-03-03T07:00:00Z start 400 nginx web\n",
  }.run()

  expect run == CommandResult { exit_code: 0, stdout: fixed_on_install("2026-03-03T07:00:00Z") }
}
