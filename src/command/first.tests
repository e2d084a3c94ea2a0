// Putting one service first in the plan.
import server/scenarios { CommandResult }
import ../main { Files, no_restart }

// Its plan has five steps, and only search's restart waits for an installation.
fn five_steps() -> Files {
  Files {
    advisories: """
      ADV-1 2026-03-02T09:00:00Z ssl 3.0.14-1 48h
      ADV-2 2026-03-02T09:00:00Z xml 2.10 7d
      ADV-3 2026-03-03T00:00:00Z zlib 1.3

      """,
    programs: """
      nginx zlib
      postfix ssl
      sshd ssl
      indexer xml
      cron zlib

      """,
    packages: """
      2026-03-01T00:00:00Z install ssl 3.0.9-1
      2026-03-01T00:00:00Z install zlib 1.2
      2026-03-01T00:00:00Z install xml 2.8
      2026-03-03T06:00:00Z upgrade ssl 3.0.14-1
      2026-03-03T06:00:00Z upgrade zlib 1.3

      """,
    processes: """
      2026-03-01T01:00:00Z reboot
      2026-03-01T01:01:00Z start 400 nginx web
      2026-03-01T01:01:00Z start 420 postfix mail
      2026-03-01T01:01:00Z start 430 sshd
      2026-03-01T01:01:00Z start 440 indexer search
      2026-03-03T07:00:00Z fork 400 1250
      2026-03-06T00:00:00Z start 450 cron

      """,
  }
}

table five_steps_text(name: Str) -> Str {
  "mail"   => """
    Restart mail
      Due         2026-03-04T09:00:00Z, late by 1d 15h
      Advisories  ADV-1
      Processes   420
    """
  "sshd"   => """
    Restart sshd
      Due         2026-03-04T09:00:00Z, late by 1d 15h
      Advisories  ADV-1
      Processes   430
    """
  "xml"    => """
    Install xml 2.10 or later
      Due         2026-03-09T09:00:00Z
      Advisories  ADV-2
      On disk     2.8
    """
  "search" => """
    Restart search
      Due         2026-03-09T09:00:00Z
      Advisories  ADV-2
      Processes   440
      After       xml
    """
  "web"    => """
    Restart web
      Due         none
      Advisories  ADV-3
      Processes   400 1250
    """
  else     => panic("the plan has no such step")
}

// `order` has the steps' names.
fn five_steps_plan(order: Str) -> Text {
  var text = "Plan as of 2026-03-06T00:00:00Z: 5 steps, 2 late\n"
  for index, name in order.words().list() { text.add("\n{index + 1}. {five_steps_text(name)}\n") }
  text
}

test "--first begins the plan with a service's restart, with or without --plan" with scenarios {
  (options, order) = each(
    ("--plan --first web", "web mail sshd xml search"),
    ("--first sshd", "sshd mail xml search web"),
    ("--first mail --plan", "mail sshd xml search web"),
  )
  expect five_steps().run(options) == CommandResult { exit_code: 1, stdout: five_steps_plan(order) }
}

test "--first never puts a restart ahead of an installation that it waits for" with scenarios {
  expect five_steps().run("--first search")
    == CommandResult { exit_code: 1, stdout: five_steps_plan("xml search mail sshd web") }
}

test "--first takes --at and --copies" with scenarios {
  earlier_plan = five_steps_plan("web mail sshd xml search")
    .replace("2026-03-06T00:00:00Z: 5 steps, 2 late", "2026-03-04T09:00:00Z: 5 steps, 0 late")
    .replace(", late by 1d 15h", "")
  copies = """
    Copies held by 5 running processes

      PID   SERVICE  PROGRAM  LIBRARY  HOLDS
      400   web      nginx    zlib     1.2
      420   mail     postfix  ssl      3.0.9-1
      430   sshd     sshd     ssl      3.0.9-1
      440   search   indexer  xml      2.8
      1250  web      nginx    zlib     1.2

    """
  expect five_steps().run("--first web --at 2026-03-04T09:00:00Z --copies")
    == CommandResult { exit_code: 1, stdout: "{earlier_plan}\n{copies}" }
}

test "a name that has no restart is warned of, and the plan is in its usual order" with scenarios {
  // A service with no holdout, a library, a named service's program and some slips.
  name = each("cron", "xml", "nginx", "Web", "we", "web ")
  expect five_steps().run("--first '{name}'") == CommandResult {
    exit_code: 1,
    stdout: five_steps_plan("mail sshd xml search web"),
    stderr: no_restart(name),
  }
}

test "a name can't add a line to its warning" with scenarios {
  expect five_steps().run("--first 'web\nmail'").stderr == no_restart(`web\x0amail`)
}

test "the warning that there's no restart leaves no doubt" with scenarios {
  var files = five_steps()
  files.packages += "2026-03-06T12:00:00Z upgrade xml 2.10\n"
  files.processes += "2026-03-07T00:00:00Z reboot\n2026-03-07T00:01:00Z start 400 nginx web\n"
  expect files.run("--first web") == CommandResult {
    exit_code: 0,
    stdout: "Plan as of 2026-03-07T00:01:00Z: 0 steps, 0 late\n",
    stderr: no_restart("web"),
  }
}

test "--first is refused if it's given twice, or with no name" with scenarios {
  options = each(
    "--first web --first mail",
    "--first web --first web",
    "--first",
    "--first --plan",
    "--first ''",
    "--first=",
  )
  run = five_steps().run(options)
  expect run.exit_code == 2 and run.stdout == "" and run.stderr.starts_with("holdouts: --first")
}
