// Input that gives no report. A dpkg.log's refusals are in dpkg_log.tests.
import server/scenarios { run_command }
import ../main {
  Files, early_start, example, file_options, on_new_machine, patched_on_the_3rd, refused,
}

test "bad input gives no report, and exits with 2" with scenarios {
  var files = example()
  expect files.run("--packages x") == refused("\"x\": no such file or folder")
  expect files.run("--at noon").exit_code == 2
  expect files.run("--advisories advisories").exit_code == 2
  on_new_machine(() => {
    files.write()
    expect run_command(file_options.replace("--packages packages ", "")).exit_code == 2
  })

  files.processes = "2026-03-01T00:00:00Z start 1 cron\n"
  expect files.run() == refused("processes:1: cron isn't in the list of programs")
  files.processes = "# nothing\n"
  expect files.run() == refused("the process logs have no records")
}

test "a list with no advisories is refused" with scenarios {
  files = Files { ..example(), advisories: each("", "# NAME PUBLISHED LIBRARY FIXED_VERSION\n") }
  expect files.run() == refused("the list of advisories is empty")
}

test "a bad line stops the report, wherever it is and whatever --at says" with scenarios {
  files = example()
  (name, contents) = each(
    ("advisories", files.advisories),
    ("programs", files.programs),
    ("packages", files.packages),
    ("processes", files.processes),
  )
  bad_line = if name == "programs" { "cron \u{7}" } else { "2026-03-01T00:00:00Z restart web" }
  lines = contents.lines().map(line => "{line}\n")
  for index in 0..=lines.size {
    damaged = lines[..index].join("") + "{bad_line}\n" + lines[index..].join("")
    run = files.with_file(name, damaged).run("--at 2026-02-02T00:00:00Z")
    expect run.exit_code == 2 and run.stdout == ""
    expect run.stderr.starts_with("holdouts: {name}:{index + 1}: ")
  }
}

test "a bad deadline is refused, with or without --plan" with scenarios {
  files = Files {
    advisories: "ADV-1 2026-03-02T09:00:00Z ssl 3.0.14-1 7\n",
    processes: early_start,
  }

  expect files.run(each("--plan", ""))
    == refused("advisories:1: '7' isn't a deadline such as 7d or 48h")
}

test "a fork by a process that a reboot has ended is refused" with scenarios {
  files = patched_on_the_3rd("""
    2026-03-01T01:00:00Z reboot
    2026-03-01T02:00:00Z start 400 nginx web
    2026-03-04T00:00:00Z reboot
    2026-03-04T01:00:00Z fork 400 401

    """)
  expect files.run() == refused(
    "processes:4: process 400 isn't running, so the record of its start or fork is missing"
  )
}
