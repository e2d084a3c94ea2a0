// A package log that's a dpkg.log.
import server/scenarios { CommandResult, write_file }
import ../dpkg_model { Job, lines_of_jobs }
import ../main {
  Files, example, fixed_by_reboot, on_new_machine, patched_on_the_3rd, refused, run_written,
}

// What's on disk, and when

test "a service that dpkg restarts while it configures the package gets the fix" with scenarios {
  log = """
    2026-03-08 01:00:00 upgrade libxml2 2.9.14-2 2.9.14-3
    2026-03-08 01:00:00 status unpacked libxml2 2.9.14-3
    2026-03-08 01:00:05 status installed libxml2 2.9.14-3

    """
  files = example()
    .with_file("dpkg.log", log)
    .with_file("more", "2026-03-08T00:00:0{each(2, 5)}Z start 7 indexer\n")
  options = "--packages dpkg.log --processes more"
  run = files.run("{options} --zone Europe/Berlin")
  expect run.stderr == "" and run.stdout.contains("ADV-103 (libxml2): fixed\n")
  expect files.run("{options} --zone Mars").exit_code == 2
}

test "a service that starts while dpkg is replacing the fix with an old copy is a holdout"
    with scenarios {
  log = """
    2026-03-08 01:00:00 status installed libxml2 2.9.14-3
    2026-03-08 02:00:00 upgrade libxml2 2.9.14-3 2.9.14-2
    2026-03-08 02:00:00 status half-installed libxml2 2.9.14-3
    2026-03-08 02:00:09 status unpacked libxml2 2.9.14-2
    2026-03-08 03:00:00 status installed libxml2 2.9.14-3

    """
  run = example()
    .with_file("dpkg.log", log)
    .with_file("more", "2026-03-08T02:00:05Z start 7 indexer\n")
    .run("--packages dpkg.log --processes more --zone UTC")
  expect run.stdout.contains("ADV-103 (libxml2): patched but still running\n")
}

test "a rollback that dpkg gave up isn't installed by a later removal, wherever the log is split"
    with scenarios {
  lines: List<Text> = [
    "2026-03-01 00:00:00 status installed ssl 2\n",
    "2026-03-03 10:00:00 upgrade ssl 2 1\n",
    "2026-03-03 10:00:00 status half-configured ssl 2\n",
    "2026-03-03 10:00:01 status installed ssl 2\n",
    "2026-03-09 10:00:00 status half-configured ssl 2\n",
    "2026-03-09 10:00:00 status half-installed ssl 2\n",
    "2026-03-09 10:00:04 status config-files ssl 2\n",
  ]
  cut = each(0..=lines.size)
  files = Files {
    advisories: "ADV-1 2026-03-02T00:00:00Z ssl 2\n",
    packages: lines[..cut].join(""),
    others: [("rest", lines[cut..].join(""))],
    processes: """
      2026-03-01T08:00:00Z reboot
      2026-03-09T10:00:02Z start 400 nginx web
      2026-03-09T11:00:00Z exit 400

      """,
  }

  stdout = """
    Fixed as of 2026-03-09T11:00:00Z: 1 of 1 advisory

    ADV-1 (ssl): fixed
      Published              2026-03-02T00:00:00Z
      Fixed in               2
      On disk                none
      Wait for installation  0s
      Wait for a restart     0s

      WHEN                  EVENT        RESULT
      2026-03-01T00:00:00Z  2 installed  fixed

    """
  expect files.run("--packages rest --zone UTC") == CommandResult { exit_code: 0, stdout }
}

// A log with no status lines

test "a dpkg.log that's filtered to its upgrade lines is refused, even beside a whole one"
    with scenarios {
  files = Files {
    processes: "2026-03-01T01:00:00Z reboot\n2026-03-04T12:00:00Z start 400 nginx web\n",
    others: [
      ("whole.log", "2026-03-03 07:00:00 status installed ssl 3.0.14-1\n"),
      ("dpkg.log", "2026-03-04 10:00:00 upgrade ssl 3.0.14-1 3.0.9-1\n"),
    ],
  }

  for beside in ["", "--packages whole.log "] {
    expect files.run("{beside}--packages dpkg.log --zone UTC") == refused(
      "dpkg.log:1: the file has this line of dpkg's but no status line, so give dpkg's whole log"
    )
  }
}

test "dpkg's upgrade line needs a status line, whatever the form of its time" with scenarios {
  files = Files {
    advisories: "ADV-1 2026-03-02T00:00:00Z ssl 2\n",
    packages: "2026-03-01T00:00:00Z install ssl 2\n2026-03-03T10:00:00Z upgrade ssl 2 1\n",
    processes: "2026-03-01T08:00:00Z reboot\n2026-03-04T00:00:00Z start 400 nginx web\n",
  }

  expect files.run() == refused(
    "packages:2: the file has this line of dpkg's but no status line, so give dpkg's whole log"
  )
}

// A log in several files

// The report on nginx, which started while a rollback was half-installed.
fn rollback_report(started: Str, rolled_back: Str, patched: Str) -> Text {
  """
    Fixed as of {patched}: 0 of 1 advisory

    ADV-1 (libssl3:amd64): patched but still running
      Published              2026-03-02T00:00:00Z
      Fixed in               3.0.14-1
      On disk                3.0.14-1
      Wait for installation  1d
      Wait for a restart     0s so far

      WHEN                  EVENT               RESULT
      2026-03-01T00:00:00Z  3.0.14-1 installed  fixed
      {rolled_back}  3.0.9-1 installed   fix not installed
      {patched}  3.0.14-1 installed  patched but still running

      SERVICE  WAIT FOR A RESTART  STATE
      web      0s so far           old copy in 1 process

      HOLDOUT  SERVICE  PROGRAM  STARTED               HOLDS
      400      web      nginx    {started}  3.0.9-1

    """
}

test "a dpkg.log that's split in the middle of a rollback still shows its holdout" with scenarios {
  files = Files {
    advisories: "ADV-1 2026-03-02T00:00:00Z libssl3:amd64 3.0.14-1\n",
    programs: "nginx libssl3:amd64\n",
    packages: """
      2026-03-01 00:00:00 status installed libssl3:amd64 3.0.14-1
      2026-03-03 10:00:00 upgrade libssl3:amd64 3.0.14-1 3.0.9-1

      """,
    processes: "2026-03-01T08:00:00Z reboot\n2026-03-03T10:00:02Z start 400 nginx web\n",
  }

  rest = """
    2026-03-03 10:00:00 status half-installed libssl3:amd64 3.0.14-1
    2026-03-03 10:00:04 status unpacked libssl3:amd64 3.0.9-1
    2026-03-04 10:00:00 status installed libssl3:amd64 3.0.14-1

    """
  expect files.with_file("dpkg.log", rest).run("--packages dpkg.log --zone UTC") == CommandResult {
    exit_code: 1,
    stdout: rollback_report(
      started: "2026-03-03T10:00:02Z",
      rolled_back: "2026-03-03T10:00:00Z",
      patched: "2026-03-04T10:00:00Z",
    ),
  }
}

fn has_job_but_no_status(log: Text) -> Bool {
  log.words().any(word => word is "install" | "upgrade" | "remove") and not log.contains(" status ")
}

test "a dpkg.log gives the same report and plan wherever it's split, unless a file is refused" (
  jobs: [Job; 3],
  other_cut: u8,
  wants_plan: Bool,
) with scenarios {
  // A process starts after each line, so --copies shows what was on disk then.
  var lines = List<Text>(), starts = ""
  for index, (line, _) in lines_of_jobs(jobs) {
    lines.push("2026-03-03 10:{index.zero_pad(2)}:00 {line}\n")
    starts.add("2026-03-03T10:{index.zero_pad(2)}:30Z start {index} nginx\n")
  }

  files = Files {
    advisories: "A 2026-03-02T00:00:00Z ssl 2\nB 2026-03-02T00:00:00Z ssl 3\n",
    packages: lines.join(""),
    processes: starts,
  }

  options = "--zone UTC --copies {if wants_plan { "--plan" } else { "" }}"
  on_new_machine(() => {
    files.write()
    whole = run_written(options)
    expect whole.exit_code != 2
    for cut in 0..=lines.size {
      cuts = [cut, Int(other_cut) % lines.size].sorted()
      pieces =
        [lines[..cuts[0]], lines[cuts[0]..cuts[1]], lines[cuts[1]..]].map(piece => piece.join(""))
      for index, name in ["packages", "second", "third"] { write_file(name, pieces[index]) }
      split = run_written("--packages second --packages third {options}")
      if pieces.any(has_job_but_no_status) {
        expect split.exit_code == 2 and split.stderr.contains("no status line")
      } else {
        expect split.stdout == whole.stdout and split.exit_code == whole.exit_code
      }
    }
  })
}

// Local times

// Berlin's clocks show 02:30 twice on that day.
fn run_with_repeated_time(line: Str) -> CommandResult {
  var files = patched_on_the_3rd("""
    2026-03-01T01:00:00Z reboot
    2026-03-01T02:00:00Z start 400 nginx web
    2026-03-05T00:00:00Z reboot

    """)
  files.packages = """
    2026-03-01 01:00:00 status installed ssl 1
    2026-03-03 01:00:00 status installed ssl 2
    2026-10-25 02:30:00 {line}

    """
  files.run("--zone Europe/Berlin")
}

test "a repeated local time is refused on a line that adds a record, even one that changes nothing"
    with scenarios {
  expect run_with_repeated_time("status installed ssl 2") == refused(
    "packages:3: the clocks changed around this time, so write it with an offset, "
      + "as in 2026-10-25T02:30:00+01:00"
  )
}

test "a repeated local time is accepted on a line that adds no record" with scenarios {
  expect run_with_repeated_time("startup packages configure")
    == CommandResult { exit_code: 0, stdout: fixed_by_reboot }
}

test "a dpkg.log is accepted once its repeated hour is rewritten with an offset" with scenarios {
  files = Files {
    advisories: "ADV-1 2026-03-02T00:00:00Z libssl3:amd64 3.0.14-1\n",
    programs: "nginx libssl3:amd64\n",
    packages: """
      2026-03-01 01:00:00 status installed libssl3:amd64 3.0.14-1
      2026-10-25T02:30:00+02:00 startup archives unpack
      2026-10-25T02:30:00+02:00 upgrade libssl3:amd64 3.0.14-1 3.0.9-1
      2026-10-25T02:30:00+02:00 status half-installed libssl3:amd64 3.0.14-1
      2026-10-25T02:30:04+02:00 status unpacked libssl3:amd64 3.0.9-1
      2026-10-25T02:30:05+02:00 startup packages configure
      2026-10-25T02:30:05+02:00 configure libssl3:amd64 3.0.9-1 <none>
      2026-10-25T02:30:05+02:00 status installed libssl3:amd64 3.0.9-1
      2026-10-26 01:30:00 upgrade libssl3:amd64 3.0.9-1 3.0.14-1
      2026-10-26 01:30:00 status installed libssl3:amd64 3.0.14-1

      """,
    processes: "2026-10-20T08:00:00Z reboot\n2026-10-25T00:30:02Z start 400 nginx web\n",
  }

  expect files.run("--zone Europe/Berlin") == CommandResult {
    exit_code: 1,
    stdout: rollback_report(
      started: "2026-10-25T00:30:02Z",
      rolled_back: "2026-10-25T00:30:00Z",
      patched: "2026-10-26T00:30:00Z",
    ),
  }
}
