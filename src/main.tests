// How the tests in command/ run the real main, and the inputs and messages that several of them
// use.
import random
import server/scenarios { CommandResult, run_command, start_command, write_file }
import ./command_model { Case }
import ./model { Library }

const advisories: [u8] = embed "../example/advisories.txt"
const programs: [u8] = embed "../example/programs.txt"
const packages: [u8] = embed "../example/packages.log"
const processes: [u8] = embed "../example/processes.log"
pub const example_report: [u8] = embed "../example/report.txt"

// The command's input files. By default, nginx is restarted an hour after ssl's fix is installed.
pub data Files {
  advisories: Text = "ADV-1 2026-03-02T09:00:00Z ssl 3.0.14-1\n",
  programs: Text = "nginx ssl\n",
  packages: Text = "2026-03-01T00:00:00Z install ssl 3.0.9-1\n{ssl_fix}",
  processes: Text = "{early_start}2026-03-03T07:00:00Z start 400 nginx web\n",
  others: List<(Text, Text)> = [],
}

pub const ssl_fix = "2026-03-03T06:00:00Z upgrade ssl 3.0.14-1\n"
pub const early_start = "2026-03-01T01:00:00Z reboot\n2026-03-01T01:01:00Z start 400 nginx web\n"

pub const file_options =
  "--advisories advisories --programs programs --packages packages --processes processes"

// Adds a file, or replaces the one that has this name.
pub fn Files.with_file(self, name: Str, contents: Str) -> Files {
  var files = copy self
  files.others.push((name, contents))
  files
}

// Runs the command on these files, with `options` after those that name the usual four.
pub fn Files.run(self, options: Str = "") -> CommandResult {
  var outcome: CommandResult? = none
  @on_new_machine(() => { outcome = run_command("{file_options} {options}") })
  outcome else panic("the command has run")
}

// Runs `scene` on a simulated machine that has just these files.
pub fn Files.on_new_machine(self, scene: fn()) {
  scenarios.run(main, autostart: false, () => {
    write_file("advisories", @advisories)
    write_file("programs", @programs)
    write_file("packages", @packages)
    write_file("processes", @processes)
    for (name, contents) in @others { write_file(name, contents) }
    scene()
  })
}

// The files of example/.
pub fn example() -> Files {
  Files {
    advisories: advisories.utf8_lossy(),
    programs: programs.utf8_lossy(),
    packages: packages.utf8_lossy(),
    processes: processes.utf8_lossy(),
  }
}

const inputs =
  "--advisories advisories --programs programs --packages packages --processes processes"

pub fn refused(message: Str) -> CommandResult {
  CommandResult { exit_code: 2, stderr: "holdouts: {message}\n" }
}

// The report on an advisory that's fixed as soon as its fix is installed.
pub fn fixed_on_install(as_of: Str) -> Text {
  """
    Fixed as of {as_of}: 1 of 1 advisory

    ADV-1 (ssl): fixed
      Published              2026-03-02T09:00:00Z
      Fixed in               3.0.14-1
      On disk                3.0.14-1
      Wait for installation  21h
      Wait for a restart     0s

      WHEN                  EVENT               RESULT
      2026-03-03T06:00:00Z  3.0.14-1 installed  fixed

    """
}

pub fn no_restart(name: Str) -> Text {
  "holdouts: warning: the plan has no restart for '{name}', so it's in its usual order\n"
}

fn with_example(scene: fn()) {
  scenarios.run(main, autostart: false, () => {
    write_file("advisories", advisories)
    write_file("programs", programs)
    write_file("packages", packages)
    write_file("processes", processes)
    scene()
  })
}

test "a warning goes to standard error, and the report is still made" with scenarios {
  with_example(() => {
    write_file("more", "2026-03-07T18:00:00Z exit 7\n")
    expect run_command("{inputs} --processes more") == CommandResult {
      exit_code: 1,
      stdout: example_report.utf8_lossy(),
      stderr: "holdouts: warning: more:1: process 7 exits, but wasn't known to be running\n",
    }
  })
}

// Runs the command on logs of 2 March 2026, whose lines are given without the date. ssl's advisory
// is published at 09:00, and version 2 fixes it.
fn run_on_day(package_lines: [Str], process_lines: [Str]) -> CommandResult {
  write_file("advisories", "A 2026-03-02T09:00:00Z ssl 2\n")
  write_file("programs", "server ssl\n")
  write_file("packages", package_lines.map(line => "2026-03-02T{line}\n").join(""))
  write_file("processes", process_lines.map(line => "2026-03-02T{line}\n").join(""))
  run_command(inputs)
}

test "a microsecond decides which copy a process gets, whatever the offsets" with scenarios {
  // Both are in the second of the change, so the one that reads as fixed is in doubt.
  (started, exit_code) = each(("11:00:00.499999+01:00", 1), ("09:00:00.500001-01:00", 4))
  with_example(() => {
    run = run_on_day(
      ["08:00:00Z install ssl 1", "10:00:00.5Z upgrade ssl 2"],
      ["{started} start 1 server"],
    )
    expect run.exit_code == exit_code
  })
}

test "a start is warned of for the rest of the second in which its library changed" with scenarios {
  (change, other_warnings) = each(
    ("10:00:00Z upgrade ssl 2", ""),
    (
      "10:00:00Z remove ssl",
      "holdouts: warning: processes:2: process 1 loads ssl while it's logged as removed, and is taken to hold no copy\n"
        + maybe_renamed(1, "ssl"),
    ),
  )
  changes: List<Str> = ["08:00:00Z install ssl 1", change]
  with_example(() => {
    expect run_on_day(changes, ["10:00:00.999Z start 1 server"]).stderr
      .contains("processes:1: process 1 loads ssl in the second that it changed")
    expect run_on_day(changes, ["08:00:00Z reboot", "10:00:01Z start 1 server"]).stderr
      == other_warnings
  })
}

test "a start that's logged just before a rollback, in the same second, is warned of"
    with scenarios {
  with_example(() => {
    run = run_on_day(
      ["08:00:00Z install ssl 2", "10:00:00.5Z rollback ssl 1", "11:00:00Z upgrade ssl 2"],
      ["08:00:00Z reboot", "10:00:00Z start 1 server"],
    )
    expect run.stderr
      == "holdouts: warning: processes:2: process 1 loads ssl in the second that "
        + "it changed, and is taken to come before the change\n"
  })
}

test "package logs that begin late, or are out of order, are warned of" with scenarios {
  reboot: List<Str> = ["12:00:00Z reboot"]
  with_example(() => {
    expect run_on_day(["09:00:00Z install ssl 2"], reboot).stderr == ""
    expect run_on_day(["09:00:01Z install ssl 2"], reboot).stderr
      .contains("the package logs don't mention ssl before A was published")
    expect run_on_day(["10:00:00Z upgrade ssl 2", "08:00:00Z install ssl 1"], reboot).stderr
      .contains("packages:2: time goes backward here")
  })
}

test "process logs that begin after the fix, or after the report's time, are warned of"
    with scenarios {
  with_example(() => {
    run = run_on_day(["08:00:00Z install ssl 1", "10:00:00Z upgrade ssl 2"], ["12:00:00Z reboot"])
    expect run.stderr
      == "holdouts: warning: packages:2: the fix for A comes before the process logs "
        + "begin, so its wait for a restart may be too short\n"
    expect run_command("{inputs} --at 2026-03-02T11:00:00Z").stderr
      == "holdouts: warning: the process logs begin after the report's time, so they show no holdouts\n"
  })
}

fn run_case(case: Case) -> CommandResult {
  for name, contents in case.files() { write_file(name, contents) }
  run_command(case.command())
}

// The output, in the form that the model gives.
fn plain_lines(output: Str) -> List<Text> {
  output.lines().filter(line => not line.is_empty()).map(line => line.words().list().join(" "))
}

fn expect_as_modeled(edit case: Case) {
  command = case.command()
  var run = run_case(case)
  while case.remove_refused_entry() is some(place) {
    expect run.exit_code == 2 and run.stdout == ""
    expect run.stderr.starts_with("holdouts: {place}: process ")
    expect run_command("{command} --plan") == run
    expect run_command("{command} --first web") == run
    run = run_case(case)
  }

  expect plain_lines(run.stdout) == case.report()
  expect run.exit_code == case.exit_code()
  if run.exit_code == 4 { expect run.stderr.starts_with("holdouts: warning: ") }
  expect run.stderr.lines().filter(line => line.contains("renamed")).map(line => "{line}\n")
    == case.loaded_but_removed().map(((library, pid)) => maybe_renamed(pid, library.name))

  planned = run_command("{command} --plan")
  expect plain_lines(planned.stdout) == case.plan()
  expect planned.exit_code == run.exit_code and planned.stderr == run.stderr

  for name in model.services + ["ssl"] {
    reordered = run_command("{command} --first {name}")
    expect plain_lines(reordered.stdout) == case.plan(name)
    expect reordered.exit_code == run.exit_code
    has_restart = planned.stdout.contains(". Restart {name}\n")
    expect reordered.stderr == run.stderr + if has_restart { "" } else { no_restart(name) }
  }
}

test "the report, the plan and the exit code agree with the slow model" (seed: u64) with scenarios {
  scenarios.run(main, autostart: false, () => {
    var rng = random.new(seed)
    var case = Case.random(edit rng)
    expect_as_modeled(edit case)
  })
}

test "a patched machine gives 4 just if the slow model finds doubt" (seed: u64) with scenarios {
  scenarios.run(main, autostart: false, () => {
    var rng = random.new(seed)
    for _ in 0..5 {
      var case = Case.random_patched(edit rng)
      expect_as_modeled(edit case)
    }
  })
}

// The four files of a machine where nginx is restarted an hour after ssl's fix is installed.
data Inputs {
  advisories: Text = "ADV-1 2026-03-02T09:00:00Z ssl 3.0.14-1\n",
  programs: Text = "nginx ssl\n",
  packages: Text = "2026-03-01T00:00:00Z install ssl 3.0.9-1\n{ssl_fix}",
  processes: Text = "{early_start}2026-03-03T07:00:00Z start 400 nginx web\n",
}

fn Inputs.run(self, options: Str = "") -> CommandResult {
  write_file("advisories", @advisories)
  write_file("programs", @programs)
  write_file("packages", @packages)
  write_file("processes", @processes)
  run_command("{inputs} {options}")
}

test "process logs that begin after the fix give 4, though they have a reboot after --at"
    with scenarios {
  with_example(() => {
    late = "2026-03-04T01:00:00Z start 400 nginx web\n2026-03-06T00:00:00Z reboot\n"
    run = Inputs { processes: late }.run("--at 2026-03-05T00:00:00Z")
    expect run.exit_code == 4 and run.stderr.contains("before the process logs begin")
    expect run.stdout == fixed_on_install("2026-03-05T00:00:00Z")
  })
}

test "process logs that begin after the report's time give 4" with scenarios {
  with_example(() => {
    run = Inputs { processes: "2026-03-06T00:00:00Z reboot\n" }.run("--at 2026-03-05T00:00:00Z")
    expect run.exit_code == 4 and run.stderr.contains("begin after the report's time")
    expect run.stdout == fixed_on_install("2026-03-05T00:00:00Z")
  })
}

test "warnings that a reboot has settled are printed, and give 0" with scenarios {
  with_example(() => {
    late = """
      2026-03-04T00:00:00Z exit 77
      2026-03-04T01:00:00Z reboot
      2026-03-04T01:01:00Z start 400 nginx web

      """
    run = Inputs { processes: late }.run()
    expect run.exit_code == 0 and run.stdout == fixed_on_install("2026-03-04T01:01:00Z")
    expect run.stderr.contains("before the process logs begin")
    expect run.stderr.contains("process 77 exits")
  })
}

test "warnings that an unknown version counts as old are printed, and give 0" with scenarios {
  with_example(() => {
    run = Inputs { packages: ssl_fix }.run()
    expect run.exit_code == 0
    expect run.stdout.contains("  web      1h                  fixed at 2026-03-03T07:00:00Z\n")
    expect run.stderr.contains("so it counts as old") and run.stderr.contains("copies count as old")
  })
}

test "a start after its library was renamed gives 4" with scenarios {
  with_example(() => {
    run = Inputs {
      packages: """
        2026-02-01T00:00:00Z install ssl 3.0.9-1
        2026-02-02T00:00:00Z remove ssl
        2026-02-02T00:00:00Z install sslt64 3.0.9-2

        """,
      processes: "2026-02-01T01:00:00Z reboot\n2026-02-03T01:00:00Z start 300 nginx web\n{early_start}",
    }.run("--at 2026-03-05T00:00:00Z")

    expect run.exit_code == 4 and run.stdout.contains("ADV-1 (ssl): fixed\n")
    expect run.stderr.lines() == [
      "holdouts: warning: processes:2: process 300 loads ssl while it's logged as removed, and is taken to hold no copy",
      "holdouts: warning: processes:4: process 400 loads ssl while it's logged as removed, and is taken to hold no copy",
      maybe_renamed(400, "ssl").trim_end(),
    ]
  })
}

// libssl3 was renamed, and only nginx is still listed with the old name.
fn half_renamed(process_log: Str) -> Inputs {
  Inputs {
    advisories: "ADV-1 2026-03-02T00:00:00Z libssl3t64 3.0.14-1\n",
    programs: "nginx libssl3\npostfix libssl3t64\n",
    packages: """
      2026-02-01T00:00:00Z install libssl3 3.0.9-1
      2026-02-20T00:00:00Z remove libssl3
      2026-02-20T00:00:00Z install libssl3t64 3.0.9-2
      2026-03-03T00:00:00Z upgrade libssl3t64 3.0.14-1

      """,
    processes: process_log,
  }
}

fn half_renamed_report(as_of: Str) -> Text {
  """
    Fixed as of {as_of}: 1 of 1 advisory

    ADV-1 (libssl3t64): fixed
      Published              2026-03-02T00:00:00Z
      Fixed in               3.0.14-1
      On disk                3.0.14-1
      Wait for installation  1d
      Wait for a restart     0s

      WHEN                  EVENT               RESULT
      2026-03-03T00:00:00Z  3.0.14-1 installed  fixed

    """
}

fn maybe_renamed(pid: Int, library: Str) -> Text {
  "holdouts: warning: running process {pid} has loaded {library}, which is logged as removed, "
    + "so check whether it was renamed\n"
}

test "a half-finished rename gives 4, if a process started after it" with scenarios {
  machine = half_renamed("2026-03-01T08:00:00Z reboot\n2026-03-01T08:00:01Z start 400 nginx web\n")
  with_example(() => {
    expect machine.run() == CommandResult {
      exit_code: 4,
      stdout: half_renamed_report("2026-03-03T00:00:00Z"),
      stderr: maybe_renamed(400, "libssl3"),
    }
  })
}

test "a half-finished rename gives 4 until a process from before it has ended" with scenarios {
  var machine = half_renamed("""
    2026-02-10T08:00:00Z reboot
    2026-02-10T08:00:01Z start 400 nginx web
    2026-03-04T00:00:00Z start 420 postfix mail

    """)
  in_doubt = CommandResult {
    exit_code: 4,
    stdout: half_renamed_report("2026-03-04T00:00:00Z"),
    stderr: maybe_renamed(400, "libssl3"),
  }

  with_example(() => {
    expect machine.run() == in_doubt

    machine.processes += "2026-03-05T00:00:00Z exit 400\n"
    expect machine.run()
      == CommandResult { exit_code: 0, stdout: half_renamed_report("2026-03-05T00:00:00Z") }
    expect machine.run("--at 2026-03-04T00:00:00Z") == in_doubt
  })
}

test "a library that's listed three times for a program gets one warning" with scenarios {
  machine = Inputs {
    programs: "nginx ssl\n".repeat(3),
    processes: "{early_start}2026-03-03T06:00:00Z start 400 nginx web\n",
  }

  with_example(() => {
    expect machine.run().stderr
      == "holdouts: warning: processes:3: process 400 loads ssl in the second that it changed, "
        + "and is taken to come after the change\n"
  })
}

test "naming a library again, for a program or in a reload, changes nothing that's printed" (
  seed: u64,
  more_lines: List<List<Library>>,
) with scenarios {
  var rng = random.new(seed)
  var case = Case.random(edit rng)
  while case.remove_refused_entry() is not none {}
  commands = ["--copies", "--plan"].map(option => "{case.command()} {option}")
  again = more_lines.map(line => "server {line.map(library => library.name).join(" ")}\n").join("")
  scenarios.run(main, autostart: false, () => {
    for name, contents in case.files() { write_file(name, contents) }
    once = commands.map(command => run_command(command))

    for name, contents in case.files() {
      if name == "programs" { write_file(name, contents + again) }
      if name.starts_with("processes") {
        write_file(name, contents.replace(" ssl", " ssl ssl").replace(" zlib", " zlib zlib"))
      }
    }

    expect commands.map(command => run_command(command)) == once
  })
}
