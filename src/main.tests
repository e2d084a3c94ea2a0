// How the tests in command/ run the real main, and the inputs and messages that several of them
// use.
import random
import server/scenarios { CommandResult, run_command, start_command, write_file }
import ./command_model { Case }
import ./model { Library }

const advisories: [u8] = embed "../example/advisories.txt"
const programs: [u8] = embed "../example/programs.txt"
const packages: [u8] = embed "../example/packages.log"
const processes: [u8] = embed "../example/processes.log"
pub const example_report: [u8] = embed "../example/report.txt"

// The command's input files. By default, nginx is restarted an hour after ssl's fix is installed.
pub data Files {
  advisories: Text = "ADV-1 2026-03-02T09:00:00Z ssl 3.0.14-1\n",
  programs: Text = "nginx ssl\n",
  packages: Text = "2026-03-01T00:00:00Z install ssl 3.0.9-1\n{ssl_fix}",
  processes: Text = "{early_start}2026-03-03T07:00:00Z start 400 nginx web\n",
  others: List<(Text, Text)> = [],
}

pub const ssl_fix = "2026-03-03T06:00:00Z upgrade ssl 3.0.14-1\n"
pub const early_start = "2026-03-01T01:00:00Z reboot\n2026-03-01T01:01:00Z start 400 nginx web\n"

pub const file_options =
  "--advisories advisories --programs programs --packages packages --processes processes"

// Adds a file, or replaces the one that has this name.
pub fn Files.with_file(self, name: Str, contents: Str) -> Files {
  var files = copy self
  files.others.push((name, contents))
  files
}

// Runs the command on these files, with `options` after those that name the usual four.
pub fn Files.run(self, options: Str = "") -> CommandResult {
  var outcome: CommandResult? = none
  @on_new_machine(() => { outcome = run_command("{file_options} {options}") })
  outcome else panic("the command has run")
}

// Runs `scene` on a simulated machine that has just these files.
pub fn Files.on_new_machine(self, scene: fn()) {
  scenarios.run(main, autostart: false, () => {
    write_file("advisories", @advisories)
    write_file("programs", @programs)
    write_file("packages", @packages)
    write_file("processes", @processes)
    for (name, contents) in @others { write_file(name, contents) }
    scene()
  })
}

// The files of example/.
pub fn example() -> Files {
  Files {
    advisories: advisories.utf8_lossy(),
    programs: programs.utf8_lossy(),
    packages: packages.utf8_lossy(),
    processes: processes.utf8_lossy(),
  }
}

const inputs =
  "--advisories advisories --programs programs --packages packages --processes processes"

pub fn refused(message: Str) -> CommandResult {
  CommandResult { exit_code: 2, stderr: "holdouts: {message}\n" }
}

// The report on an advisory that's fixed as soon as its fix is installed.
pub fn fixed_on_install(as_of: Str) -> Text {
  """
    Fixed as of {as_of}: 1 of 1 advisory

    ADV-1 (ssl): fixed
      Published              2026-03-02T09:00:00Z
      Fixed in               3.0.14-1
      On disk                3.0.14-1
      Wait for installation  21h
      Wait for a restart     0s

      WHEN                  EVENT               RESULT
      2026-03-03T06:00:00Z  3.0.14-1 installed  fixed

    """
}

pub fn no_restart(name: Str) -> Text {
  "holdouts: warning: the plan has no restart for '{name}', so it's in its usual order\n"
}

pub fn maybe_renamed(pid: Int, library: Str) -> Text {
  "holdouts: warning: running process {pid} has loaded {library}, which is logged as removed, "
    + "so check whether it was renamed\n"
}

fn with_example(scene: fn()) {
  scenarios.run(main, autostart: false, () => {
    write_file("advisories", advisories)
    write_file("programs", programs)
    write_file("packages", packages)
    write_file("processes", processes)
    scene()
  })
}

fn run_case(case: Case) -> CommandResult {
  for name, contents in case.files() { write_file(name, contents) }
  run_command(case.command())
}

// The output, in the form that the model gives.
fn plain_lines(output: Str) -> List<Text> {
  output.lines().filter(line => not line.is_empty()).map(line => line.words().list().join(" "))
}

fn expect_as_modeled(edit case: Case) {
  command = case.command()
  var run = run_case(case)
  while case.remove_refused_entry() is some(place) {
    expect run.exit_code == 2 and run.stdout == ""
    expect run.stderr.starts_with("holdouts: {place}: process ")
    expect run_command("{command} --plan") == run
    expect run_command("{command} --first web") == run
    run = run_case(case)
  }

  expect plain_lines(run.stdout) == case.report()
  expect run.exit_code == case.exit_code()
  if run.exit_code == 4 { expect run.stderr.starts_with("holdouts: warning: ") }
  expect run.stderr.lines().filter(line => line.contains("renamed")).map(line => "{line}\n")
    == case.loaded_but_removed().map(((library, pid)) => maybe_renamed(pid, library.name))

  planned = run_command("{command} --plan")
  expect plain_lines(planned.stdout) == case.plan()
  expect planned.exit_code == run.exit_code and planned.stderr == run.stderr

  for name in model.services + ["ssl"] {
    reordered = run_command("{command} --first {name}")
    expect plain_lines(reordered.stdout) == case.plan(name)
    expect reordered.exit_code == run.exit_code
    has_restart = planned.stdout.contains(". Restart {name}\n")
    expect reordered.stderr == run.stderr + if has_restart { "" } else { no_restart(name) }
  }
}

test "the report, the plan and the exit code agree with the slow model" (seed: u64) with scenarios {
  scenarios.run(main, autostart: false, () => {
    var rng = random.new(seed)
    var case = Case.random(edit rng)
    expect_as_modeled(edit case)
  })
}

test "a patched machine gives 4 just if the slow model finds doubt" (seed: u64) with scenarios {
  scenarios.run(main, autostart: false, () => {
    var rng = random.new(seed)
    for _ in 0..5 {
      var case = Case.random_patched(edit rng)
      expect_as_modeled(edit case)
    }
  })
}

// The four files of a machine where nginx is restarted an hour after ssl's fix is installed.
data Inputs {
  advisories: Text = "ADV-1 2026-03-02T09:00:00Z ssl 3.0.14-1\n",
  programs: Text = "nginx ssl\n",
  packages: Text = "2026-03-01T00:00:00Z install ssl 3.0.9-1\n{ssl_fix}",
  processes: Text = "{early_start}2026-03-03T07:00:00Z start 400 nginx web\n",
}

fn Inputs.run(self, options: Str = "") -> CommandResult {
  write_file("advisories", @advisories)
  write_file("programs", @programs)
  write_file("packages", @packages)
  write_file("processes", @processes)
  run_command("{inputs} {options}")
}

test "naming a library again, for a program or in a reload, changes nothing that's printed" (
  seed: u64,
  more_lines: List<List<Library>>,
) with scenarios {
  var rng = random.new(seed)
  var case = Case.random(edit rng)
  while case.remove_refused_entry() is not none {}
  commands = ["--copies", "--plan"].map(option => "{case.command()} {option}")
  again = more_lines.map(line => "server {line.map(library => library.name).join(" ")}\n").join("")
  scenarios.run(main, autostart: false, () => {
    for name, contents in case.files() { write_file(name, contents) }
    once = commands.map(command => run_command(command))

    for name, contents in case.files() {
      if name == "programs" { write_file(name, contents + again) }
      if name.starts_with("processes") {
        write_file(name, contents.replace(" ssl", " ssl ssl").replace(" zlib", " zlib zlib"))
      }
    }

    expect commands.map(command => run_command(command)) == once
  })
}
