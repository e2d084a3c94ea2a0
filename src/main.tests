// How the tests in command/ run the real main, and the inputs and messages that several of them
// use.
import server/scenarios { CommandResult, run_command, write_file }

const example_advisories: [u8] = embed "../example/advisories.txt"
const example_programs: [u8] = embed "../example/programs.txt"
const example_packages: [u8] = embed "../example/packages.log"
const example_processes: [u8] = embed "../example/processes.log"
pub const example_report: [u8] = embed "../example/report.txt"

// The command's input files. By default, nginx is restarted an hour after ssl's fix is installed.
pub data Files {
  advisories: Text = "ADV-1 2026-03-02T09:00:00Z ssl 3.0.14-1\n",
  programs: Text = "nginx ssl\n",
  packages: Text = "2026-03-01T00:00:00Z install ssl 3.0.9-1\n{ssl_fix}",
  processes: Text = "{early_start}2026-03-03T07:00:00Z start 400 nginx web\n",
  others: List<(Text, Text)> = [],
}

pub const ssl_fix = "2026-03-03T06:00:00Z upgrade ssl 3.0.14-1\n"
pub const early_start = "2026-03-01T01:00:00Z reboot\n2026-03-01T01:01:00Z start 400 nginx web\n"

pub const file_options =
  "--advisories advisories --programs programs --packages packages --processes processes"

// Adds a file, or replaces the one that has this name.
pub fn Files.with_file(self, name: Str, contents: Str) -> Files {
  var files = copy self
  files.others.push((name, contents))
  files
}

// Runs the command on these files, with `options` after those that name the usual four.
pub fn Files.run(self, options: Str = "") -> CommandResult {
  var outcome: CommandResult? = none
  on_new_machine(() => {
    @write()
    outcome = run_written(options)
  })

  outcome else panic("the command has run")
}

// These three are the parts of `Files.run`. A generated test that runs many commands calls them
// itself, since it gets through more inputs on one machine.
pub fn on_new_machine(scene: fn()) { scenarios.run(main, autostart: false, scene) }

pub fn Files.write(self) {
  write_file("advisories", @advisories)
  write_file("programs", @programs)
  write_file("packages", @packages)
  write_file("processes", @processes)
  for (name, contents) in @others { write_file(name, contents) }
}

pub fn run_written(options: Str) -> CommandResult { run_command("{file_options} {options}") }

// The files of example/.
pub fn example() -> Files {
  Files {
    advisories: example_advisories.utf8_lossy(),
    programs: example_programs.utf8_lossy(),
    packages: example_packages.utf8_lossy(),
    processes: example_processes.utf8_lossy(),
  }
}

// ssl's fix, version 2, is installed on 3 March, a day after its advisory.
pub fn patched_on_the_3rd(processes: Str) -> Files {
  Files {
    advisories: "ADV-1 2026-03-02T00:00:00Z ssl 2\n",
    packages: "2026-03-01T00:00:00Z install ssl 1\n2026-03-03T00:00:00Z upgrade ssl 2\n",
    processes,
  }
}

pub fn refused(message: Str) -> CommandResult {
  CommandResult { exit_code: 2, stderr: "holdouts: {message}\n" }
}

// The report on an advisory that's fixed as soon as its fix is installed.
pub fn fixed_on_install(as_of: Str) -> Text {
  """
    Fixed as of {as_of}: 1 of 1 advisory

    ADV-1 (ssl): fixed
      Published              2026-03-02T09:00:00Z
      Fixed in               3.0.14-1
      On disk                3.0.14-1
      Wait for installation  21h
      Wait for a restart     0s

      WHEN                  EVENT               RESULT
      2026-03-03T06:00:00Z  3.0.14-1 installed  fixed

    """
}

// The report on `patched_on_the_3rd`, if web holds the old copy until a reboot on the 5th.
pub const fixed_by_reboot = """
  Fixed as of 2026-03-05T00:00:00Z: 1 of 1 advisory

  ADV-1 (ssl): fixed
    Published              2026-03-02T00:00:00Z
    Fixed in               2
    On disk                2
    Wait for installation  1d
    Wait for a restart     2d

    WHEN                  EVENT        RESULT
    2026-03-03T00:00:00Z  2 installed  patched but still running
    2026-03-05T00:00:00Z  reboot       fixed

    SERVICE  WAIT FOR A RESTART  STATE
    web      2d                  fixed at 2026-03-05T00:00:00Z

  """

pub fn no_restart(name: Str) -> Text {
  "holdouts: warning: the plan has no restart for '{name}', so it's in its usual order\n"
}

pub fn maybe_renamed(pid: Int, library: Str) -> Text {
  "holdouts: warning: running process {pid} has loaded {library}, which is logged as removed, "
    + "so check whether it was renamed\n"
}
