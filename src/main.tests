// How the tests in command/ run the real main, and the inputs and messages that several of them
// use.
import random
import server/scenarios { CommandResult, run_command, start_command, write_file }
import ./command_model { Case }
import ./dpkg_model { Job, lines_of_jobs }
import ./model { Library }

const advisories: [u8] = embed "../example/advisories.txt"
const programs: [u8] = embed "../example/programs.txt"
const packages: [u8] = embed "../example/packages.log"
const processes: [u8] = embed "../example/processes.log"
pub const example_report: [u8] = embed "../example/report.txt"

// The command's input files. By default, nginx is restarted an hour after ssl's fix is installed.
pub data Files {
  advisories: Text = "ADV-1 2026-03-02T09:00:00Z ssl 3.0.14-1\n",
  programs: Text = "nginx ssl\n",
  packages: Text = "2026-03-01T00:00:00Z install ssl 3.0.9-1\n{ssl_fix}",
  processes: Text = "{early_start}2026-03-03T07:00:00Z start 400 nginx web\n",
  others: List<(Text, Text)> = [],
}

pub const ssl_fix = "2026-03-03T06:00:00Z upgrade ssl 3.0.14-1\n"
pub const early_start = "2026-03-01T01:00:00Z reboot\n2026-03-01T01:01:00Z start 400 nginx web\n"

pub const file_options =
  "--advisories advisories --programs programs --packages packages --processes processes"

// Adds a file, or replaces the one that has this name.
pub fn Files.with_file(self, name: Str, contents: Str) -> Files {
  var files = copy self
  files.others.push((name, contents))
  files
}

// Runs the command on these files, with `options` after those that name the usual four.
pub fn Files.run(self, options: Str = "") -> CommandResult {
  var outcome: CommandResult? = none
  @on_new_machine(() => { outcome = run_command("{file_options} {options}") })
  outcome else panic("the command has run")
}

// Runs `scene` on a simulated machine that has just these files.
pub fn Files.on_new_machine(self, scene: fn()) {
  scenarios.run(main, autostart: false, () => {
    write_file("advisories", @advisories)
    write_file("programs", @programs)
    write_file("packages", @packages)
    write_file("processes", @processes)
    for (name, contents) in @others { write_file(name, contents) }
    scene()
  })
}

// The files of example/.
pub fn example() -> Files {
  Files {
    advisories: advisories.utf8_lossy(),
    programs: programs.utf8_lossy(),
    packages: packages.utf8_lossy(),
    processes: processes.utf8_lossy(),
  }
}

const inputs =
  "--advisories advisories --programs programs --packages packages --processes processes"

pub fn refused(message: Str) -> CommandResult {
  CommandResult { exit_code: 2, stderr: "holdouts: {message}\n" }
}

// The report on an advisory that's fixed as soon as its fix is installed.
pub fn fixed_on_install(as_of: Str) -> Text {
  """
    Fixed as of {as_of}: 1 of 1 advisory

    ADV-1 (ssl): fixed
      Published              2026-03-02T09:00:00Z
      Fixed in               3.0.14-1
      On disk                3.0.14-1
      Wait for installation  21h
      Wait for a restart     0s

      WHEN                  EVENT               RESULT
      2026-03-03T06:00:00Z  3.0.14-1 installed  fixed

    """
}

pub fn no_restart(name: Str) -> Text {
  "holdouts: warning: the plan has no restart for '{name}', so it's in its usual order\n"
}

fn with_example(scene: fn()) {
  scenarios.run(main, autostart: false, () => {
    write_file("advisories", advisories)
    write_file("programs", programs)
    write_file("packages", packages)
    write_file("processes", processes)
    scene()
  })
}

test "a warning goes to standard error, and the report is still made" with scenarios {
  with_example(() => {
    write_file("more", "2026-03-07T18:00:00Z exit 7\n")
    expect run_command("{inputs} --processes more") == CommandResult {
      exit_code: 1,
      stdout: example_report.utf8_lossy(),
      stderr: "holdouts: warning: more:1: process 7 exits, but wasn't known to be running\n",
    }
  })
}

test "an advisory with a misspelled library is warned of, and isn't fixed" with scenarios {
  with_example(() => {
    write_file("advisories", "A 2026-03-02T09:00:00Z libsl3 3.0.14-1\n")
    run = run_command(inputs)
    expect run.exit_code == 1 and run.stdout.contains("On disk                unknown version\n")
    expect run.stderr.lines() == [
      "holdouts: warning: no listed program uses libsl3, which A is about",
      "holdouts: warning: the package logs don't mention libsl3 before A was published, so it counts as old until they do",
    ]
  })
}

test "a service that dpkg restarts while it configures the package gets the fix" with scenarios {
  with_example(() => {
    write_file(
      "dpkg.log",
      """
        2026-03-08 01:00:00 upgrade libxml2 2.9.14-2 2.9.14-3
        2026-03-08 01:00:00 status unpacked libxml2 2.9.14-3
        2026-03-08 01:00:05 status installed libxml2 2.9.14-3

        """,
    )
    write_file("more", "2026-03-08T00:00:0{each(2, 5)}Z start 7 indexer\n")
    command = "{inputs} --packages dpkg.log --processes more"
    run = run_command("{command} --zone Europe/Berlin")
    expect run.stderr == "" and run.stdout.contains("ADV-103 (libxml2): fixed\n")
    expect run_command("{command} --zone Mars").exit_code == 2
  })
}

test "a service that starts while dpkg is replacing the fix with an old copy is a holdout"
    with scenarios {
  with_example(() => {
    write_file(
      "dpkg.log",
      """
        2026-03-08 01:00:00 status installed libxml2 2.9.14-3
        2026-03-08 02:00:00 upgrade libxml2 2.9.14-3 2.9.14-2
        2026-03-08 02:00:00 status half-installed libxml2 2.9.14-3
        2026-03-08 02:00:09 status unpacked libxml2 2.9.14-2
        2026-03-08 03:00:00 status installed libxml2 2.9.14-3

        """,
    )
    write_file("more", "2026-03-08T02:00:05Z start 7 indexer\n")
    run = run_command("{inputs} --packages dpkg.log --processes more --zone UTC")
    expect run.stdout.contains("ADV-103 (libxml2): patched but still running\n")
  })
}

// Runs the command on logs of 2 March 2026, whose lines are given without the date. ssl's advisory
// is published at 09:00, and version 2 fixes it.
fn run_on_day(package_lines: [Str], process_lines: [Str]) -> CommandResult {
  write_file("advisories", "A 2026-03-02T09:00:00Z ssl 2\n")
  write_file("programs", "server ssl\n")
  write_file("packages", package_lines.map(line => "2026-03-02T{line}\n").join(""))
  write_file("processes", process_lines.map(line => "2026-03-02T{line}\n").join(""))
  run_command(inputs)
}

test "a microsecond decides which copy a process gets, whatever the offsets" with scenarios {
  // Both are in the second of the change, so the one that reads as fixed is in doubt.
  (started, exit_code) = each(("11:00:00.499999+01:00", 1), ("09:00:00.500001-01:00", 4))
  with_example(() => {
    run = run_on_day(
      ["08:00:00Z install ssl 1", "10:00:00.5Z upgrade ssl 2"],
      ["{started} start 1 server"],
    )
    expect run.exit_code == exit_code
  })
}

test "a start is warned of for the rest of the second in which its library changed" with scenarios {
  (change, other_warnings) = each(
    ("10:00:00Z upgrade ssl 2", ""),
    (
      "10:00:00Z remove ssl",
      "holdouts: warning: processes:2: process 1 loads ssl while it's logged as removed, and is taken to hold no copy\n"
        + maybe_renamed(1, "ssl"),
    ),
  )
  changes: List<Str> = ["08:00:00Z install ssl 1", change]
  with_example(() => {
    expect run_on_day(changes, ["10:00:00.999Z start 1 server"]).stderr
      .contains("processes:1: process 1 loads ssl in the second that it changed")
    expect run_on_day(changes, ["08:00:00Z reboot", "10:00:01Z start 1 server"]).stderr
      == other_warnings
  })
}

test "a start that's logged just before a rollback, in the same second, is warned of"
    with scenarios {
  with_example(() => {
    run = run_on_day(
      ["08:00:00Z install ssl 2", "10:00:00.5Z rollback ssl 1", "11:00:00Z upgrade ssl 2"],
      ["08:00:00Z reboot", "10:00:00Z start 1 server"],
    )
    expect run.stderr
      == "holdouts: warning: processes:2: process 1 loads ssl in the second that "
        + "it changed, and is taken to come before the change\n"
  })
}

test "package logs that begin late, or are out of order, are warned of" with scenarios {
  reboot: List<Str> = ["12:00:00Z reboot"]
  with_example(() => {
    expect run_on_day(["09:00:00Z install ssl 2"], reboot).stderr == ""
    expect run_on_day(["09:00:01Z install ssl 2"], reboot).stderr
      .contains("the package logs don't mention ssl before A was published")
    expect run_on_day(["10:00:00Z upgrade ssl 2", "08:00:00Z install ssl 1"], reboot).stderr
      .contains("packages:2: time goes backward here")
  })
}

test "process logs that begin after the fix, or after the report's time, are warned of"
    with scenarios {
  with_example(() => {
    run = run_on_day(["08:00:00Z install ssl 1", "10:00:00Z upgrade ssl 2"], ["12:00:00Z reboot"])
    expect run.stderr
      == "holdouts: warning: packages:2: the fix for A comes before the process logs "
        + "begin, so its wait for a restart may be too short\n"
    expect run_command("{inputs} --at 2026-03-02T11:00:00Z").stderr
      == "holdouts: warning: the process logs begin after the report's time, so they show no holdouts\n"
  })
}

fn run_case(case: Case) -> CommandResult {
  for name, contents in case.files() { write_file(name, contents) }
  run_command(case.command())
}

// The output, in the form that the model gives.
fn plain_lines(output: Str) -> List<Text> {
  output.lines().filter(line => not line.is_empty()).map(line => line.words().list().join(" "))
}

fn expect_as_modeled(edit case: Case) {
  command = case.command()
  var run = run_case(case)
  while case.remove_refused_entry() is some(place) {
    expect run.exit_code == 2 and run.stdout == ""
    expect run.stderr.starts_with("holdouts: {place}: process ")
    expect run_command("{command} --plan") == run
    expect run_command("{command} --first web") == run
    run = run_case(case)
  }

  expect plain_lines(run.stdout) == case.report()
  expect run.exit_code == case.exit_code()
  if run.exit_code == 4 { expect run.stderr.starts_with("holdouts: warning: ") }
  expect run.stderr.lines().filter(line => line.contains("renamed")).map(line => "{line}\n")
    == case.loaded_but_removed().map(((library, pid)) => maybe_renamed(pid, library.name))

  planned = run_command("{command} --plan")
  expect plain_lines(planned.stdout) == case.plan()
  expect planned.exit_code == run.exit_code and planned.stderr == run.stderr

  for name in model.services + ["ssl"] {
    reordered = run_command("{command} --first {name}")
    expect plain_lines(reordered.stdout) == case.plan(name)
    expect reordered.exit_code == run.exit_code
    has_restart = planned.stdout.contains(". Restart {name}\n")
    expect reordered.stderr == run.stderr + if has_restart { "" } else { no_restart(name) }
  }
}

test "the report, the plan and the exit code agree with the slow model" (seed: u64) with scenarios {
  scenarios.run(main, autostart: false, () => {
    var rng = random.new(seed)
    var case = Case.random(edit rng)
    expect_as_modeled(edit case)
  })
}

test "a patched machine gives 4 just if the slow model finds doubt" (seed: u64) with scenarios {
  scenarios.run(main, autostart: false, () => {
    var rng = random.new(seed)
    for _ in 0..5 {
      var case = Case.random_patched(edit rng)
      expect_as_modeled(edit case)
    }
  })
}

test "a library that's misspelled for just one program is warned of" with scenarios {
  with_example(() => {
    write_file("programs", programs.utf8_lossy().replace("nginx    libssl3 ", "nginx    libssl3, "))
    expect run_command(inputs).stderr
      == "holdouts: warning: no package log or advisory mentions these libraries of the listed "
        + "programs, so check their spelling: 'libssl3,'\n"
  })
}

test "no slip of a key in a program's library changes the report unannounced" (seed: u64)
    with scenarios {
  var rng = random.new(seed)
  var lines = programs.utf8_lossy()
    .lines()
    .filter(line => not line.starts_with("#"))
    .map(line => line.words().map(word => "{word}"))
  edit words = lines[rng.below(4)]
  edit library = words[1 + rng.below(words.size - 1)]

  // A character is added, dropped or replaced.
  at = rng.below(library.size + 1)
  typed =
    rng.choice(["", " ", ",", ";", "\"", "L", "3", "é", ":amd64"]) else panic("there's a choice")
  library = "{library[..at]}{typed}{library[min(at + rng.below(2), library.size)..]}"
  with_example(() => {
    write_file("programs", lines.map(line => line.join(" ") + "\n").join(""))
    run = run_command(inputs)
    expect run.stdout == example_report.utf8_lossy() or run.stderr != ""
  })
}

// The four files of a machine where nginx is restarted an hour after ssl's fix is installed.
data Inputs {
  advisories: Text = "ADV-1 2026-03-02T09:00:00Z ssl 3.0.14-1\n",
  programs: Text = "nginx ssl\n",
  packages: Text = "2026-03-01T00:00:00Z install ssl 3.0.9-1\n{ssl_fix}",
  processes: Text = "{early_start}2026-03-03T07:00:00Z start 400 nginx web\n",
}

fn Inputs.run(self, options: Str = "") -> CommandResult {
  write_file("advisories", @advisories)
  write_file("programs", @programs)
  write_file("packages", @packages)
  write_file("processes", @processes)
  run_command("{inputs} {options}")
}

test "a misspelled library that hides a holdout gives 4" with scenarios {
  with_example(() => {
    run = Inputs { programs: "nginx ssl,\n", processes: early_start }.run()
    expect run.exit_code == 4 and run.stderr.contains("check their spelling")
    expect run.stdout == fixed_on_install("2026-03-03T06:00:00Z")
  })
}

test "process logs that begin after the fix give 4, though they have a reboot after --at"
    with scenarios {
  with_example(() => {
    late = "2026-03-04T01:00:00Z start 400 nginx web\n2026-03-06T00:00:00Z reboot\n"
    run = Inputs { processes: late }.run("--at 2026-03-05T00:00:00Z")
    expect run.exit_code == 4 and run.stderr.contains("before the process logs begin")
    expect run.stdout == fixed_on_install("2026-03-05T00:00:00Z")
  })
}

test "process logs that begin after the report's time give 4" with scenarios {
  with_example(() => {
    run = Inputs { processes: "2026-03-06T00:00:00Z reboot\n" }.run("--at 2026-03-05T00:00:00Z")
    expect run.exit_code == 4 and run.stderr.contains("begin after the report's time")
    expect run.stdout == fixed_on_install("2026-03-05T00:00:00Z")
  })
}

test "warnings that a reboot has settled are printed, and give 0" with scenarios {
  with_example(() => {
    late = """
      2026-03-04T00:00:00Z exit 77
      2026-03-04T01:00:00Z reboot
      2026-03-04T01:01:00Z start 400 nginx web

      """
    run = Inputs { processes: late }.run()
    expect run.exit_code == 0 and run.stdout == fixed_on_install("2026-03-04T01:01:00Z")
    expect run.stderr.contains("before the process logs begin")
    expect run.stderr.contains("process 77 exits")
  })
}

test "warnings that an unknown version counts as old are printed, and give 0" with scenarios {
  with_example(() => {
    run = Inputs { packages: ssl_fix }.run()
    expect run.exit_code == 0
    expect run.stdout.contains("  web      1h                  fixed at 2026-03-03T07:00:00Z\n")
    expect run.stderr.contains("so it counts as old") and run.stderr.contains("copies count as old")
  })
}

test "a reboot doesn't settle an advisory whose library no program uses" with scenarios {
  with_example(() => {
    run = Inputs {
      programs: "nginx\n",
      processes: "{early_start}2026-03-04T00:00:00Z reboot\n",
    }.run()

    expect run.exit_code == 4
    expect run.stderr == "holdouts: warning: no listed program uses ssl, which ADV-1 is about\n"
  })
}

test "an advisory without its package's epoch gives 4, unless it says that the epoch is 0"
    with scenarios {
  with_example(() => {
    machine = Inputs {
      advisories: "ADV-2 2026-03-02T09:00:00Z zlib 1.2.13-1\n",
      programs: "nginx zlib\n",
      packages: "2026-03-01T00:00:00Z install zlib 1:1.2.11-1\n",
      processes: early_start,
    }

    run = machine.run("--at 2026-03-05T00:00:00Z")
    expect run.exit_code == 4 and run.stdout.contains("ADV-2 (zlib): fixed\n")
    expect run.stderr
      == "holdouts: warning: ADV-2's fix has no epoch, but the package logs give one for zlib, "
        + "so add the fix's, even if it's 0\n"

    meant = Inputs { ..machine, advisories: "ADV-2 2026-03-02T09:00:00Z zlib 0:1.2.13-1\n" }.run()
    expect meant.exit_code == 0 and meant.stderr == ""
  })
}

// Every way in which a package log can give a version, which goes in place of V.
const version_lines: List<Text> = [
  "T00:00:00Z install ssl V",
  "T00:00:00Z upgrade ssl V",
  "T00:00:00Z rollback ssl V",
  "T00:00:00Z status installed ssl V",
  "T00:00:00Z status config-files ssl V",
  " 00:00:00 status unpacked ssl V",
  " 00:00:00 status half-installed ssl V",
  " 00:00:00 status config-files ssl V",
  " 00:00:00 install ssl <none> V",
  " 00:00:00 upgrade ssl V 4",
  " 00:00:00 upgrade ssl 4 V",
  " 00:00:00 remove ssl V <none>",
  " 00:00:00 purge ssl V <none>",
  " 00:00:00 disappear ssl V <none>",
  " 00:00:00 configure ssl V <none>",
  " 00:00:00 trigproc ssl V <none>",
]

test "a fix with no epoch is in doubt just if some line gives its library one above 0"
    with scenarios {
  fix_epoch = each("", "0:", "1:")
  (epoch, is_above_zero) = each(("", false), ("00:", false), ("1:", true), ("010:", true))
  library = each("ssl", "zlib")
  with_example(
    () => for line in version_lines {
      // The line is in a second file and after --at, and there's a reboot after the fix.
      given = line.replace("ssl", library).replace("V", "{epoch}4")
      write_file("more", "2026-03-09{given}\n2026-03-09 01:00:00 status installed bash 5\n")
      run = Inputs {
        advisories: "ADV-1 2026-03-02T09:00:00Z ssl {fix_epoch}3.0.14-1\n",
        processes: "{early_start}2026-03-04T00:00:00Z reboot\n",
      }.run("--packages more --zone UTC --at 2026-03-05T00:00:00Z")

      is_in_doubt = fix_epoch == "" and is_above_zero and library == "ssl"
      expect run.exit_code == if fix_epoch == "1:" { 1 } else if is_in_doubt { 4 } else { 0 }
      expect if is_in_doubt { run.stderr.contains("epoch") } else { run.stderr == "" }
    }
  )
}

test "a start after its library was renamed gives 4" with scenarios {
  with_example(() => {
    run = Inputs {
      packages: """
        2026-02-01T00:00:00Z install ssl 3.0.9-1
        2026-02-02T00:00:00Z remove ssl
        2026-02-02T00:00:00Z install sslt64 3.0.9-2

        """,
      processes: "2026-02-01T01:00:00Z reboot\n2026-02-03T01:00:00Z start 300 nginx web\n{early_start}",
    }.run("--at 2026-03-05T00:00:00Z")

    expect run.exit_code == 4 and run.stdout.contains("ADV-1 (ssl): fixed\n")
    expect run.stderr.lines() == [
      "holdouts: warning: processes:2: process 300 loads ssl while it's logged as removed, and is taken to hold no copy",
      "holdouts: warning: processes:4: process 400 loads ssl while it's logged as removed, and is taken to hold no copy",
      maybe_renamed(400, "ssl").trim_end(),
    ]
  })
}

test "a dpkg.log that's filtered to its upgrade lines is refused, even beside a whole one"
    with scenarios {
  with_example(() => {
    write_file("whole.log", "2026-03-03 07:00:00 status installed ssl 3.0.14-1\n")
    write_file("dpkg.log", "2026-03-04 10:00:00 upgrade ssl 3.0.14-1 3.0.9-1\n")
    machine = Inputs {
      processes: "2026-03-01T01:00:00Z reboot\n2026-03-04T12:00:00Z start 400 nginx web\n",
    }

    for others in ["", "--packages whole.log "] {
      expect machine.run("{others}--packages dpkg.log --zone UTC") == refused(
        "dpkg.log:1: the file has this line of dpkg's but no status line, so give dpkg's whole log"
      )
    }
  })
}

test "an advisory that's cut short gives 4" with scenarios {
  with_example(() => {
    run = Inputs { advisories: "ADV-1 2026-03-02T09:00:00Z ssl 3.0", processes: early_start }.run()
    expect run.exit_code == 4 and run.stdout.contains("  Fixed in               3.0\n")
    expect run.stderr
      == "holdouts: warning: advisories:1: the last line has no line end, so the file may be cut short\n"
  })
}

test "a file that's cut within a record is read as if the line had ended, but never gives 0"
    with scenarios {
  machine = Inputs {}
  (name, contents) = each(
    ("advisories", machine.advisories),
    ("programs", machine.programs),
    ("packages", machine.packages),
    ("processes", machine.processes),
  )
  whole = "\u{feff}# note\n\n" + contents.replace("\n", " # x\r\n  ")
  with_example(() => {
    expect machine.run().exit_code == 0
    for size in "\u{feff}".size..=whole.size {
      write_file(name, "{whole[..size]}\n")
      ended = run_command(inputs)
      write_file(name, whole[..size])
      cut = run_command(inputs)

      lines = whole[..size].split('\n').list()
      is_in_record =
        lines[lines.size - 1].cut('#').0.bytes.any(byte => byte.is_letter() or byte.is_digit())
      if is_in_record and ended.exit_code != 2 {
        expect cut.stdout == ended.stdout
        expect cut.exit_code == if ended.exit_code == 0 { 4 } else { ended.exit_code }
        expect cut.stderr.lines()
            .count(line => line.contains(" {name}:{lines.size}: ") and line.contains("cut"))
          == 1
      } else {
        expect cut == ended
      }
    }
  })
}

// libssl3 was renamed, and only nginx is still listed with the old name.
fn half_renamed(process_log: Str) -> Inputs {
  Inputs {
    advisories: "ADV-1 2026-03-02T00:00:00Z libssl3t64 3.0.14-1\n",
    programs: "nginx libssl3\npostfix libssl3t64\n",
    packages: """
      2026-02-01T00:00:00Z install libssl3 3.0.9-1
      2026-02-20T00:00:00Z remove libssl3
      2026-02-20T00:00:00Z install libssl3t64 3.0.9-2
      2026-03-03T00:00:00Z upgrade libssl3t64 3.0.14-1

      """,
    processes: process_log,
  }
}

fn half_renamed_report(as_of: Str) -> Text {
  """
    Fixed as of {as_of}: 1 of 1 advisory

    ADV-1 (libssl3t64): fixed
      Published              2026-03-02T00:00:00Z
      Fixed in               3.0.14-1
      On disk                3.0.14-1
      Wait for installation  1d
      Wait for a restart     0s

      WHEN                  EVENT               RESULT
      2026-03-03T00:00:00Z  3.0.14-1 installed  fixed

    """
}

fn maybe_renamed(pid: Int, library: Str) -> Text {
  "holdouts: warning: running process {pid} has loaded {library}, which is logged as removed, "
    + "so check whether it was renamed\n"
}

test "a half-finished rename gives 4, if a process started after it" with scenarios {
  machine = half_renamed("2026-03-01T08:00:00Z reboot\n2026-03-01T08:00:01Z start 400 nginx web\n")
  with_example(() => {
    expect machine.run() == CommandResult {
      exit_code: 4,
      stdout: half_renamed_report("2026-03-03T00:00:00Z"),
      stderr: maybe_renamed(400, "libssl3"),
    }
  })
}

test "a half-finished rename gives 4 until a process from before it has ended" with scenarios {
  var machine = half_renamed("""
    2026-02-10T08:00:00Z reboot
    2026-02-10T08:00:01Z start 400 nginx web
    2026-03-04T00:00:00Z start 420 postfix mail

    """)
  in_doubt = CommandResult {
    exit_code: 4,
    stdout: half_renamed_report("2026-03-04T00:00:00Z"),
    stderr: maybe_renamed(400, "libssl3"),
  }

  with_example(() => {
    expect machine.run() == in_doubt

    machine.processes += "2026-03-05T00:00:00Z exit 400\n"
    expect machine.run()
      == CommandResult { exit_code: 0, stdout: half_renamed_report("2026-03-05T00:00:00Z") }
    expect machine.run("--at 2026-03-04T00:00:00Z") == in_doubt
  })
}

// The report on nginx, which started while a rollback was half-installed.
fn rollback_report(started: Str, rolled_back: Str, patched: Str) -> Text {
  """
    Fixed as of {patched}: 0 of 1 advisory

    ADV-1 (libssl3:amd64): patched but still running
      Published              2026-03-02T00:00:00Z
      Fixed in               3.0.14-1
      On disk                3.0.14-1
      Wait for installation  1d
      Wait for a restart     0s so far

      WHEN                  EVENT               RESULT
      2026-03-01T00:00:00Z  3.0.14-1 installed  fixed
      {rolled_back}  3.0.9-1 installed   fix not installed
      {patched}  3.0.14-1 installed  patched but still running

      SERVICE  WAIT FOR A RESTART  STATE
      web      0s so far           old copy in 1 process

      HOLDOUT  SERVICE  PROGRAM  STARTED               HOLDS
      400      web      nginx    {started}  3.0.9-1

    """
}

test "a dpkg.log that's split in the middle of a rollback still shows its holdout" with scenarios {
  machine = Inputs {
    advisories: "ADV-1 2026-03-02T00:00:00Z libssl3:amd64 3.0.14-1\n",
    programs: "nginx libssl3:amd64\n",
    packages: """
      2026-03-01 00:00:00 status installed libssl3:amd64 3.0.14-1
      2026-03-03 10:00:00 upgrade libssl3:amd64 3.0.14-1 3.0.9-1

      """,
    processes: "2026-03-01T08:00:00Z reboot\n2026-03-03T10:00:02Z start 400 nginx web\n",
  }

  with_example(() => {
    write_file(
      "dpkg.log",
      """
        2026-03-03 10:00:00 status half-installed libssl3:amd64 3.0.14-1
        2026-03-03 10:00:04 status unpacked libssl3:amd64 3.0.9-1
        2026-03-04 10:00:00 status installed libssl3:amd64 3.0.14-1

        """,
    )
    expect machine.run("--packages dpkg.log --zone UTC") == CommandResult {
      exit_code: 1,
      stdout: rollback_report(
        started: "2026-03-03T10:00:02Z",
        rolled_back: "2026-03-03T10:00:00Z",
        patched: "2026-03-04T10:00:00Z",
      ),
    }
  })
}

test "a dpkg.log gives the same report and plan wherever it's split, unless a file is refused" (
  jobs: [Job; 3],
  other_cut: u8,
  wants_plan: Bool,
) with scenarios {
  // A process starts after each line, so --copies shows what was on disk then.
  var lines = List<Text>(), starts = ""
  for index, (line, _) in lines_of_jobs(jobs) {
    lines.push("2026-03-03 10:{index.zero_pad(2)}:00 {line}\n")
    starts.add("2026-03-03T10:{index.zero_pad(2)}:30Z start {index} nginx\n")
  }

  machine = Inputs {
    advisories: "A 2026-03-02T00:00:00Z ssl 2\nB 2026-03-02T00:00:00Z ssl 3\n",
    packages: lines.join(""),
    processes: starts,
  }

  options = "--zone UTC --copies {if wants_plan { "--plan" } else { "" }}"
  with_example(() => {
    whole = machine.run(options)
    expect whole.exit_code != 2
    for cut in 0..=lines.size {
      cuts = [cut, Int(other_cut) % lines.size].sorted()
      pieces =
        [lines[..cuts[0]], lines[cuts[0]..cuts[1]], lines[cuts[1]..]].map(piece => piece.join(""))
      for index, name in ["packages", "second", "third"] { write_file(name, pieces[index]) }
      split = run_command("{inputs} --packages second --packages third {options}")
      if pieces.any(has_job_but_no_status) {
        expect split.exit_code == 2 and split.stderr.contains("no status line")
      } else {
        expect split.stdout == whole.stdout and split.exit_code == whole.exit_code
      }
    }
  })
}

fn has_job_but_no_status(log: Text) -> Bool {
  log.words().any(word => word is "install" | "upgrade" | "remove") and not log.contains(" status ")
}

test "a library that's listed three times for a program gets one warning" with scenarios {
  machine = Inputs {
    programs: "nginx ssl\n".repeat(3),
    processes: "{early_start}2026-03-03T06:00:00Z start 400 nginx web\n",
  }

  with_example(() => {
    expect machine.run().stderr
      == "holdouts: warning: processes:3: process 400 loads ssl in the second that it changed, "
        + "and is taken to come after the change\n"
  })
}

test "naming a library again, for a program or in a reload, changes nothing that's printed" (
  seed: u64,
  more_lines: List<List<Library>>,
) with scenarios {
  var rng = random.new(seed)
  var case = Case.random(edit rng)
  while case.remove_refused_entry() is not none {}
  commands = ["--copies", "--plan"].map(option => "{case.command()} {option}")
  again = more_lines.map(line => "server {line.map(library => library.name).join(" ")}\n").join("")
  scenarios.run(main, autostart: false, () => {
    for name, contents in case.files() { write_file(name, contents) }
    once = commands.map(command => run_command(command))

    for name, contents in case.files() {
      if name == "programs" { write_file(name, contents + again) }
      if name.starts_with("processes") {
        write_file(name, contents.replace(" ssl", " ssl ssl").replace(" zlib", " zlib zlib"))
      }
    }

    expect commands.map(command => run_command(command)) == once
  })
}

test "a dpkg.log is accepted once its repeated hour is rewritten with an offset" with scenarios {
  machine = Inputs {
    advisories: "ADV-1 2026-03-02T00:00:00Z libssl3:amd64 3.0.14-1\n",
    programs: "nginx libssl3:amd64\n",
    packages: """
      2026-03-01 01:00:00 status installed libssl3:amd64 3.0.14-1
      2026-10-25T02:30:00+02:00 startup archives unpack
      2026-10-25T02:30:00+02:00 upgrade libssl3:amd64 3.0.14-1 3.0.9-1
      2026-10-25T02:30:00+02:00 status half-installed libssl3:amd64 3.0.14-1
      2026-10-25T02:30:04+02:00 status unpacked libssl3:amd64 3.0.9-1
      2026-10-25T02:30:05+02:00 startup packages configure
      2026-10-25T02:30:05+02:00 configure libssl3:amd64 3.0.9-1 <none>
      2026-10-25T02:30:05+02:00 status installed libssl3:amd64 3.0.9-1
      2026-10-26 01:30:00 upgrade libssl3:amd64 3.0.9-1 3.0.14-1
      2026-10-26 01:30:00 status installed libssl3:amd64 3.0.14-1

      """,
    processes: "2026-10-20T08:00:00Z reboot\n2026-10-25T00:30:02Z start 400 nginx web\n",
  }

  with_example(() => {
    expect machine.run("--zone Europe/Berlin") == CommandResult {
      exit_code: 1,
      stdout: rollback_report(
        started: "2026-10-25T00:30:02Z",
        rolled_back: "2026-10-25T00:30:00Z",
        patched: "2026-10-26T00:30:00Z",
      ),
    }
  })
}

test "dpkg's upgrade line needs a status line, whatever the form of its time" with scenarios {
  machine = Inputs {
    advisories: "ADV-1 2026-03-02T00:00:00Z ssl 2\n",
    packages: "2026-03-01T00:00:00Z install ssl 2\n2026-03-03T10:00:00Z upgrade ssl 2 1\n",
    processes: "2026-03-01T08:00:00Z reboot\n2026-03-04T00:00:00Z start 400 nginx web\n",
  }

  with_example(() => {
    expect machine.run() == refused(
      "packages:2: the file has this line of dpkg's but no status line, so give dpkg's whole log"
    )
  })
}

test "a rollback that dpkg gave up isn't installed by a later removal, wherever the log is split"
    with scenarios {
  lines: List<Text> = [
    "2026-03-01 00:00:00 status installed ssl 2\n",
    "2026-03-03 10:00:00 upgrade ssl 2 1\n",
    "2026-03-03 10:00:00 status half-configured ssl 2\n",
    "2026-03-03 10:00:01 status installed ssl 2\n",
    "2026-03-09 10:00:00 status half-configured ssl 2\n",
    "2026-03-09 10:00:00 status half-installed ssl 2\n",
    "2026-03-09 10:00:04 status config-files ssl 2\n",
  ]
  cut = each(0..=lines.size)
  machine = Inputs {
    advisories: "ADV-1 2026-03-02T00:00:00Z ssl 2\n",
    packages: lines[..cut].join(""),
    processes: """
      2026-03-01T08:00:00Z reboot
      2026-03-09T10:00:02Z start 400 nginx web
      2026-03-09T11:00:00Z exit 400

      """,
  }

  stdout = """
    Fixed as of 2026-03-09T11:00:00Z: 1 of 1 advisory

    ADV-1 (ssl): fixed
      Published              2026-03-02T00:00:00Z
      Fixed in               2
      On disk                none
      Wait for installation  0s
      Wait for a restart     0s

      WHEN                  EVENT        RESULT
      2026-03-01T00:00:00Z  2 installed  fixed

    """
  with_example(() => {
    write_file("rest", lines[cut..].join(""))
    expect machine.run("--packages rest --zone UTC") == CommandResult { exit_code: 0, stdout }
  })
}
