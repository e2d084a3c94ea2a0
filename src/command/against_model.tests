// The whole command, on the made-up machines of command_model.tests.
import random
import server/scenarios
import ../command_model { Case }
import ../main { maybe_renamed, no_restart, on_new_machine, run_written }
import ../model { Library }

// The output, in the form that the model gives.
fn plain_lines(output: Str) -> List<Text> {
  output.lines().filter(line => not line.is_empty()).map(line => line.words().list().join(" "))
}

fn expect_as_modeled(edit case: Case) {
  options = case.options()
  case.files().write()
  var run = run_written(options)
  while case.remove_refused_entry() is some(place) {
    expect run.exit_code == 2 and run.stdout == ""
    expect run.stderr.starts_with("holdouts: {place}: process ")
    expect run_written("{options} --plan") == run
    expect run_written("{options} --first web") == run
    case.files().write()
    run = run_written(options)
  }

  expect plain_lines(run.stdout) == case.report()
  expect run.exit_code == case.exit_code()
  if run.exit_code == 4 { expect run.stderr.starts_with("holdouts: warning: ") }
  expect run.stderr.lines().filter(line => line.contains("renamed")).map(line => "{line}\n")
    == case.loaded_but_removed().map(((library, pid)) => maybe_renamed(pid, library.name))

  planned = run_written("{options} --plan")
  expect plain_lines(planned.stdout) == case.plan()
  expect planned.exit_code == run.exit_code and planned.stderr == run.stderr

  for name in model.services + ["ssl"] {
    reordered = run_written("{options} --first {name}")
    expect plain_lines(reordered.stdout) == case.plan(name)
    expect reordered.exit_code == run.exit_code
    has_restart = planned.stdout.contains(". Restart {name}\n")
    expect reordered.stderr == run.stderr + if has_restart { "" } else { no_restart(name) }
  }
}

test "the report, the plan and the exit code agree with the slow model" (seed: u64) with scenarios {
  var rng = random.new(seed)
  on_new_machine(() => {
    var case = Case.random(edit rng)
    expect_as_modeled(edit case)
  })
}

test "a patched machine gives 4 just if the slow model finds doubt" (seed: u64) with scenarios {
  var rng = random.new(seed)
  on_new_machine(() => {
    for _ in 0..5 {
      var case = Case.random_patched(edit rng)
      expect_as_modeled(edit case)
    }
  })
}

fn with_libraries_twice(log: Str) -> Text {
  log.replace(" ssl", " ssl ssl").replace(" zlib", " zlib zlib")
}

test "naming a library again, for a program or in a reload, changes nothing that's printed" (
  seed: u64,
  more_lines: List<List<Library>>,
) with scenarios {
  var rng = random.new(seed)
  var case = Case.random(edit rng)
  while case.remove_refused_entry() is not none {}

  var repeated = case.files()
  for line in more_lines {
    repeated.programs += "server {line.map(library => library.name).join(" ")}\n"
  }

  repeated.processes = with_libraries_twice(repeated.processes)
  for edit other in repeated.others {
    if other.0 == "processes2" { other.1 = with_libraries_twice(other.1) }
  }

  commands = ["--copies", "--plan"].map(option => "{case.options()} {option}")
  on_new_machine(() => {
    case.files().write()
    once = commands.map(options => run_written(options))
    repeated.write()
    expect commands.map(options => run_written(options)) == once
  })
}
