import random
import ./events { Event, Program }
import ./samples { hour, install_ssl, start_server, start_shell, version_of }

fn line(name: Str, library: Str, fix: Str, due_hour: Int? = none) -> Advisory {
  Advisory {
    name,
    published: hour(0),
    library,
    fixed_in: version_of(fix).value,
    due: due_hour.map(count => hour(count)),
  }
}

fn machine_after(events: [Event]) -> Machine {
  var machine = Machine {}
  for event in events { machine.apply(hour(0), event) }
  machine
}

fn installations(lines: [Advisory], machine: Machine) -> List<Installation> {
  steps_for(lines, machine).filter_map(step => if step is :install(it) { it } else { none })
}

test "an installation is for just the lines that find the copy on disk old" {
  lines = [
    line("A-9", "ssl", "3", 7),
    line("A-1", "ssl", "2", 1),
    line("A-10", "ssl", "10"),
    line("A-2", "ssl", "4", 5),
  ]
  expect installations(lines, machine_after([install_ssl("2")])) == [
    Installation {
      library: "ssl",
      version: version_of("10").value,
      advisories: ["A-10", "A-2", "A-9"],
      due: hour(5),
    },
  ]
}

test "the highest fix is spelled as on the first line that has it" {
  (first, second) = each(("2.10", "2.10-0"), ("2.10-0", "2.10"), ("0:2.010", "2.10"))
  lines = [line("C", "ssl", "2.9"), line("B", "ssl", first), line("A", "ssl", second)]
  expect installations(lines, Machine {}).map(step => step.version.text) == [first]
}

test "a library of unknown version has to be installed, and one that's fixed or removed doesn't" {
  lines = [line("A", "ssl", "2"), line("A", "zlib", "2")]
  machine = machine_after([each(install_ssl("2"), install_ssl("3"), :remove("ssl"))])
  expect installations(lines, machine).map(step => (step.library, step.due)) == [("zlib", none)]
}

test "a restart is for each line that has a holdout in the service, and lists each holdout once" {
  lines = [line("B", "ssl", "2", 9), line("B", "zlib", "2", 4), line("A", "ssl", "1", 1)]
  machine = machine_after([
    install_ssl("1"),
    start_server(10, "web"),
    :fork(10, 9),
    install_ssl("2"),
    :remove("zlib"),
    start_server(8, "web"),
    start_server(7, "mail"),
  ])
  expect steps_for(lines, machine) == [
    :restart(Restart {
      service: "web",
      processes: [9, 10],
      after: [],
      missing: ["zlib"],
      advisories: ["B"],
      due: hour(4),
    }),
  ]
}

test "a restart waits for a library that only a process with no old copy has, even as none" {
  lines = [line("A", "ssl", "2", each(none, some(9))), line("B", "zlib", "2", 3)]
  machine = machine_after([
    each(install_ssl("2"), :remove("ssl")),
    start_shell(1),
    :fork(1, 2),
    :reload(1, ["zlib"]),
    :reload(2, ["ssl"]),
    :remove("zlib"),
    install_ssl("1"),
  ])
  [:install(installation), :restart(restart)] =
    steps_for(lines, machine) else panic("expected an installation and then a restart")
  expect restart.processes == [1] and restart.after == ["ssl"]
  expect installation.advisories == ["A"] and installation.due == hour(3)
}

test "steps go by due time with none last, then installations first, and then by name" {
  lines = [
    line("A", "xml", "2"),
    line("A", "png", "2"),
    line("A", "gif", "2", 2),
    line("A", "zlib", "2", 1),
    line("A", "ssl", "2", 5),
  ]
  machine = machine_after([start_server(1, "web"), start_server(2, "mail"), start_server(3, "Web")])
  expect steps_for(lines, machine).map(step => "{step.name()}")
    == ["ssl", "zlib", "Web", "mail", "web", "gif", "png", "xml"]
}

test "a restart that's put first takes along just the installations that it waits for" {
  lines = [
    line("A", "gif", "2", 1),
    line("A", "zlib", "2", 2),
    line("A", "png", "2", 3),
    line("A", "ssl", "2", 4),
  ]
  machine = machine_after([start_server(1, "mail"), start_using(2, "gif", ["ssl"])])
  (service, order) = each(
    ("nobody", "gif ssl zlib *mail png *gif"),
    ("png", "gif ssl zlib *mail png *gif"),
    ("mail", "ssl zlib *mail gif png *gif"),
    ("gif", "ssl *gif gif zlib *mail png"),
  )
  var steps = steps_for(lines, machine)
  put_first(edit steps, service)
  expect steps.map(step => "{if step is :restart(_) { "*" } else { "" }}{step.name()}").join(" ")
    == order
}

const libraries: List<Text> = ["ssl", "xml", "zlib"]
const versions: List<Text> = ["1", "2~rc1", "2", "2-0", "10", "1:1"]
const services: List<Text> = ["mail", "ssl", "web"]

fn pick(edit rng: random.Rng, choices: [Text]) -> Text { choices[rng.below(choices.size)] }

fn start_using(pid: Pid, service: Str, used: [Text]) -> Event {
  :start(pid, Frozen.of(Program { name: service, libraries: used }), service)
}

fn random_audit(edit rng: random.Rng) -> Audit {
  var audit = Audit(List.filled_by(rng.below(5) + 1, index => {
    due_hour = if rng.below(3) == 0 { none } else { some(rng.below(3)) }
    line("A{index}", pick(edit rng, libraries), pick(edit rng, versions), due_hour)
  }))

  for _ in 0..rng.below(20) {
    library = pick(edit rng, libraries)
    pid = rng.below(6)
    audit.apply(match rng.below(8) {
      0..=2 => :install(library, version_of(pick(edit rng, versions)))
      3 => :remove(library)
      4 if audit.machine.processes.has(pid) => :reload(pid, [library])
      else => start_using(pid, pick(edit rng, services), libraries.filter(_ => rng.below(2) == 0))
    })
  }

  audit
}

// Replays the steps as the events that they'd cause. Returns true if every advisory is then fixed,
// and no restart loaded an old copy.
fn is_mended_by(steps: [Step], before: Audit) -> Bool {
  var audit = copy before
  for index, step in steps {
    match step {
      :install(it) => audit.apply(:install(it.library, Frozen.of(it.version)))
      :restart(it) => {
        used = libraries.filter(library => before.machine.processes.any((_, process) => {
          process.service() == it.service and process.copies.has(library)
        }))

        for pid in it.processes { audit.apply(:exit(pid)) }
        new_pid = 100 + index
        audit.apply(start_using(new_pid, it.service, used))
        if audit.watches.any(watch => watch.holders.service_of.has(new_pid)) { return false }
      }
    }
  }

  audit.watches.all(watch => watch.phase() == :fixed)
}

test "doing the steps in order mends the machine, and none can be left out" (seed: u64) {
  var rng = random.new(seed)
  for _ in 0..10 {
    audit = random_audit(edit rng)
    steps = remaining_steps(audit)
    expect is_mended_by(steps, audit)
    for index in 0..steps.size {
      expect not is_mended_by(steps[..index] + steps[index + 1..], audit)
    }
  }
}

test "whichever service is put first, the same steps still mend the machine" (seed: u64) {
  var rng = random.new(seed)
  for _ in 0..10 {
    audit = random_audit(edit rng)
    usual = remaining_steps(audit)
    for service in services {
      steps = remaining_steps(audit, service)
      expect steps.size == usual.size and usual.all(step => steps.has(step))
      expect is_mended_by(steps, audit)
    }
  }
}
