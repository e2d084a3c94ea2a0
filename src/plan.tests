import random
import ./events { Event, Program }
import ./samples {
  advisory_of, hour, install_ssl, machine_after, pick, start_server, start_shell, version_of,
}

fn installations(advisories: [Advisory], machine: Machine) -> List<Installation> {
  steps_for(advisories, machine).filter_map(step => if step is :install(it) { it } else { none })
}

test "an installation is for just the advisories that find the copy on disk old" {
  advisories = [
    advisory_of("A-9", "ssl", "3", 7),
    advisory_of("A-1", "ssl", "2", 1),
    advisory_of("A-10", "ssl", "10"),
    advisory_of("A-2", "ssl", "4", 5),
  ]
  expect installations(advisories, machine_after([install_ssl("2")])) == [
    Installation {
      library: "ssl",
      version: version_of("10").value,
      advisory_names: ["A-10", "A-2", "A-9"],
      due: hour(5),
    },
  ]
}

test "the highest fix is spelled as in the first advisory that has it" {
  (first, second) = each(("2.10", "2.10-0"), ("2.10-0", "2.10"), ("0:2.010", "2.10"))
  advisories = [
    advisory_of("C", "ssl", "2.9"),
    advisory_of("B", "ssl", first),
    advisory_of("A", "ssl", second),
  ]
  expect installations(advisories, Machine {}).map(step => step.version.text) == [first]
}

test "a library of unknown version has to be installed, and one that's fixed or removed doesn't" {
  advisories = [advisory_of("A", "ssl", "2"), advisory_of("A", "zlib", "2")]
  machine = machine_after([each(install_ssl("2"), install_ssl("3"), :remove("ssl"))])
  expect installations(advisories, machine).map(step => (step.library, step.due))
    == [("zlib", none)]
}

test "a restart is for each advisory that has a holdout in the service, and lists each holdout once" {
  advisories = [
    advisory_of("B", "ssl", "2", 9),
    advisory_of("B", "zlib", "2", 4),
    advisory_of("A", "ssl", "1", 1),
  ]
  machine = machine_after([
    install_ssl("1"),
    start_server(10, "web"),
    :fork(10, 9),
    install_ssl("2"),
    :remove("zlib"),
    start_server(8, "web"),
    start_server(7, "mail"),
  ])
  expect steps_for(advisories, machine) == [
    :restart(Restart {
      service: "web",
      processes: [9, 10],
      after: [],
      missing: ["zlib"],
      advisory_names: ["B"],
      due: hour(4),
    }),
  ]
}

test "a restart waits for a library that only a process with no old copy has, even as none" {
  advisories = [advisory_of("A", "ssl", "2", each(none, some(9))), advisory_of("B", "zlib", "2", 3)]
  machine = machine_after([
    each(install_ssl("2"), :remove("ssl")),
    start_shell(1),
    :fork(1, 2),
    :reload(1, ["zlib"]),
    :reload(2, ["ssl"]),
    :remove("zlib"),
    install_ssl("1"),
  ])
  [:install(installation), :restart(restart)] =
    steps_for(advisories, machine) else panic("expected an installation and then a restart")
  expect restart.processes == [1] and restart.after == ["ssl"]
  expect installation.advisory_names == ["A"] and installation.due == hour(3)
}

test "steps go by due time with none last, then installations first, and then by name" {
  advisories = [
    advisory_of("A", "xml", "2"),
    advisory_of("A", "png", "2"),
    advisory_of("A", "gif", "2", 2),
    advisory_of("A", "zlib", "2", 1),
    advisory_of("A", "ssl", "2", 5),
  ]
  machine = machine_after([start_server(1, "web"), start_server(2, "mail"), start_server(3, "Web")])
  expect steps_for(advisories, machine).map(step => "{step.name()}")
    == ["ssl", "zlib", "Web", "mail", "web", "gif", "png", "xml"]
}

test "a restart that's put first takes along just the installations that it waits for" {
  advisories = [
    advisory_of("A", "gif", "2", 1),
    advisory_of("A", "zlib", "2", 2),
    advisory_of("A", "png", "2", 3),
    advisory_of("A", "ssl", "2", 4),
  ]
  machine = machine_after([start_server(1, "mail"), start_using(2, "gif", ["ssl"])])
  (service, order) = each(
    ("nobody", "gif ssl zlib *mail png *gif"),
    ("png", "gif ssl zlib *mail png *gif"),
    ("mail", "ssl zlib *mail gif png *gif"),
    ("gif", "ssl *gif gif zlib *mail png"),
  )
  var steps = steps_for(advisories, machine)
  put_first(edit steps, service)
  expect steps.map(step => "{if step is :restart(_) { "*" } else { "" }}{step.name()}").join(" ")
    == order
}

const libraries: List<Text> = ["ssl", "xml", "zlib"]
const versions: List<Text> = ["1", "2~rc1", "2", "2-0", "10", "1:1"]
const services: List<Text> = ["mail", "ssl", "web"]

fn start_using(pid: Pid, service: Str, used: [Text]) -> Event {
  :start(pid, Frozen.of(Program { name: service, libraries: used }), service)
}

fn random_audit(edit rng: random.Rng) -> Audit {
  var audit = Audit(List.filled_by(rng.below(5) + 1, index => {
    due_hour = if rng.below(3) == 0 { none } else { some(rng.below(3)) }
    advisory_of("A{index}", pick(edit rng, libraries), pick(edit rng, versions), due_hour)
  }))

  for _ in 0..rng.below(20) {
    library = pick(edit rng, libraries)
    pid = rng.below(6)
    audit.apply(match rng.below(8) {
      0..=2 => :install(library, version_of(pick(edit rng, versions)))
      3 => :remove(library)
      4 if audit.machine.processes.has(pid) => :reload(pid, [library])
      else => start_using(pid, pick(edit rng, services), libraries.filter(_ => rng.below(2) == 0))
    })
  }

  audit
}

// Replays the steps as the events that they'd cause. Returns true if every advisory is then fixed,
// and no restart loaded an old copy.
fn is_mended_by(steps: [Step], before: Audit) -> Bool {
  var audit = copy before
  for index, step in steps {
    match step {
      :install(it) => audit.apply(:install(it.library, Frozen.of(it.version)))
      :restart(it) => {
        used = libraries.filter(library => before.machine.processes.any((_, process) => {
          process.service() == it.service and process.copies.has(library)
        }))

        for pid in it.processes { audit.apply(:exit(pid)) }
        new_pid = 100 + index
        audit.apply(start_using(new_pid, it.service, used))
        if audit.watches.any(watch => watch.holders.service_of.has(new_pid)) { return false }
      }
    }
  }

  audit.watches.all(watch => watch.phase() == :fixed)
}

test "doing the steps in order mends the machine, and none can be left out" (seed: u64) {
  var rng = random.new(seed)
  for _ in 0..10 {
    audit = random_audit(edit rng)
    steps = remaining_steps(audit)
    expect is_mended_by(steps, audit)
    for index in 0..steps.size {
      expect not is_mended_by(steps[..index] + steps[index + 1..], audit)
    }
  }
}

test "whichever service is put first, the same steps still mend the machine" (seed: u64) {
  var rng = random.new(seed)
  for _ in 0..10 {
    audit = random_audit(edit rng)
    usual = remaining_steps(audit)
    for service in services {
      steps = remaining_steps(audit, service)
      expect steps.size == usual.size and usual.all(step => steps.has(step))
      expect is_mended_by(steps, audit)
    }
  }
}
