import ./events { Event }
import ./samples { hour, install_ssl, start_server, start_shell, version_of }

fn line(name: Str, library: Str, fix: Str, due_hour: Int? = none) -> Advisory {
  Advisory {
    name,
    published: hour(0),
    library,
    fixed_in: version_of(fix).value,
    due: due_hour.map(count => hour(count)),
  }
}

fn machine_after(events: [Event]) -> Machine {
  var machine = Machine {}
  for event in events { machine.apply(hour(0), event) }
  machine
}

fn installations(lines: [Advisory], machine: Machine) -> List<Installation> {
  steps_for(lines, machine).filter_map(step => if step is :install(it) { it } else { none })
}

test "an installation is for just the lines that find the copy on disk old" {
  lines = [
    line("A-9", "ssl", "3", 7),
    line("A-1", "ssl", "2", 1),
    line("A-10", "ssl", "10"),
    line("A-2", "ssl", "4", 5),
  ]
  expect installations(lines, machine_after([install_ssl("2")])) == [
    Installation {
      library: "ssl",
      version: version_of("10").value,
      advisories: ["A-10", "A-2", "A-9"],
      due: hour(5),
    },
  ]
}

test "the highest fix is spelled as on the first line that has it" {
  (first, second) = each(("2.10", "2.10-0"), ("2.10-0", "2.10"), ("0:2.010", "2.10"))
  lines = [line("C", "ssl", "2.9"), line("B", "ssl", first), line("A", "ssl", second)]
  expect installations(lines, Machine {}).map(step => step.version.text) == [first]
}

test "a library of unknown version has to be installed, and one that's fixed or removed doesn't" {
  lines = [line("A", "ssl", "2"), line("A", "zlib", "2")]
  machine = machine_after([each(install_ssl("2"), install_ssl("3"), :remove("ssl"))])
  expect installations(lines, machine).map(step => (step.library, step.due)) == [("zlib", none)]
}

test "a restart is for each line that has a holdout in the service, and lists each holdout once" {
  lines = [line("B", "ssl", "2", 9), line("B", "zlib", "2", 4), line("A", "ssl", "1", 1)]
  machine = machine_after([
    install_ssl("1"),
    start_server(10, "web"),
    :fork(10, 9),
    install_ssl("2"),
    :remove("zlib"),
    start_server(8, "web"),
    start_server(7, "mail"),
  ])
  expect steps_for(lines, machine) == [
    :restart(Restart {
      service: "web",
      processes: [9, 10],
      after: [],
      missing: ["zlib"],
      advisories: ["B"],
      due: hour(4),
    }),
  ]
}

test "a restart waits for a library that only a process with no old copy has, even as none" {
  lines = [line("A", "ssl", "2", each(none, some(9))), line("B", "zlib", "2", 3)]
  machine = machine_after([
    each(install_ssl("2"), :remove("ssl")),
    start_shell(1),
    :fork(1, 2),
    :reload(1, ["zlib"]),
    :reload(2, ["ssl"]),
    :remove("zlib"),
    install_ssl("1"),
  ])
  [:install(installation), :restart(restart)] =
    steps_for(lines, machine) else panic("expected an installation and then a restart")
  expect restart.processes == [1] and restart.after == ["ssl"]
  expect installation.advisories == ["A"] and installation.due == hour(3)
}

test "steps go by due time with none last, then installations first, and then by name" {
  lines = [
    line("A", "xml", "2"),
    line("A", "png", "2"),
    line("A", "gif", "2", 2),
    line("A", "zlib", "2", 1),
    line("A", "ssl", "2", 5),
  ]
  machine = machine_after([start_server(1, "web"), start_server(2, "mail"), start_server(3, "Web")])
  expect steps_for(lines, machine).map(step => "{step.name()}")
    == ["ssl", "zlib", "Web", "mail", "web", "gif", "png", "xml"]
}
