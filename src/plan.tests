import ./events { Event }
import ./samples { hour, install_ssl, version_of }

fn line(name: Str, library: Str, fix: Str, due_hour: Int? = none) -> Advisory {
  Advisory {
    name,
    published: hour(0),
    library,
    fixed_in: version_of(fix).value,
    due: due_hour.map(count => hour(count)),
  }
}

fn machine_after(events: [Event]) -> Machine {
  var machine = Machine {}
  for event in events { machine.apply(hour(0), event) }
  machine
}

test "an installation is for just the lines that find the copy on disk old" {
  lines = [
    line("A-9", "ssl", "3", 7),
    line("A-1", "ssl", "2", 1),
    line("A-10", "ssl", "10"),
    line("A-2", "ssl", "4", 5),
  ]
  expect installations(lines, machine_after([install_ssl("2")])) == [
    Installation {
      library: "ssl",
      version: version_of("10").value,
      advisories: ["A-10", "A-2", "A-9"],
      due: hour(5),
    },
  ]
}

test "the highest fix is spelled as on the first line that has it" {
  (first, second) = each(("2.10", "2.10-0"), ("2.10-0", "2.10"), ("0:2.010", "2.10"))
  lines = [line("C", "ssl", "2.9"), line("B", "ssl", first), line("A", "ssl", second)]
  expect installations(lines, Machine {}).map(step => step.version.text) == [first]
}

test "a library of unknown version has to be installed, and one that's fixed or removed doesn't" {
  lines = [line("A", "ssl", "2"), line("A", "zlib", "2")]
  machine = machine_after([each(install_ssl("2"), install_ssl("3"), :remove("ssl"))])
  expect installations(lines, machine).map(step => (step.library, step.due)) == [("zlib", none)]
}
