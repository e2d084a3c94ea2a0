import ./samples { hour, install_ssl, start_server, start_shell, version_of }

// Process 1 is running with ssl 1, and ssl 2 is on disk, before the events happen.
fn patched_then(events: [Event]) -> Machine {
  var machine = Machine {}
  for event in [install_ssl("1"), start_server(1, "web"), install_ssl("2")][..] + events {
    machine.apply(hour(0), event)
  }

  machine
}

fn Machine.holds(self, pid: Pid, version: Str) -> Bool {
  @processes[pid].copy_of("ssl") == :known(version_of(version))
}

test "a process keeps its copy through upgrades, rollbacks and removals" {
  machine = patched_then([start_server(2), install_ssl("1"), start_server(3), :remove("ssl")])
  expect machine.holds(1, "1") and machine.holds(2, "2") and machine.holds(3, "1")
}

test "a child keeps the old copy after its parent exits, until it starts a program" {
  expect patched_then([:fork(1, 2), :exit(1), :fork(2, 3)]).holds(3, "1")

  machine = patched_then([:fork(1, 2), :fork(1, 3), start_server(2), start_shell(3)])
  expect machine.holds(1, "1") and machine.holds(2, "2")
  expect machine.processes[3].copy_of("ssl") == :absent
}

test "a reload only replaces what it names" {
  expect patched_then([:reload(1, []), :reload(1, ["zlib"])]).holds(1, "1")

  machine = patched_then([:fork(1, 2), :reload(1, ["ssl"])])
  expect machine.holds(1, "2") and machine.holds(2, "1")
}

test "a reboot ends every process, and keeps the disk" {
  machine = patched_then([:fork(1, 2), :boot, start_server(2)])
  expect machine.processes.keys() == [2] and machine.holds(2, "2")
  expect patched_then([:boot, :fork(1, 2)]) fails NotRunning { pid: 1 }
  expect patched_then([:boot, :reload(1, [])]) fails NotRunning { pid: 1 }
}

test "a removed library isn't loaded, and one that was never logged is of unknown version" {
  process = patched_then([:remove("ssl"), start_server(2)]).processes[2]
  expect process.copy_of("ssl") == :absent and process.copy_of("zlib") == :unknown
}

test "a named service outlasts a fork and an exec, and otherwise the program is the service" {
  expect patched_then([:fork(1, 2), start_shell(2)]).processes[2].service() == "web"
  expect patched_then([:fork(1, 2), start_server(2, "mail")]).processes[2].service() == "mail"
  expect patched_then([start_shell(2), start_server(2)]).processes[2].service() == "server"
  expect patched_then([:exit(1), start_shell(1)]).processes[1].service() == "shell"
}
