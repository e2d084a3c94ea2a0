import ./samples { install_ssl, machine_after, start_server, start_shell, version_of }

// Process 1 is running with ssl 1, and ssl 2 is on disk, before the events happen.
fn after_upgrade(events: [Event]) -> Machine {
  machine_after([install_ssl("1"), start_server(1, "web"), install_ssl("2")][..] + events)
}

fn Machine.holds(self, pid: Pid, version: Str) -> Bool {
  @processes[pid].copy_of("ssl") == :known(version_of(version))
}

test "a process keeps its copy through upgrades, rollbacks and removals" {
  machine = after_upgrade([start_server(2), install_ssl("1"), start_server(3), :remove("ssl")])
  expect machine.holds(1, "1") and machine.holds(2, "2") and machine.holds(3, "1")
}

test "a child keeps the old copy after its parent exits, until it starts a program" {
  expect after_upgrade([:fork(1, 2), :exit(1), :fork(2, 3)]).holds(3, "1")

  machine = after_upgrade([:fork(1, 2), :fork(1, 3), start_server(2), start_shell(3)])
  expect machine.holds(1, "1") and machine.holds(2, "2")
  expect machine.processes[3].copy_of("ssl") == :absent
}

test "a reload only replaces what it names" {
  expect after_upgrade([:reload(1, []), :reload(1, ["zlib"])]).holds(1, "1")

  machine = after_upgrade([:fork(1, 2), :reload(1, ["ssl"])])
  expect machine.holds(1, "2") and machine.holds(2, "1")
}

test "a reboot ends every process, and keeps the disk" {
  machine = after_upgrade([:fork(1, 2), :boot, start_server(2)])
  expect machine.processes.keys() == [2] and machine.holds(2, "2")
  expect after_upgrade([:boot, :fork(1, 2)]) fails NotRunning { pid: 1 }
  expect after_upgrade([:boot, :reload(1, [])]) fails NotRunning { pid: 1 }
}

test "a removed library isn't loaded, and one that was never logged is of unknown version" {
  process = after_upgrade([:remove("ssl"), start_server(2)]).processes[2]
  expect process.copy_of("ssl") == :absent and process.copy_of("zlib") == :unknown
}

test "a named service outlasts a fork and an exec, and otherwise the program is the service" {
  expect after_upgrade([:fork(1, 2), start_shell(2)]).processes[2].service() == "web"
  expect after_upgrade([:fork(1, 2), start_server(2, "mail")]).processes[2].service() == "mail"
  expect after_upgrade([start_shell(2), start_server(2)]).processes[2].service() == "server"
  expect after_upgrade([:exit(1), start_shell(1)]).processes[1].service() == "shell"
}
