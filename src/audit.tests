import ./samples { audit_after, hour, install_ssl, ssl_advisory, start_server, start_shell }

// Replays 100 hours, with each event at its hour, for an advisory from hour 10 that ssl 2 fixes.
fn watched(events: [(Int, Event)]) -> Watch {
  var audit = audit_after(ssl_advisory(published_hour: 10), events)
  audit.advance(hour(100))
  audit.watches[0]
}

// Process 1 of the service web holds ssl 1, and ssl 2 is installed at hour 12.
fn patched_then(events: [(Int, Event)]) -> Watch {
  watched([(0, install_ssl("1")), (1, start_server(1, "web")), (12, install_ssl("2"))][..] + events)
}

test "a service holds out until its last process with the old copy has gone" {
  restarted = patched_then([(13, :fork(1, 2)), (14, :exit(1)), (14, start_server(3, "web"))])
  expect restarted.phase() == :awaiting_restart and restarted.holders.service_of.keys() == [2]
  expect restarted.holders.tallies["web"].processes == 1

  last: Event = each(:exit(2), :boot, :reload(2, ["ssl"]), start_server(2), start_shell(2))
  drained = patched_then([(13, :fork(1, 2)), (14, :exit(1)), (15, last)])
  expect drained.phase() == :fixed and drained.holders.tallies["web"].processes == 0
}

test "a rollback reopens an advisory, unless it's to a version that has the fix" {
  expect patched_then([(13, :boot), (14, install_ssl("1"))]).phase() == :awaiting_install
  expect patched_then([(13, :boot), (14, install_ssl("3")), (15, install_ssl("2"))]).phase()
    == :fixed
}

test "removing a library doesn't take it from a process" {
  expect patched_then([(13, :remove("ssl"))]).phase() == :awaiting_restart
  expect patched_then([(13, :remove("ssl")), (14, :exit(1))]).phase() == :fixed
}

test "a copy of unknown version counts as old" {
  expect watched([]).phase() == :awaiting_install
  expect watched([(0, start_server(1)), (12, install_ssl("2"))]).phase() == :awaiting_restart
}

fn Watch.waits(self) -> (Duration, Duration) { (@install_wait, @restart_wait) }

test "one wait runs from publication to installation, and the other from there to the last exit" {
  watch = patched_then([(13, :fork(1, 2)), (14, :exit(1)), (20, :exit(2))])
  expect watch.waits() == (2h, 8h) and watch.wait_of("web") == 8h
  expect watch.holders.tallies["web"].last_release == hour(20)
  expect watch.milestones.map(milestone => milestone.at) == [hour(12), hour(20)]
}

test "a wait that isn't over runs to the end" {
  expect patched_then([]).waits() == (2h, 88h) and patched_then([]).wait_of("web") == 88h
  expect watched([(0, install_ssl("1")), (1, start_server(1))]).waits() == (90h, 0s)
}

test "a rollback resumes the wait for installation, and pauses the wait for a restart" {
  watch = patched_then([
    (15, install_ssl("1")),
    (16, start_server(2, "mail")),
    (20, install_ssl("2")),
    (21, :exit(1)),
    (30, :boot),
  ])
  expect watch.waits() == (2h + 5h, 3h + 10h)
  expect watch.wait_of("web") == 3h + 1h and watch.wait_of("mail") == 10h
}

test "a fix that's installed before its advisory only leaves the wait for a restart" {
  watch = watched([(0, install_ssl("1")), (1, start_server(1)), (4, install_ssl("2")), (11, :boot)])
  expect watch.waits() == (0s, 7h)
}
