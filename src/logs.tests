import ./samples { hour, install_ssl, package_records, refusal, source_of, start_server }

// Puts hour 1 before each line.
fn log_of(lines: [Str]) -> Source {
  source_of(lines.map(line => "1970-01-01T01:00:00Z {line}\n").join(""))
}

fn process_records(lines: [Str]) -> List<Record> {
  read_process_log(log_of(lines), lists.read_programs(source_of("server ssl zlib")))
}

test "each kind of package record is read" {
  records =
    package_records(log_of(["install ssl 1", "upgrade ssl 3", "rollback ssl 2", "remove ssl"]))
  expect records.all(record => record.at == hour(1))
  expect records.map(record => record.event)
    == [install_ssl("1"), install_ssl("3"), install_ssl("2"), :remove("ssl")]
}

test "each kind of process record is read" {
  cases: List<(Str, Event)> = [
    ("reboot", :boot),
    ("start 1 server", start_server(1)),
    ("start 1 server web", start_server(1, "web")),
    ("fork 1 2", :fork(1, 2)),
    ("reload 1", :reload(1, [])),
    ("reload 1 # ssl stays loaded", :reload(1, [])),
    ("reload 1 ssl zlib", :reload(1, ["ssl", "zlib"])),
    ("exit 1", :exit(1)),
  ]
  for (line, event) in cases {
    expect process_records([line]).map(record => (record.at, record.event)) == [(hour(1), event)]
  }
}

test "a bad package record is refused" {
  expect refusal(() => package_records(log_of([
    each("", "install ssl", "upgrade ssl 1 2 3", "exit 1"),
  ]))) == "in:1: expected install, upgrade or rollback LIBRARY VERSION, or remove LIBRARY"
}

test "a bad process record is refused" {
  (line, reason) = each(
    ("", "expected start, fork, reload, exit or reboot"),
    ("kill 1", "expected start, fork, reload, exit or reboot"),
    ("start 1", "expected start PID PROGRAM [SERVICE]"),
    ("reboot now", "expected nothing after reboot"),
    ("fork 1", "expected fork PARENT CHILD"),
    ("reload", "expected reload PID [LIBRARY...]"),
    ("exit 1 0", "expected exit PID"),
    ("start 1 cron", "cron isn't in the list of programs"),
    ("fork 7 07", "a process can't be its own child"),
    ("exit -1", "'-1' isn't a process id"),
    ("exit 9223372036854775808", "'9223372036854775808' isn't a process id"),
  )
  expect refusal(() => process_records(["reboot", line])) == "in:2: {reason}"
}
