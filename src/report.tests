import ./samples { audit_after, install_ssl, ssl_advisory, start_server }

// One event happens each hour from hour 0. The advisory is from hour 1, and ssl 2 fixes it.
fn hourly_audit(events: [Event]) -> Audit {
  audit_after(ssl_advisory(published_hour: 1), List.filled_by(events.size, at => (at, events[at])))
}

test "a report has the waits, the history, the services and the holdouts" {
  audit = hourly_audit([
    install_ssl("1"),
    start_server(10, "web"),
    start_server(2, "mail"),
    install_ssl("2"),
    :exit(2),
    :fork(10, 9),
  ])
  expect advisory_report(audit) == """
    Fixed as of 1970-01-01T05:00:00Z: 0 of 1 advisory

    A (ssl): patched but still running
      Published              1970-01-01T01:00:00Z
      Fixed in               2
      On disk                2
      Wait for installation  2h
      Wait for a restart     2h so far

      WHEN                  EVENT        RESULT
      1970-01-01T03:00:00Z  2 installed  patched but still running

      SERVICE  WAIT FOR A RESTART  STATE
      mail     1h                  fixed at 1970-01-01T04:00:00Z
      web      2h so far           old copy in 2 processes

      HOLDOUT  SERVICE  PROGRAM  STARTED               HOLDS
      9        web      server   1970-01-01T05:00:00Z  1
      10       web      server   1970-01-01T01:00:00Z  1

    """
}

test "a stopped service isn't called fixed while the old copy is on disk" {
  report = advisory_report(hourly_audit([install_ssl("1"), start_server(1), :exit(1)]))
  expect report.contains("A (ssl): fix not installed\n")
  expect report.contains("Wait for installation  1h so far\n")
  expect report.ends_with("server   0s                  would load the old copy again\n")
}

test "a service is never said to have been fixed at a time when the old copy was on disk" {
  stopped_first = [install_ssl("1"), start_server(1), :exit(1), install_ssl("2")]
  cases: List<(List<Event>, Str)> = [
    ([], "03:00"),
    ([install_ssl("3")], "03:00"),
    ([install_ssl("1"), install_ssl("2")], "05:00"),
  ]
  for (later, fixed_at) in cases {
    report = advisory_report(hourly_audit(stopped_first[..] + later))
    expect report.ends_with("fixed at 1970-01-01T{fixed_at}:00Z\n")
  }
}

test "copies are listed in the order of their processes' ids" {
  report = copies_report(hourly_audit([start_server(10), start_server(9)]).machine)
  expect report.lines().last_items(4).filter_map(line => line.words().first())
    == ["9", "9", "10", "10"]
}

test "a wait is written in whole seconds, without its empty units" {
  expect duration_text(0s) == "0s" and duration_text(999ms) == "under 1s"
  expect duration_text(24h - 1ms) == "23h 59m 59s" and duration_text(400 * 24h + 1m) == "400d 1m"
}
