import ./events { Event, Pid }
import ./input
import ./samples { hour, install_ssl, refusal, ssl_advisory, start_server }

pub fn records_of(events: [(Int, Event)]) -> List<Record> {
  List.filled_by(events.size, index => Record {
    at: hour(events[index].0),
    event: events[index].1,
    place: input.Place { file: Frozen.of("log"), line: index + 1 },
  })
}

// ssl 1 is installed at hour 0, the advisory is from hour 10, and its fix is installed at hour 12.
pub fn replayed(processes: [(Int, Event)], until: Moment? = none) -> Replay {
  Replay(
    [ssl_advisory(published_hour: 10)],
    records_of([(0, install_ssl("1")), (12, install_ssl("2"))]),
    records_of(processes),
    until,
  )
}

pub fn holdouts(replay: Replay) -> List<Pid> { replay.audit.watches[0].holders.service_of.keys() }

test "the logs are interleaved by time, and end at their last record" {
  replay = replayed([(11, start_server(1)), (13, start_server(2))])
  expect holdouts(replay) == [1]
    and replay.audit.now == hour(13)
    and replay.warnings.found.is_empty()
}

test "a replay can end before, at or after the last record" {
  (end, waited, is_held) = each((11, 0s, true), (19, 7h, true), (20, 8h, false), (99, 8h, false))
  replay = replayed([(1, start_server(1)), (20, :exit(1))], until: hour(end))
  expect replay.audit.now == hour(end) and replay.audit.watches[0].restart_wait == waited
  expect holdouts(replay).has(1) == is_held
}

test "process records that tie keep their order" {
  replay = replayed([
    (1, start_server(1)),
    (1, :boot),
    (1, start_server(2)),
    (1, :fork(2, 3)),
    (1, :exit(2)),
  ])
  expect holdouts(replay) == [3]
}

test "a fork by an unknown process is refused" {
  expect refusal(() => replayed([(1, start_server(1)), (2, :boot), (3, :fork(1, 2))]))
    == "log:3: process 1 isn't running, so the record of its start or fork is missing"
}
