import ./replay { Replay, holdouts, records_of, replayed }
import ./samples { Release, hour, install_ssl, ssl_advisory, start_server }

fn Replay.texts(self) -> List<Text> { @warnings.found.map(warning => warning.text) }

test "a start that ties with an upgrade gets the new copy, with a warning" {
  replay = replayed([(1, start_server(1)), (12, each(start_server(1), :reload(1, ["ssl"])))])
  expect holdouts(replay).is_empty()
  expect replay.texts() == [
    "log:2: process 1 loads ssl in the second that it changed, and is taken to come after the change",
  ]
}

test "records that are out of order are sorted, with a warning" {
  replay = replayed([(2, :fork(1, 2)), (1, start_server(1))])
  expect holdouts(replay) == [1, 2]
  expect replay.texts() == ["log:2: time goes backward here, so the records were sorted by time"]
}

test "a missing record is warned of if the rest still makes sense" {
  replay =
    replayed([(1, start_server(1)), (13, start_server(2)), (14, :fork(2, 1)), (15, :exit(9))])
  expect holdouts(replay).is_empty() and replay.audit.watches[0].restart_wait == 2h
  expect replay.texts() == [
    "log:3: id 1 is reused, so its earlier process is taken to end here",
    "log:4: process 9 exits, but wasn't known to be running",
  ]
}

test "process logs that begin by the time of the fix, and of the report, aren't late" {
  expect replayed([(12, :boot)], until: hour(12)).warnings.found.is_empty()
  expect replayed([(13, :boot), (11, :boot)]).texts()
    == ["log:2: time goes backward here, so the records were sorted by time"]
}

test "a reboot settles the warnings before it and not those after, even in a tie" {
  replay = replayed([(1, :exit(7)), (1, :boot), (1, :exit(8)), (20, :boot)], until: hour(19))
  expect replay.warnings.found.map(warning => warning.leaves_doubt()) == [false, true]
}

test "copies from before the package logs count as old, with one warning" {
  replay = replayed([(-2, start_server(1)), (-1, start_server(2))])
  expect holdouts(replay) == [1, 2]
  expect replay.texts() == [
    "log:1: process 1 loads ssl before the package logs give its version, "
      + "and all such copies count as old",
  ]
}

// Quarters of a second, over three seconds.
type Tick = Int where 0 <= it < 12

// ssl 2 is the fix. Each log's times are rounded down to a number of ticks.
fn replayed_in_ticks(
  changes: [(Tick, Release)],
  loads: [(Tick, Bool)],
  package_ticks: Int,
  process_ticks: Int,
) -> Replay {
  var packages = records_of([(0, install_ssl("2"))]), processes = records_of([(1, start_server(1))])
  place = packages[0].place
  for (tick, release) in changes.sorted() {
    at = hour(2) + (tick - tick % package_ticks) * 250ms
    packages.push(Record { at, event: install_ssl("{release}"), place })
  }

  for (tick, is_reload) in loads.sorted() {
    at = hour(2) + (tick - tick % process_ticks) * 250ms
    processes.push(Record {
      at,
      event: if is_reload { :reload(1, ["ssl"]) } else { start_server(2) },
      place,
    })
  }

  Replay([ssl_advisory(published_hour: 10)], packages, processes, none)
}

test "a log in whole seconds gives the same holdouts as an exact one, or else a warning" (
  changes: [(Tick, Release); 2],
  loads: [(Tick, Bool); 2],
) {
  exact = replayed_in_ticks(changes, loads, 1, 1)
  rounded = replayed_in_ticks(changes, loads, each(1, 4), each(1, 4))
  expect holdouts(rounded).sorted() == holdouts(exact).sorted()
    or rounded.texts().any(text => text.contains("in the second that it changed"))
}

type Hour = Int where 1 <= it <= 8

test "leaving out the process records before a reboot changes no wait or result, or else is warned of" (
  first_release: Release,
  changes: [(Hour, Release?); 3],
  starts: [Hour; 2],
  reboot: Hour,
  until: Hour?,
) {
  later = changes.sorted_by(change => change.0).map(((at, release)) => {
    (at * 2, if release is some(number) { install_ssl("{number}") } else { Event.remove("ssl") })
  })

  packages = records_of([(0, install_ssl("{first_release}"))][..] + later)
  earlier = starts.sorted().filter(at => at <= reboot).map(at => (at * 2 - 1, start_server(at)))
  end = until.map(at => hour(at * 2))
  whole = Replay(
    [ssl_advisory(published_hour: 10)],
    packages,
    records_of(earlier + [(reboot * 2, :boot)]),
    end,
  )
  cut = Replay([ssl_advisory(published_hour: 10)], packages, records_of([(reboot * 2, :boot)]), end)
  expect (cut.audit.watches[0].restart_wait, cut.audit.watches[0].phase())
      == (whole.audit.watches[0].restart_wait, whole.audit.watches[0].phase())
    or cut.texts().any(text => text.contains("the process logs begin"))
}

// The advisory is about ssl, and the server uses zlib too.
type Move = install | remove | remove_zlib | reboot | start | reload

test "each boot's first load of a removed library is warned of, and the last boot's leaves doubt" (
  moves: List<Move>,
) {
  var packages: List<(Int, Event)> = [(0, install_ssl("1"))], processes = List<(Int, Event)>()
  var expected = List<Text>(), is_removed = false, is_running = false, is_in_doubt = false
  processes.push((0, :boot))
  for index, move in moves {
    at = index + 1
    match move {
      :install => packages.push((at, install_ssl("2")))
      :remove => packages.push((at, :remove("ssl")))
      :remove_zlib => packages.push((at, :remove("zlib")))
      :reboot => processes.push((at, :boot))
      :reload if is_running => processes.push((at, :reload(1, ["ssl", "zlib"])))
      :start | :reload => processes.push((at, start_server(1)))
    }

    if move is :install | :remove { is_removed = move == :remove }
    if move is :reboot | :start | :reload { is_running = move != :reboot }
    if move is :reboot { is_in_doubt = false }
    if move is :start | :reload and is_removed and not is_in_doubt {
      expected.push("log:{processes.size}: process 1 loads ssl while it's logged as removed")
      is_in_doubt = true
    }
  }

  replay =
    Replay([ssl_advisory(published_hour: 10)], records_of(packages), records_of(processes), none)
  expect replay.texts().map(text => "{text.cut(',').0}") == expected
  expect replay.warnings.found.any(warning => warning.leaves_doubt()) == is_in_doubt
}
