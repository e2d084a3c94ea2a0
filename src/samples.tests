// Short ways to write events and inputs, for the tests of several modules.
import random
import zone { Zone }
import ./advisory { Advisory }
import ./audit { Audit }
import ./events { Event, Pid, Program }
import ./input { BadLine, Source }
import ./logs { PackageLog, Record }
import ./machine { Machine }
import ./version { Version }

// A version of ssl, from so few that generated ones often meet.
pub type Release = Int where 1 <= it <= 3

pub fn pick<T: Copy>(edit rng: random.Rng, choices: [T]) -> T { choices[rng.below(choices.size)] }

pub fn hour(count: Int) -> Moment { Moment.epoch() + count * 1h }

pub fn version_of(text: Str) -> Frozen<Version> {
  Frozen.of(Version.parse(text) else panic("the test's version is valid"))
}

pub fn advisory_of(
  name: Str,
  library: Str,
  fix: Str,
  due_hour: Int? = none,
  published_hour: Int = 0,
) -> Advisory {
  Advisory {
    name,
    published: hour(published_hour),
    library,
    fixed_in: version_of(fix).value,
    due: due_hour.map(count => hour(count)),
  }
}

pub fn ssl_advisory(published_hour: Int) -> Advisory {
  advisory_of("A", "ssl", "2", published_hour: published_hour)
}

pub fn install_ssl(text: Str) -> Event { :install("ssl", version_of(text)) }

// Starts a program that uses ssl and zlib.
pub fn start_server(pid: Pid, service: Text? = none) -> Event {
  :start(pid, Frozen.of(Program { name: "server", libraries: ["ssl", "zlib"] }), service)
}

// Starts a program that uses no library.
pub fn start_shell(pid: Pid) -> Event {
  :start(pid, Frozen.of(Program { name: "shell", libraries: [] }), none)
}

pub fn machine_after(events: [Event]) -> Machine {
  var machine = Machine {}
  for event in events { machine.apply(hour(0), event) }
  machine
}

// Each event happens at its hour.
pub fn audit_after(advisory: Advisory, events: [(Int, Event)]) -> Audit {
  var audit = Audit([advisory])
  for (at, event) in events {
    audit.advance(hour(at))
    audit.apply(event)
  }

  audit
}

pub fn source_of(contents: [u8]) -> Source { Source { name: "in", contents } }

pub fn package_records(source: Source, dpkg_zone: Zone? = none) -> List<Record> {
  var log = PackageLog()
  log.add_file(source, dpkg_zone)
  log.records
}

// The message for the line at which `read` stops.
pub fn refusal<T>(read: fn() -> T fails BadLine) -> Text? {
  _ = read() catch e { return "{e.place}: {e.reason}" }
  none
}
