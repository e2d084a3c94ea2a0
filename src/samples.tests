// Short ways to write events and inputs, for the tests of several modules.
import zone { Zone }
import ./events { Event, Pid, Program }
import ./input { BadLine, Source }
import ./logs { PackageLog, Record }
import ./version { Version }

pub fn hour(count: Int) -> Moment { Moment.epoch() + count * 1h }

pub fn version_of(text: Str) -> Frozen<Version> {
  Frozen.of(Version.parse(text) else panic("the test's version is valid"))
}

pub fn install_ssl(text: Str) -> Event { :install("ssl", version_of(text)) }

// Starts a program that uses ssl and zlib.
pub fn start_server(pid: Pid, service: Text? = none) -> Event {
  :start(pid, Frozen.of(Program { name: "server", libraries: ["ssl", "zlib"] }), service)
}

// Starts a program that uses no library.
pub fn start_shell(pid: Pid) -> Event {
  :start(pid, Frozen.of(Program { name: "shell", libraries: [] }), none)
}

pub fn source_of(contents: [u8]) -> Source { Source { name: "in", contents } }

pub fn package_records(source: Source, dpkg_zone: Zone? = none) -> List<Record> {
  var log = PackageLog()
  log.add_file(source, dpkg_zone)
  log.records
}

// The message for the line at which `read` stops.
pub fn refusal<T>(read: fn() -> T fails BadLine) -> Text? {
  _ = read() catch e { return "{e.place}: {e.reason}" }
  none
}
