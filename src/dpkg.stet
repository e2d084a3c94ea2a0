// Reads the lines of Debian's dpkg.log.
//
// Only its status lines change what's on disk, since an action such as an upgrade is logged even if
// it then fails.
import time
import zone { LocalTime, Zone }
import ./events { Event }
import ./input { BadLine, Mistake, Place, read_version }
import ./version { Version }

// dpkg begins each line with a date and a time of day, and gives no zone.
pub fn local_time(words: [Str]) -> LocalTime? {
  [date, time_of_day, ..] = words else return none
  LocalTime { date: try time.Date.parse(date), time: try time.TimeOfDay.parse(time_of_day) }
}

pub fn moment_of(local: LocalTime, log_zone: Zone?) -> Moment {
  known_zone = log_zone
    else fail Mistake { reason: "dpkg logs local times, so give its machine's --zone" }
  :unique(moment) = known_zone.to_moment(local) else fail Mistake {
    reason: "the clocks changed around this time, so write it with an offset, as in 2026-10-25T02:30:00+01:00",
  }

  if not time.min_millis <= moment.ms() <= time.max_millis {
    fail Mistake { reason: "in UTC, this time is outside the years 0 to 9999" }
  }

  moment
}

// Takes the words after an RFC 3339 time, which hand-written lines have too. Those share three of
// dpkg's verbs, and one with a stray word has to be refused, not passed over as a job.
pub fn is_own_line(words: [Str]) -> Bool {
  match words {
    ["install" | "upgrade" | "remove", _, from, to] =>
      is_version_or_none(from) and is_version_or_none(to)
    ["disappear" | "purge" | "configure" | "trigproc", _, _, _] => true
    ["startup" | "conffile", _, _, ..] | ["status", ..] => true
    else => false
  }
}

// dpkg writes <none> for no version, and may translate the word.
fn is_version_or_none(word: Str) -> Bool {
  word.starts_with("<") or Version.parse(word) is not none
}

// `has_begun` says that dpkg has started on the package, and not just logged the job.
data Arrival { version: Frozen<Version>, has_begun: Bool = false }

// Reads a log's files in order, since a job may begin in one and end in the next.
pub type Reader {
  // A package's files are swapped at some point while it's half-installed, so the older version
  // counts for all of that time. Until its job ends, this has the new one, if it's the older or
  // the only one.
  arriving: Map<Text, Arrival> = Map(),
  // These two are about just the file that's being read.
  first_job: Place? = none,
  has_status: Bool = false,
}

pub fn Reader.new() -> Reader { Reader {} }

// Takes the words after the time, and returns none if they don't say what's on disk.
pub fn Reader.event_of(edit self, place: Place, words: [Str]) -> Event? {
  match words {
    ["status", state, library, version] => return @status_event(state, library, version)
    ["install", library, _, to] => @note_job(place, library, none, Version.parse(to))
    ["upgrade", library, from, to] =>
      @note_job(place, library, Version.parse(from), Version.parse(to))
    ["disappear" | "remove" | "purge", library, _, _] => @note_job(place, library, none, none)
    ["configure" | "trigproc", _, _, _] | ["startup" | "conffile", _, _, ..] => {}
    else => fail Mistake { reason: "this isn't a line that dpkg writes" }
  }

  none
}

// A log that's been filtered down to its jobs adds no records, so it would hide a rollback.
pub fn Reader.end_file(edit self) {
  if @first_job is some(place) and not @has_status {
    fail BadLine {
      place,
      reason: "the file has this line of dpkg's but no status line, so give dpkg's whole log",
    }
  }

  @first_job = none
  @has_status = false
}

fn Reader.note_job(edit self, place: Place, library: Str, from: Version?, to: Version?) {
  if @first_job is none { @first_job = place }
  if to is some(new) and (from.map(version => new.is_before(version)) else true) {
    @arriving[library] = Arrival { version: Frozen.of(new) }
  } else {
    @arriving.swap_remove(library)
  }
}

// The new files are in place once they're unpacked, which is before the package's script restarts
// its services.
fn Reader.status_event(edit self, state: Str, library: Str, version: Str) -> Event? {
  @has_status = true
  @follow_job(library, state)
  match state {
    "unpacked" | "half-configured" | "triggers-awaited" | "triggers-pending" | "installed" =>
      :install(library, Frozen.of(read_version(version)))
    "config-files" | "not-installed" => :remove(library)
    "half-installed" => :install(library, try @arriving.get(library)?.version)
    else => fail Mistake { reason: "'{state}' isn't one of dpkg's states" }
  }
}

// Whether a job works or is given up, it ends with the package at rest. But before it has begun, a
// trigger can make dpkg log any state of rest except installed.
fn Reader.follow_job(edit self, library: Str, state: Str) {
  edit arrival = @arriving.get(library) else return
  if state is "half-configured" | "half-installed" | "unpacked" {
    arrival.has_begun = true
  } else if arrival.has_begun or state == "installed" {
    @arriving.swap_remove(library)
  }
}
