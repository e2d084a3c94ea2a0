// Reads the lines of Debian's dpkg.log.
//
// Only its status lines change what's on disk, since an action such as an upgrade is logged even if
// it then fails.
import time
import zone { LocalTime, Zone }
import ./events { Event }
import ./input { BadLine, Mistake, Place, read_version }
import ./version { Version }

// dpkg begins each line with a date and a time of day, and gives no zone.
pub fn local_time(words: [Str]) -> LocalTime? {
  [date, time_of_day, ..] = words else return none
  LocalTime { date: try time.Date.parse(date), time: try time.TimeOfDay.parse(time_of_day) }
}

pub fn moment_of(local: LocalTime, log_zone: Zone?) -> Moment {
  known_zone = log_zone
    else fail Mistake { reason: "dpkg logs local times, so give its machine's --zone" }
  :unique(moment) = known_zone.to_moment(local) else fail Mistake {
    reason: "the clocks changed around this time, so write it with an offset, as in 2026-10-25T02:30:00+01:00",
  }

  if not time.min_millis <= moment.ms() <= time.max_millis {
    fail Mistake { reason: "in UTC, this time is outside the years 0 to 9999" }
  }

  moment
}

// A job is an action that changes a package's files. Its `from` and `to` are none if the action has
// no such version.
type Meaning = status(state: Str, version: Str) | job(from: Str?, to: Str?) | other

// `versions` has all the words after `library`. A startup or conffile line is about no library, but
// is divided in the same way.
pub type Line { meaning: Meaning, pub readonly library: Str, pub readonly versions: [Str] }

// Takes the words after the time. If the line may be hand-written, it returns none for one that
// isn't dpkg's.
pub fn Line.parse(words: [Str], may_be_by_hand: Bool) -> Line? {
  meaning: Meaning = match words {
    ["status", state, library, version] => return Line {
      meaning: :status(state, version),
      library,
      versions: words[3..],
    }

    // Hand-written lines share these verbs, and one with a stray word mustn't pass for a job.
    ["install" | "upgrade" | "remove", _, from, to]
      if may_be_by_hand and not (is_version_or_none(from) and is_version_or_none(to)) => return none
    ["install", _, _, to] => :job(none, to)
    ["upgrade", _, from, to] => :job(from, to)
    ["disappear" | "remove" | "purge", _, _, _] => :job(none, none)
    ["configure" | "trigproc", _, _, _] | ["startup" | "conffile", _, _, ..] => :other
    _ if may_be_by_hand and words.first() != "status" => return none
    else => fail Mistake { reason: "this isn't a line that dpkg writes" }
  }

  Line { meaning, library: words[1], versions: words[2..] }
}

// dpkg writes <none> for no version, and may translate the word.
fn is_version_or_none(word: Str) -> Bool {
  word.starts_with("<") or Version.parse(word) is not none
}

// `has_begun` says that dpkg has started on the package, and not just logged the job.
data Arrival { version: Frozen<Version>, has_begun: Bool = false }

// Reads a log's files in order, since a job may begin in one and end in the next.
pub type Reader {
  // For each library that dpkg is rolling back or installing for the first time, this has the
  // version that the job brings. A program may load it from when the package is half-installed, so
  // it counts from then. An upgrade has no entry, since the older version is the one already there.
  arriving: Map<Text, Arrival> = Map(),
  // These two are about just the file that's being read.
  first_job: Place? = none,
  has_status: Bool = false,
}

pub fn Reader.new() -> Reader { Reader {} }

// Returns none if the line doesn't say what's on disk.
pub fn Reader.event_of(edit self, place: Place, line: Line) -> Event? {
  match line.meaning {
    :status(state, version) => return @status_event(state, line.library, version)
    :job(from, to) => @note_job(place, line.library, version_in(from), version_in(to))
    :other => {}
  }

  none
}

// A log that's been filtered down to its jobs adds no records, so it would hide a rollback.
pub fn Reader.end_file(edit self) {
  if @first_job is some(place) and not @has_status {
    fail BadLine {
      place,
      reason: "the file has this line of dpkg's but no status line, so give dpkg's whole log",
    }
  }

  @first_job = none
  @has_status = false
}

fn version_in(word: Str?) -> Version? { Version.parse(try word) }

fn Reader.note_job(edit self, place: Place, library: Str, from: Version?, to: Version?) {
  if @first_job is none { @first_job = place }
  if to is some(new) and (from.map(version => new.is_before(version)) else true) {
    @arriving[library] = Arrival { version: Frozen.of(new) }
  } else {
    @arriving.swap_remove(library)
  }
}

// The new files are in place once they're unpacked, which is before the package's script restarts
// its services.
fn Reader.status_event(edit self, state: Str, library: Str, version: Str) -> Event? {
  @has_status = true
  @follow_job(library, state)
  match state {
    "unpacked" | "half-configured" | "triggers-awaited" | "triggers-pending" | "installed" =>
      :install(library, Frozen.of(read_version(version)))
    "config-files" | "not-installed" => :remove(library)
    "half-installed" => :install(library, try @arriving.get(library)?.version)
    else => fail Mistake { reason: "'{state}' isn't one of dpkg's states" }
  }
}

// Whether a job works or is given up, it ends with the package at rest. But before it has begun, a
// trigger can make dpkg log any state of rest except installed.
fn Reader.follow_job(edit self, library: Str, state: Str) {
  edit arrival = @arriving.get(library) else return
  if state is "half-configured" | "half-installed" | "unpacked" {
    arrival.has_begun = true
  } else if arrival.has_begun or state == "installed" {
    @arriving.swap_remove(library)
  }
}
