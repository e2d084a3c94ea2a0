// Reads package logs and process logs.
import zone { LocalTime, Zone }
import ./dpkg
import ./events { Event, Pid, Program }
import ./input { Mistake, Place, Source, read_time, read_version }
import ./lists { Programs }
import ./version { written_epoch }

pub data Record { at: Moment, event: Event, place: Place }

// One log, which may be in several files.
pub type PackageLog {
  pub records: List<Record> = [],
  // The libraries that have a record.
  pub logged: Set<Text> = Set(),
  // The libraries to which any line gives an epoch above 0, even if it adds no record.
  pub with_epoch: Set<Text> = Set(),
  dpkg_reader: dpkg.Reader,
}

pub fn PackageLog.new() -> PackageLog { PackageLog { dpkg_reader: dpkg.Reader() } }

// Only dpkg writes local times, and any line may have an exact one.
type LineTime = local(LocalTime) | exact(Moment)

pub fn PackageLog.add_file(edit self, source: Source, dpkg_zone: Zone?) {
  source.each_line((place, words) => {
    (line_time, rest) = split_time(words)
    event = @read_event(place, rest, may_be_by_hand: line_time is :exact(_)) else return

    // Only a record needs a moment. So a local time that can't be placed, as in the hour that a
    // clock change repeats, isn't refused on a line that adds none.
    at = match line_time {
      :local(local) => dpkg.moment_of(local, dpkg_zone)
      :exact(moment) => moment
    }

    if event.library() is some(library) { @logged.add(library) }
    @records.push(Record { at, event, place })
  })

  @dpkg_reader.end_file()
}

fn split_time(words: [Str]) -> (LineTime, [Str]) {
  if dpkg.local_time(words) is some(local) { return (:local(local), words[2..]) }
  (:exact(read_time(words[0])), words[1..])
}

// Takes the words after the time, and returns none if they add no record.
fn PackageLog.read_event(edit self, place: Place, words: [Str], may_be_by_hand: Bool) -> Event? {
  if dpkg.Line.parse(words, may_be_by_hand) is some(line) {
    for version in line.versions { @note_epoch(line.library, version) }
    return @dpkg_reader.event_of(place, line)
  }

  match words {
    ["install" | "upgrade" | "rollback", library, version] => {
      @note_epoch(library, version)
      :install(library, Frozen.of(read_version(version)))
    }
    ["remove", library] => :remove(library)
    else => fail Mistake {
      reason: "expected install, upgrade or rollback LIBRARY VERSION, or remove LIBRARY",
    }
  }
}

fn PackageLog.note_epoch(edit self, library: Str, version: Str) {
  if written_epoch(version) is some(epoch) and epoch.bytes.any(digit => digit != '0') {
    @with_epoch.add(library)
  }
}

pub fn read_process_log(source: Source, programs: Programs) -> List<Record> {
  var records = List<Record>()
  source.each_line((place, words) => {
    at = read_time(words[0])
    records.push(Record { at, event: process_event(words[1..], programs), place })
  })

  records
}

fn process_event(words: [Str], programs: Programs) -> Event {
  match words {
    ["reboot"] => :boot
    ["start", pid, name] => :start(read_pid(pid), find_program(name, programs), none)
    ["start", pid, name, service] => :start(read_pid(pid), find_program(name, programs), service)
    ["fork", parent, child] => fork_event(read_pid(parent), read_pid(child))
    ["reload", pid, ..] => :reload(read_pid(pid), Set.of(words[2..]).map(library => "{library}"))
    ["exit", pid] => :exit(read_pid(pid))
    else => fail Mistake { reason: "expected {expected_form(words.first())}" }
  }
}

fn expected_form(verb: Str?) -> Str {
  match verb {
    some("reboot") => "nothing after reboot"
    some("start") => "start PID PROGRAM [SERVICE]"
    some("fork") => "fork PARENT CHILD"
    some("reload") => "reload PID [LIBRARY...]"
    some("exit") => "exit PID"
    else => "start, fork, reload, exit or reboot"
  }
}

fn fork_event(parent: Pid, child: Pid) -> Event {
  if parent == child { fail Mistake { reason: "a process can't be its own child" } }
  :fork(parent, child)
}

fn read_pid(word: Str) -> Pid {
  if word.parse_digits(10) is some(number) and Pid.of(number) is some(pid) { return pid }
  fail Mistake { reason: "'{word}' isn't a process id" }
}

// To guess that an unlisted program uses no library could hide a holdout.
fn find_program(name: Str, programs: Programs) -> Frozen<Program> {
  programs.get(name) else fail Mistake { reason: "{name} isn't in the list of programs" }
}
