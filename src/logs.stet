// Reads package logs and process logs.
import zone { Zone }
import ./dpkg
import ./events { Event, Pid, Program }
import ./input { Mistake, Place, Source, read_time, read_version }
import ./lists { Programs }
import ./version { written_epoch }

pub data Record { at: Moment, event: Event, place: Place }

// One log, which may be in several files.
pub type PackageLog {
  pub records: List<Record> = [],
  // The libraries that have a record.
  pub logged: Set<Text> = Set(),
  // The libraries to which any line gives an epoch above 0, even if it adds no record.
  pub with_epoch: Set<Text> = Set(),
  dpkg_reader: dpkg.Reader,
}

pub fn PackageLog.new() -> PackageLog { PackageLog { dpkg_reader: dpkg.Reader() } }

pub fn PackageLog.add_file(edit self, source: Source, dpkg_zone: Zone?) {
  source.each_line((place, words) => {
    if dpkg.local_time(words) is some(local) {
      note_epochs(words[2..], edit @with_epoch)
      event = @dpkg_reader.event_of(place, words[2..]) else return
      @add(Record { at: dpkg.moment_of(local, dpkg_zone), event, place })
    } else {
      at = read_time(words[0])
      note_epochs(words[1..], edit @with_epoch)
      event = package_event(place, words[1..], edit @dpkg_reader) else return
      @add(Record { at, event, place })
    }
  })

  @dpkg_reader.end_file()
}

fn PackageLog.add(edit self, take record: Record) {
  if record.event.library() is some(library) { @logged.add(library) }
  @records.push(record)
}

pub fn read_process_log(source: Source, programs: Programs) -> List<Record> {
  var records = List<Record>()
  source.each_line((place, words) => {
    at = read_time(words[0])
    records.push(Record { at, event: process_event(words[1..], programs), place })
  })

  records
}

fn package_event(place: Place, words: [Str], edit dpkg_reader: dpkg.Reader) -> Event? {
  match words {
    ["install" | "upgrade" | "rollback", library, version] =>
      :install(library, Frozen.of(read_version(version)))
    ["remove", library] => :remove(library)
    _ if dpkg.is_own_line(words) => dpkg_reader.event_of(place, words)
    else => fail Mistake {
      reason: "expected install, upgrade or rollback LIBRARY VERSION, or remove LIBRARY",
    }
  }
}

// Takes the words after the time.
fn note_epochs(words: [Str], edit with_epoch: Set<Text>) {
  (library, versions) = match words {
    ["status", _, library, ..] => (library, words[3..])
    [_, library, ..] => (library, words[2..])
    else => return
  }

  for version in versions {
    if written_epoch(version) is some(epoch) and epoch.bytes.any(digit => digit != '0') {
      with_epoch.add(library)
    }
  }
}

fn process_event(words: [Str], programs: Programs) -> Event {
  match words {
    ["reboot"] => :boot
    ["start", pid, name] => :start(read_pid(pid), find_program(name, programs), none)
    ["start", pid, name, service] => :start(read_pid(pid), find_program(name, programs), service)
    ["fork", parent, child] => fork_event(read_pid(parent), read_pid(child))
    ["reload", pid, ..] => :reload(read_pid(pid), Set.of(words[2..]).map(library => "{library}"))
    ["exit", pid] => :exit(read_pid(pid))
    else => fail Mistake { reason: "expected {expected_form(words.first())}" }
  }
}

fn expected_form(verb: Str?) -> Str {
  match verb {
    some("reboot") => "nothing after reboot"
    some("start") => "start PID PROGRAM [SERVICE]"
    some("fork") => "fork PARENT CHILD"
    some("reload") => "reload PID [LIBRARY...]"
    some("exit") => "exit PID"
    else => "start, fork, reload, exit or reboot"
  }
}

fn fork_event(parent: Pid, child: Pid) -> Event {
  if parent == child { fail Mistake { reason: "a process can't be its own child" } }
  :fork(parent, child)
}

fn read_pid(word: Str) -> Pid {
  if word.parse_digits(10) is some(number) and Pid.of(number) is some(pid) { return pid }
  fail Mistake { reason: "'{word}' isn't a process id" }
}

// To guess that an unlisted program uses no library could hide a holdout.
fn find_program(name: Str, programs: Programs) -> Frozen<Program> {
  programs.get(name) else fail Mistake { reason: "{name} isn't in the list of programs" }
}
