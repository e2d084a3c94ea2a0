// Merges the two kinds of log by time, plays them into an audit, and notes what looks doubtful.
import ./advisory { Advisory }
import ./audit { Audit }
import ./events { Event, Pid }
import ./input { BadLine, Place }
import ./logs { Record }
import ./machine { Disk, LibraryCopy }
import ./warning { Doubt, Warning }

// A package record that left another copy on disk than was there.
data Change { at: Moment, place: Place, library: Text, from: LibraryCopy, to: LibraryCopy }

// For each second, the libraries that change on disk in it, and when they first do.
type ChangesBySecond = Map<Int, Map<Text, Moment>>

pub type Replay {
  pub readonly audit: Audit,
  pub readonly warnings: List<Warning>,
  // How many of the warnings came before the latest reboot.
  before_reboot: Size = 0,
  changes: ChangesBySecond,
  // The libraries that the advisories are about.
  advised: Set<Text>,
  // Those that no process has yet loaded at an unknown version.
  never_unknown: Set<Text>,
  // Those that a process has loaded while they were removed, since the latest reboot.
  loaded_while_removed: Set<Text> = Set(),
}
  claim @before_reboot <= @warnings.size
  claim every i, warning in @warnings {
    warning.doubt != if i < @before_reboot { :until_reboot } else { :settled }
  }

// Plays the records up to and including `until`, or all of them if it's none.
pub fn Replay.new(
  advisories: [Advisory],
  take packages: List<Record>,
  take processes: List<Record>,
  until: Moment?,
) -> Replay {
  // Each record that's due is applied once, in order and at its own time, and no other is.
  claim if succeeds {
    result.audit.applied == events_due(merged(old packages, old processes), until)
  }

  // Time then runs on to `until`, if there is one, and otherwise stops at the last record.
  claim if succeeds and (until else result.audit.applied.last()?.0) is some(end) {
    result.audit.now == end
  }

  claim if succeeds { result.audit.is_watching(advisories) }

  // A reboot that isn't replayed settles nothing.
  claim if succeeds and not result.audit.applied.any(((_, event)) => event is :boot) {
    every warning in result.warnings { warning.doubt != :settled }
  }

  // It only gives up at a fork or a reload by a process that isn't running.
  claim if fails { Audit.apply failed _ }

  var warnings = [disorder(packages), disorder(processes)].filter_map(warning => warning)
    + advisories.filter_map(advisory => missing_baseline(advisory, packages))
  advised = Set.of(advisories.map(advisory => advisory.library))
  first_process = processes.min_by(record => record.at)?.at
  records = merged(packages, processes)
  changes = disk_changes(records)
  if first_process is some(begins) {
    warnings += late_beginning(begins, advisories, changes, until)
  }

  var replay = Replay {
    audit: Audit(advisories),
    warnings,
    changes: by_second(changes),
    advised,
    never_unknown: advised,
  }

  for index, record in records {
    invariant replay.audit.applied == events_due(records[..index], until)

    if until is some(end) and record.at > end { break }
    replay.play(record)
  }

  if until is some(end) { replay.audit.advance(end) }
  replay
}

spec fn events_due(records: [Record], until: Moment?) -> [(Moment, Event)] {
  records
    .filter(record => record.at <= (until else record.at))
    .map(record => (record.at, record.event))
}

fn merged(take packages: List<Record>, take processes: List<Record>) -> List<Record> {
  // No record is lost or repeated, and time never goes backward.
  claim is_permutation(result, old packages + old processes)
  claim every j in 0..result.size {
    every i in 0..j { result[i].at <= result[j].at }
  }

  // In a tie the package changes come first, and each log keeps its order.
  claim keeps_ties(result, old packages + old processes, (a, b) => a.at.micros() < b.at.micros())

  packages.append(processes)
  packages.sort_by_int(record => record.at.micros())
  packages
}

fn disorder(records: [Record]) -> Warning? {
  for index in 1..records.size {
    if records[index].at < records[index - 1].at {
      text = "{records[index].place}: time goes backward here, so the records were sorted by time"
      return Warning { text, doubt: :lasting }
    }
  }

  none
}

fn missing_baseline(advisory: Advisory, packages: [Record]) -> Warning? {
  for record in packages {
    if record.at <= advisory.published and record.event.library() == advisory.library {
      return none
    }
  }

  text = "the package logs don't mention {advisory.library} before {advisory.name} was published, "
    + "so it counts as old until they do"
  Warning { text, doubt: :harmless }
}

// Until the process logs begin, a machine looks as though nothing were running.
fn late_beginning(
  begins: Moment,
  advisories: [Advisory],
  changes: [Change],
  until: Moment?,
) -> List<Warning> {
  if until is some(end) and end < begins {
    text = "the process logs begin after the report's time, so they show no holdouts"
    return [Warning { text, doubt: :lasting }]
  }

  // A library's first record only says what was already there.
  unwatched = changes.filter(change => change.at < begins and change.from != :unknown)
  advisories.filter_map(advisory => {
    fix = try unwatched.first_where(change => {
      change.library == advisory.library
        and advisory.is_old(change.from)
        and not advisory.is_old(change.to)
    })

    // Any reboot is in the process logs, and so comes after the fix.
    text = "{fix.place}: the fix for {advisory.name} comes before the process logs begin, "
      + "so its wait for a restart may be too short"
    Warning { text, doubt: :until_reboot }
  })
}

fn disk_changes(records: [Record]) -> List<Change> {
  var changes = List<Change>(), disk = Disk {}
  for record in records {
    (library, to) = match record.event {
      :install(library, version) => (library, LibraryCopy.known(version))
      :remove(library) => (library, LibraryCopy.absent)
      else => continue
    }

    // dpkg repeats a version at each stage of its installation.
    from = disk.copy_of(library)
    if from == to { continue }
    changes.push(Change { at: record.at, place: record.place, library, from, to })
    disk.copies[library] = to
  }

  changes
}

fn by_second(changes: [Change]) -> ChangesBySecond {
  var seconds = ChangesBySecond()
  for change in changes {
    _ = seconds.get_or_insert(change.at.seconds(), Map()).get_or_insert(change.library, change.at)
  }

  seconds
}

fn Replay.play(edit self, record: Record) {
  claim if succeeds {
    @audit.now == record.at and @audit.applied == old @audit.applied + [(record.at, record.event)]
  }

  // No warning is lost. A reboot settles just those that were waiting for one, and nothing else
  // settles any.
  claim @warnings.size >= old @warnings.size
  claim every i, was in old @warnings {
    is_settled = record.event is :boot and was.doubt == :until_reboot
    @warnings[i] == if is_settled { Warning { ..was, doubt: :settled } } else { was }
  }

  // An earlier reboot doesn't settle a warning about this record.
  claim every i in old @warnings.size..@warnings.size {
    @warnings[i].doubt is :until_reboot | :harmless
  }

  match record.event {
    :start(pid, program, _) => @check_loads(record, pid, program.libraries)
    :reload(pid, libraries) => @check_loads(record, pid, libraries)
    :fork(_, child) => if @audit.machine.processes.has(child) {
      @warn(
        record,
        :until_reboot,
        "id {child} is reused, so its earlier process is taken to end here",
      )
    }
    :exit(pid) => if not @audit.machine.processes.has(pid) {
      @warn(record, :until_reboot, "process {pid} exits, but wasn't known to be running")
    }
    :boot => {
      @settle_warnings()
      @loaded_while_removed.clear()
    }
    :install(_, _) | :remove(_) => {}
  }

  @audit.advance(record.at)
  @audit.apply(record.event) catch e {
    fail BadLine {
      place: record.place,
      reason: "process {e.pid} isn't running, so the record of its start or fork is missing",
    }
  }
}

fn Replay.check_loads(edit self, record: Record, pid: Pid, libraries: [Text]) {
  for library in libraries {
    // Many logs only give whole seconds, so within one they can't show which came first.
    if @changes.get(record.at.seconds())?.get(library) is some(changed) {
      side = if record.at < changed { "before" } else { "after" }
      @warn(
        record,
        :until_reboot,
        "process {pid} loads {library} in the second that it changed, "
          + "and is taken to come {side} the change",
      )
    }

    if not @advised.has(library) { continue }
    on_disk = @audit.machine.disk.copy_of(library)

    // The package may only have been renamed, and still be old.
    if on_disk is :absent and not @loaded_while_removed.has(library) {
      @loaded_while_removed.add(library)
      @warn(
        record,
        :until_reboot,
        "process {pid} loads {library} while it's logged as removed, and is taken to hold no copy",
      )
    }

    if on_disk is :unknown and @never_unknown.has(library) {
      @never_unknown.swap_remove(library)
      @warn(
        record,
        :harmless,
        "process {pid} loads {library} before the package logs give its version, "
          + "and all such copies count as old",
      )
    }
  }
}

fn Replay.warn(edit self, record: Record, doubt: Doubt, text: Str) {
  require doubt != :settled

  @warnings.push(Warning { text: "{record.place}: {text}", doubt })
}

fn Replay.settle_warnings(edit self) {
  for index in @before_reboot..@warnings.size {
    if @warnings[index].doubt == :until_reboot { @warnings[index].doubt = :settled }
  }

  @before_reboot = @warnings.size
}
