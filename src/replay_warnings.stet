// The warnings about the logs' records, which are found as the logs are replayed.
import ./advisory { Advisory }
import ./events { Event, Pid }
import ./input { Place }
import ./logs { Record }
import ./machine { Disk, LibraryCopy, Machine }
import ./warning { Doubt, Warning }

// A package record that left another copy on disk than was there.
data Change { at: Moment, place: Place, library: Text, from: LibraryCopy, to: LibraryCopy }

// For each second, the libraries that change on disk in it, and when they first do.
type ChangesBySecond = Map<Int, Map<Text, Moment>>

pub type ReplayWarnings {
  pub readonly found: List<Warning>,
  // How many of the warnings came before the latest reboot.
  before_reboot: Size = 0,
  changes: ChangesBySecond,
  // The libraries that the advisories are about.
  advised: Set<Text>,
  // Those that no process has yet loaded at an unknown version.
  never_unknown: Set<Text>,
  // Those that a process has loaded while they were removed, since the latest reboot.
  loaded_while_removed: Set<Text> = Set(),
}
  claim @before_reboot <= @found.size
  claim every i, warning in @found {
    warning.doubt != if i < @before_reboot { :until_reboot } else { :settled }
  }

// Merging the logs hides the order in which their records were given.
pub fn warnings_before_merging(
  advisories: [Advisory],
  packages: [Record],
  processes: [Record],
) -> List<Warning> {
  claim every warning in result { warning.doubt != :settled }

  [disorder(packages), disorder(processes)].filter_map(warning => warning)
    + advisories.filter_map(advisory => missing_baseline(advisory, packages))
}

fn disorder(records: [Record]) -> Warning? {
  for index in 1..records.size {
    if records[index].at < records[index - 1].at {
      text = "{records[index].place}: time goes backward here, so the records were sorted by time"
      return Warning { text, doubt: :lasting }
    }
  }

  none
}

fn missing_baseline(advisory: Advisory, packages: [Record]) -> Warning? {
  for record in packages {
    if record.at <= advisory.published and record.event.library() == advisory.library {
      return none
    }
  }

  text = "the package logs don't mention {advisory.library} before {advisory.name} was published, "
    + "so it counts as old until they do"
  Warning { text, doubt: :harmless }
}

// `found` has the warnings from before the logs were merged into `records`.
pub fn ReplayWarnings.new(
  take found: List<Warning>,
  advisories: [Advisory],
  records: [Record],
  until: Moment?,
) -> ReplayWarnings {
  proved require every warning in found { warning.doubt != :settled }
  claim every warning in result.found { warning.doubt != :settled }

  changes = disk_changes(records)
  if records.first_where(record => record.event.library() is none) is some(first_process) {
    found += late_beginning(first_process.at, advisories, changes, until)
  }

  advised = Set.of(advisories.map(advisory => advisory.library))
  ReplayWarnings { found, changes: by_second(changes), advised, never_unknown: advised }
}

// Until the process logs begin, a machine looks as though nothing were running.
fn late_beginning(
  begins: Moment,
  advisories: [Advisory],
  changes: [Change],
  until: Moment?,
) -> List<Warning> {
  if until is some(end) and end < begins {
    text = "the process logs begin after the report's time, so they show no holdouts"
    return [Warning { text, doubt: :lasting }]
  }

  // A library's first record only says what was already there.
  unwatched = changes.filter(change => change.at < begins and change.from != :unknown)
  advisories.filter_map(advisory => {
    fix = try unwatched.first_where(change => {
      change.library == advisory.library
        and advisory.is_old(change.from)
        and not advisory.is_old(change.to)
    })

    // Any reboot is in the process logs, and so comes after the fix.
    text = "{fix.place}: the fix for {advisory.name} comes before the process logs begin, "
      + "so its wait for a restart may be too short"
    Warning { text, doubt: :until_reboot }
  })
}

fn disk_changes(records: [Record]) -> List<Change> {
  var changes = List<Change>(), disk = Disk {}
  for record in records {
    (library, to) = match record.event {
      :install(library, version) => (library, LibraryCopy.known(version))
      :remove(library) => (library, LibraryCopy.absent)
      else => continue
    }

    // dpkg repeats a version at each stage of its installation.
    from = disk.copy_of(library)
    if from == to { continue }
    changes.push(Change { at: record.at, place: record.place, library, from, to })
    disk.copies[library] = to
  }

  changes
}

fn by_second(changes: [Change]) -> ChangesBySecond {
  var seconds = ChangesBySecond()
  for change in changes {
    _ = seconds.get_or_insert(change.at.seconds(), Map()).get_or_insert(change.library, change.at)
  }

  seconds
}

// No warning is lost. A reboot settles just those that were waiting for one, and nothing else
// settles any. An earlier reboot doesn't settle a warning about this event.
pub spec fn ReplayWarnings.follows_from(self, before: ReplayWarnings, event: Event) -> Bool {
  @found.size >= before.found.size
    and (every i, was in before.found {
      is_settled = event is :boot and was.doubt == :until_reboot
      @found[i] == if is_settled { Warning { ..was, doubt: :settled } } else { was }
    })
    and every i in before.found.size..@found.size { @found[i].doubt is :until_reboot | :harmless }
}

// Looks at a record that the machine is about to apply.
pub fn ReplayWarnings.check(edit self, record: Record, machine: Machine) {
  claim @follows_from(old self, record.event)

  match record.event {
    :start(pid, program, _) => @check_loads(record, pid, program.libraries, machine.disk)
    :reload(pid, libraries) => @check_loads(record, pid, libraries, machine.disk)
    :fork(_, child) => if machine.processes.has(child) {
      @warn(
        record,
        :until_reboot,
        "id {child} is reused, so its earlier process is taken to end here",
      )
    }
    :exit(pid) => if not machine.processes.has(pid) {
      @warn(record, :until_reboot, "process {pid} exits, but wasn't known to be running")
    }
    :boot => {
      @settle()
      @loaded_while_removed.clear()
    }
    :install(_, _) | :remove(_) => {}
  }
}

fn ReplayWarnings.check_loads(edit self, record: Record, pid: Pid, libraries: [Text], disk: Disk) {
  for library in libraries {
    // Many logs only give whole seconds, so within one they can't show which came first.
    if @changes.get(record.at.seconds())?.get(library) is some(changed) {
      side = if record.at < changed { "before" } else { "after" }
      @warn(
        record,
        :until_reboot,
        "process {pid} loads {library} in the second that it changed, "
          + "and is taken to come {side} the change",
      )
    }

    if not @advised.has(library) { continue }
    on_disk = disk.copy_of(library)

    // The package may only have been renamed, and still be old.
    if on_disk is :absent and not @loaded_while_removed.has(library) {
      @loaded_while_removed.add(library)
      @warn(
        record,
        :until_reboot,
        "process {pid} loads {library} while it's logged as removed, and is taken to hold no copy",
      )
    }

    if on_disk is :unknown and @never_unknown.has(library) {
      @never_unknown.swap_remove(library)
      @warn(
        record,
        :harmless,
        "process {pid} loads {library} before the package logs give its version, "
          + "and all such copies count as old",
      )
    }
  }
}

fn ReplayWarnings.warn(edit self, record: Record, doubt: Doubt, text: Str) {
  require doubt != :settled

  @found.push(Warning { text: "{record.place}: {text}", doubt })
}

fn ReplayWarnings.settle(edit self) {
  for index in @before_reboot..@found.size {
    if @found[index].doubt == :until_reboot { @found[index].doubt = :settled }
  }

  @before_reboot = @found.size
}
