// Merges the two kinds of log by time, plays them into an audit, and notes what looks doubtful.
import ./advisory { Advisory }
import ./audit { Audit }
import ./events { Pid }
import ./input { BadLine }
import ./logs { Record }

pub type Replay {
  pub readonly audit: Audit,
  pub readonly warnings: List<Text>,
  last_change: Map<Text, Moment> = Map(),
}

// Plays the records up to and including `until`, or all of them if it's none.
pub fn Replay.new(
  advisories: [Advisory],
  take packages: List<Record>,
  take processes: List<Record>,
  until: Moment?,
) -> Replay {
  warnings = [disorder(packages), disorder(processes)].filter_map(warning => warning)
  var replay = Replay { audit: Audit(advisories), warnings }
  for record in merged(packages, processes) {
    if until is some(end) and record.at > end { break }
    replay.play(record)
  }

  if until is some(end) { replay.audit.advance(end) }
  replay
}

// The sort is stable, so in a tie the package changes come first, and each log keeps its order.
fn merged(take packages: List<Record>, take processes: List<Record>) -> List<Record> {
  packages.append(processes)
  packages.sort_by_int(record => record.at.micros())
  packages
}

fn disorder(records: [Record]) -> Text? {
  for index in 1..records.size {
    if records[index].at < records[index - 1].at {
      return "{records[index].place}: time goes backward here, so the records were sorted by time"
    }
  }

  none
}

fn Replay.play(edit self, record: Record) {
  match record.event {
    :install(library, _) | :remove(library) => @last_change[library] = record.at
    :start(pid, program, _) => @warn_of_races(record, pid, program.libraries)
    :reload(pid, libraries) => @warn_of_races(record, pid, libraries)
    :fork(_, child) => if @audit.machine.processes.has(child) {
      @warnings.push(
        "{record.place}: id {child} is reused, so its earlier process is taken to end here"
      )
    }
    :exit(pid) => if not @audit.machine.processes.has(pid) {
      @warnings.push("{record.place}: process {pid} exits, but wasn't known to be running")
    }
    :boot => {}
  }

  @audit.advance(record.at)
  @audit.apply(record.event) catch e {
    fail BadLine {
      place: record.place,
      reason: "process {e.pid} isn't running, so the record of its start or fork is missing",
    }
  }
}

// Many logs only give whole seconds, so within one they can't show which came first.
fn Replay.warn_of_races(edit self, record: Record, pid: Pid, libraries: [Text]) {
  for library in libraries {
    if @last_change.get(library)?.seconds() == record.at.seconds() {
      @warnings.push(
        "{record.place}: process {pid} loads {library} in the second that it changed, "
          + "and is taken to come after the change"
      )
    }
  }
}
