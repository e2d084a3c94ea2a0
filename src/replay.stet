// Merges the two kinds of log by time, and plays them into an audit.
import ./advisory { Advisory }
import ./audit { Audit }
import ./events { Event }
import ./input { BadLine }
import ./logs { Record }
import ./replay_warnings { ReplayWarnings, warnings_before_merging }

pub type Replay { pub readonly audit: Audit, pub readonly warnings: ReplayWarnings }

// Plays the records up to and including `until`, or all of them if it's none.
pub fn Replay.new(
  advisories: [Advisory],
  take packages: List<Record>,
  take processes: List<Record>,
  until: Moment?,
) -> Replay {
  // Each record that's due is applied once, in order and at its own time, and no other is.
  claim if succeeds {
    result.audit.applied == events_due(merged(old packages, old processes), until)
  }

  // Time then runs on to `until`, if there is one, and otherwise stops at the last record.
  claim if succeeds and (until else result.audit.applied.last()?.0) is some(end) {
    result.audit.now == end
  }

  claim if succeeds { result.audit.is_watching(advisories) }

  // A reboot that isn't replayed settles nothing.
  claim if succeeds and not result.audit.applied.any(((_, event)) => event is :boot) {
    every warning in result.warnings.found { warning.doubt != :settled }
  }

  // It only gives up at a fork or a reload by a process that isn't running.
  claim if fails { Audit.apply failed _ }

  unmerged = warnings_before_merging(advisories, packages, processes)
  records = merged(packages, processes)
  var replay = Replay {
    audit: Audit(advisories),
    warnings: ReplayWarnings(unmerged, advisories, records, until),
  }

  for index, record in records {
    invariant replay.audit.applied == events_due(records[..index], until)

    if until is some(end) and record.at > end { break }
    replay.play(record)
  }

  if until is some(end) { replay.audit.advance(end) }
  replay
}

spec fn events_due(records: [Record], until: Moment?) -> [(Moment, Event)] {
  records
    .filter(record => record.at <= (until else record.at))
    .map(record => (record.at, record.event))
}

fn merged(take packages: List<Record>, take processes: List<Record>) -> List<Record> {
  // No record is lost or repeated, and time never goes backward.
  claim is_permutation(result, old packages + old processes)
  claim every j in 0..result.size {
    every i in 0..j { result[i].at <= result[j].at }
  }

  // In a tie the package changes come first, and each log keeps its order.
  claim keeps_ties(result, old packages + old processes, (a, b) => a.at.micros() < b.at.micros())

  packages.append(processes)
  packages.sort_by_int(record => record.at.micros())
  packages
}

fn Replay.play(edit self, record: Record) {
  claim if succeeds {
    @audit.now == record.at and @audit.applied == old @audit.applied + [(record.at, record.event)]
  }

  claim @warnings.follows_from(old @warnings, record.event)

  @warnings.check(record, @audit.machine)
  @audit.advance(record.at)
  @audit.apply(record.event) catch e {
    fail BadLine {
      place: record.place,
      reason: "process {e.pid} isn't running, so the record of its start or fork is missing",
    }
  }
}
