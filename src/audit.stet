// Replays events on a machine, and keeps a watch on each advisory in step with it.
import time
import ./advisory { Advisory }
import ./events { Event }
import ./machine { Machine }
import ./watch { Watch, is_otherwise_unchanged }

// This is before any time that an input can give.
const beginning = Moment.from_ms(time.min_millis - 1)

pub type Audit {
  pub readonly now: Moment = beginning,
  pub readonly machine: Machine,
  pub readonly watches: List<Watch>,
}
  claim every watch in @watches { watch.mirrors(@machine) }

pub fn Audit.new(advisories: [Advisory]) -> Audit {
  Audit { machine: Machine {}, watches: advisories.map(advisory => Watch(advisory)) }
}

pub fn Audit.advance(edit self, to: Moment) {
  require to >= @now

  for edit watch in @watches { watch.pass_time(@now, to) }
  @now = to
}

pub fn Audit.apply(edit self, event: Event) {
  @machine.apply(@now, event)
  prove is_otherwise_unchanged(event, old @machine, @machine)
  for index, edit watch in @watches {
    invariant every i in 0..@watches.size {
      if i < index { @watches[i].mirrors(@machine) } else { @watches[i].mirrors(old @machine) }
    }

    watch.observe(@now, event, @machine)
  }
}

// An advisory is fixed exactly when no old copy is left, on disk or in any process.
pub proof fn fixed_means_no_old_copy(audit: Audit, index: Size) {
  require index < audit.watches.size

  spec watch = audit.watches[index]
  spec advisory = watch.advisory
  claim (watch.phase() == :fixed)
    == (not advisory.is_old(audit.machine.disk.copy_of(advisory.library))
      and every _, process in audit.machine.processes {
        not advisory.is_old(process.copy_of(advisory.library))
      })
}

// One process with an old copy is enough to keep its service from counting as fixed.
pub proof fn one_process_holds_back_its_service(audit: Audit, index: Size) {
  require index < audit.watches.size

  spec watch = audit.watches[index]
  claim every _, process in audit.machine.processes {
    if watch.advisory.is_old(process.copy_of(watch.advisory.library)) {
      watch.holders.tallies.get(process.service()) is some(tally) and tally.processes > 0
    }
  }
}
