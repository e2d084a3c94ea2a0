// Replays events on a machine, and keeps a watch on each advisory in step with it.
import time
import ./advisory { Advisory }
import ./events { Event }
import ./machine { Machine }
import ./watch { Watch, is_otherwise_unchanged }

// This is before any time that an input can give.
const beginning = Moment.from_ms(time.min_millis - 1)

pub type Audit {
  pub readonly now: Moment = beginning,
  pub readonly machine: Machine,
  pub readonly watches: List<Watch>,
  // Every event that has been applied, and when.
  pub readonly applied: ProofOnly<List<(Moment, Event)>> = proof_only([]),
}
  claim every watch in @watches { watch.mirrors(@machine) }
  // The waits fit in the time that has passed, so none can reach the limit of a Duration.
  claim every watch in @watches {
    watch.install_wait.micros() + watch.restart_wait.micros() <= (@now - beginning).micros()
  }
  claim every watch in @watches { watch.has_no_time_after(@now) }
  // No advisory is ever dropped or replaced.
  claim every method {
    @watches.size == old @watches.size
      and every i, watch in @watches { watch.advisory == (old @watches)[i].advisory }
  }

pub fn Audit.new(advisories: [Advisory]) -> Audit {
  // Each advisory has a watch, whose waits begin at zero, with no history and no services.
  claim result.is_watching(advisories)
  claim every watch in result.watches { watch.install_wait == 0s and watch.restart_wait == 0s }
  claim every watch in result.watches {
    watch.milestones.is_empty() and watch.holders.tallies.is_empty()
  }

  // At first nothing runs, and no library's version is known.
  claim result.applied.is_empty() and result.machine.processes.is_empty()
  claim every library: Text { result.machine.disk.copy_of(library) == :unknown }

  Audit { machine: Machine {}, watches: advisories.map(advisory => Watch(advisory)) }
}

pub spec fn Audit.is_watching(self, advisories: [Advisory]) -> Bool {
  @watches.size == advisories.size
    and every i, watch in @watches { watch.advisory == advisories[i] }
}

pub spec fn Audit.has_old_copy(self) -> Bool {
  any watch in @watches { watch.advisory.has_old_copy(@machine) }
}

pub fn Audit.advance(edit self, to: Moment) {
  require to >= @now

  // Every advisory gets the whole stretch, in the wait whose step is missing, and in no other.
  spec stretch = to - old @now
  claim every i, watch in @watches {
    was = (old @watches)[i]
    if watch.advisory.is_old_on_disk(@machine) {
      watch.install_wait - was.install_wait == watch.advisory.time_public(old @now, to)
        and watch.restart_wait == was.restart_wait
    } else {
      watch.install_wait == was.install_wait
        and watch.restart_wait - was.restart_wait
          == if watch.advisory.is_old_in_memory(@machine) { stretch } else { 0s }
    }
  }

  // A service gets the whole stretch if the disk is patched and one of its own processes holds an
  // old copy. Otherwise it gets none.
  claim every i, watch in @watches {
    every service: Text {
      is_waiting = watch.advisory.is_old_in_service(@machine, service)
        and not watch.advisory.is_old_on_disk(@machine)
      watch.wait_of(service) - (old @watches)[i].wait_of(service)
        == if is_waiting { stretch } else { 0s }
    }
  }

  // Time alone changes nothing else.
  claim @now == to and identical(@machine, old @machine) and @applied == old @applied
  claim every i, watch in @watches { watch.is_same_but_for_waits((old @watches)[i]) }

  for edit watch in @watches { watch.pass_time(@now, to) }
  @now = to
}

pub fn Audit.apply(edit self, event: Event) {
  // The event reaches the machine as it is, unless the machine refuses it.
  claim fails
    == (event is :fork(pid, _) | :reload(pid, _) and not (old @machine).processes.has(pid))
  claim if succeeds {
    identical(@machine, (old @machine).after(@now, event))
      and @applied == old @applied + [(@now, event)]
  }

  // An event takes no time, so it leaves every wait as it was.
  claim @now == old @now
  claim every i, watch in @watches { watch.has_waits_of((old @watches)[i]) }

  // Each change of an advisory's phase is in its history, and each service's fix is dated by the
  // event that made it.
  claim every i, watch in @watches { watch.records_changes((old @watches)[i], @now, event) }

  @machine.apply(@now, event)
  @applied = proof_only(@applied + [(@now, event)])
  prove is_otherwise_unchanged(event, old @machine, @machine)
  for index, edit watch in @watches {
    invariant every i in 0..@watches.size {
      if i < index { @watches[i].mirrors(@machine) } else { @watches[i].mirrors(old @machine) }
    }

    watch.observe(@now, event, @machine)
  }
}

// An advisory is fixed exactly when no old copy is left, on disk or in any process.
pub proof fn fixed_means_no_old_copy(audit: Audit, index: Size) {
  require index < audit.watches.size

  spec watch = audit.watches[index]
  claim (watch.phase() == :fixed) == not watch.advisory.has_old_copy(audit.machine)
}

// A service's count is the number of its own running processes that hold an old copy. So one such
// process is enough to keep it from counting as fixed.
pub proof fn service_count_is_exact(audit: Audit, index: Size, service: Text) {
  require index < audit.watches.size

  spec watch = audit.watches[index]
  spec running = audit.machine.processes.keys().filter(pid => {
    audit.machine.processes.get(pid) is some(process)
      and process.service() == service
      and watch.advisory.is_old(process.copy_of(watch.advisory.library))
  })

  claim running.size == if watch.state_of(service) is :holding(count) { count } else { 0 }

  spec counted =
    watch.holders.service_of.keys().filter(pid => watch.holders.service_of.get(pid) == service)
  prove running.all_distinct(pid => pid)
  prove every pid in running { counted.has(pid) }
  prove every pid in counted { running.has(pid) } by {
    prove pid >= 0 and watch.mirrors(audit.machine)
    prove audit.machine.processes.has(pid)
  }

  // The two lists have the same ids, and neither repeats one.
  pigeonhole(running, pid => pid, counted)
  pigeonhole(counted, pid => pid, running)
}
