// The terms of the plan's claims, and why a plan that follows the rules does its job.
part of plan

// A library's copy on disk once these steps are done.
spec fn disk_after(steps: [Step], machine: Machine, library: Str) -> LibraryCopy {
  last = steps.last() else return machine.disk.copy_of(library)
  if last is :install(installation) and installation.library == library {
    :known(Frozen.of(installation.version))
  } else {
    disk_after(steps[..steps.size - 1], machine, library)
  }
}

// After the steps, no old copy is on disk, and every process that held one has ended.
spec fn fixes_everything(steps: [Step], advisories: [Advisory], machine: Machine) -> Bool {
  (every advisory in advisories {
    not advisory.is_old(disk_after(steps, machine, advisory.library))
  })
    and every pid, process in machine.processes {
      if holds_old_copy(process, advisories) {
        any step in steps { step.ends(pid) }
      }
    }
}

// Each restart loads its service's libraries from the disk as the steps before it have left it.
spec fn loads_no_old_copy(steps: [Step], advisories: [Advisory], machine: Machine) -> Bool {
  every index, step in steps {
    every advisory in advisories {
      if step is :restart(restart) and is_used_by(restart.service, advisory.library, machine) {
        not advisory.is_old(disk_after(steps[..index], machine, advisory.library))
      }
    }
  }
}

spec fn has_no_needless_step(steps: [Step], advisories: [Advisory], machine: Machine) -> Bool {
  every index in 0..steps.size {
    not fixes_everything(steps.without(index), advisories, machine)
  }
}

spec fn follows_the_rules(steps: [Step], advisories: [Advisory], machine: Machine) -> Bool {
  (every step in steps { step.is_right(advisories, machine) })
    and (every advisory in advisories {
      if advisory.is_old_on_disk(machine) {
        any step in steps { step.installs(advisory.library) }
      }
    })
    and (every pid, process in machine.processes {
      if holds_old_copy(process, advisories) {
        any step in steps { step.ends(pid) }
      }
    })
    and (every step in steps {
      if step is :install(installation) and not installation.has_own_due(advisories, machine) {
        any other in steps {
          other is :restart(restart) and installation.is_due_with(restart)
        }
      }
    })
    and has_no_repeats(steps)
    and no_restart_is_early(steps)
}

spec fn needs_installing(library: Str, advisories: [Advisory], machine: Machine) -> Bool {
  any advisory in advisories {
    advisory.library == library and advisory.is_old_on_disk(machine)
  }
}

spec fn holds_old_copy(process: Process, advisories: [Advisory]) -> Bool {
  any advisory in advisories { advisory.is_old(process.copy_of(advisory.library)) }
}

spec fn is_used_by(service: Str, library: Str, machine: Machine) -> Bool {
  any _, process in machine.processes {
    process.service() == service and process.copies.has(library)
  }
}

// It asks for the fix of one of its advisories, no advisory finds that version old, and it's due no
// later than any of its own.
spec fn Installation.is_right(self, advisories: [Advisory], machine: Machine) -> Bool {
  (any advisory in advisories { @is_for(advisory, machine) and advisory.fixed_in == @version })
    and (every advisory in advisories {
      advisory.library != @library or not @version.is_before(advisory.fixed_in)
    })
    and every advisory in advisories {
      if @is_for(advisory, machine) { is_no_later(@due, advisory.due) }
    }
}

// It lists just the service's holdouts, of which there are some. Of the service's libraries, it
// waits for just those that are old on disk, and calls just the removed ones missing.
spec fn Restart.is_right(self, advisories: [Advisory], machine: Machine) -> Bool {
  not @processes.is_empty()
    and (every pid: Pid {
      @processes.has(pid)
        == (machine.processes.get(pid) is some(process)
          and process.service() == @service
          and holds_old_copy(process, advisories))
    })
    and (every library: Text {
      @after.has(library)
        == (is_used_by(@service, library, machine)
          and needs_installing(library, advisories, machine))
    })
    and (every library: Text {
      @missing.has(library)
        == (is_used_by(@service, library, machine) and machine.disk.copy_of(library) is :absent)
    })
    and @has_earliest_due(advisories, machine)
}

spec fn Step.is_right(self, advisories: [Advisory], machine: Machine) -> Bool {
  match self {
    :install(installation) => installation.is_right(advisories, machine)
    :restart(restart) => restart.is_right(advisories, machine)
  }
}

spec fn Restart.has_earliest_due(self, advisories: [Advisory], machine: Machine) -> Bool {
  (every advisory in advisories {
    if advisory.is_old_in_service(machine, @service) { is_no_later(@due, advisory.due) }
  })
    and (@due is none or any advisory in advisories {
      advisory.is_old_in_service(machine, @service) and advisory.due == @due
    })
}

spec fn Installation.is_for(self, advisory: Advisory, machine: Machine) -> Bool {
  advisory.library == @library and advisory.is_old_on_disk(machine)
}

// It's due with one of its own advisories, or not at all.
spec fn Installation.has_own_due(self, advisories: [Advisory], machine: Machine) -> Bool {
  @due is none or any advisory in advisories { @is_for(advisory, machine) and advisory.due == @due }
}

spec fn Installation.is_due_with(self, restart: Restart) -> Bool {
  restart.after.has(@library) and restart.due == @due
}

spec fn Step.installs(self, library: Str) -> Bool {
  self is :install(installation) and installation.library == library
}

spec fn Step.ends(self, pid: Pid) -> Bool {
  self is :restart(restart) and restart.processes.has(pid)
}

spec fn are_pids_of(service: Str, pids: [Pid], machine: Machine) -> Bool {
  every pid: Pid {
    pids.has(pid) == (machine.processes.get(pid) is some(process) and process.service() == service)
  }
}

spec fn is_no_later(due: Moment?, other: Moment?) -> Bool {
  if other is some(limit) { due is some(time) and time <= limit }
}

spec fn Installation.is_in_time_for(self, restarts: [Restart]) -> Bool {
  every restart in restarts {
    if restart.after.has(@library) { is_no_later(@due, restart.due) }
  }
}

// No library or service has two steps.
spec fn has_no_repeats(steps: [Step]) -> Bool {
  every j in 0..steps.size {
    every i in 0..j {
      (steps[i] is :restart(_)) != (steps[j] is :restart(_)) or steps[i].name() != steps[j].name()
    }
  }
}

// Due times never go backward.
spec fn is_by_due_time(steps: [Step]) -> Bool {
  every j in 0..steps.size {
    every i in 0..j { is_no_later(steps[i].due(), steps[j].due()) }
  }
}

spec fn Step.waits_for(self, other: Step) -> Bool {
  self is :restart(restart)
    and other is :install(installation)
    and restart.after.has(installation.library)
}

// No restart comes before an installation that it waits for.
spec fn no_restart_is_early(steps: [Step]) -> Bool {
  every j in 0..steps.size {
    every i in 0..j { not steps[i].waits_for(steps[j]) }
  }
}

// Nothing is ahead of the service's restart but what it waits for.
spec fn is_first(service: Str, steps: [Step]) -> Bool {
  every j in 0..steps.size {
    every i in 0..j {
      if steps[j] is :restart(restart) and restart.service == service {
        steps[j].waits_for(steps[i])
      }
    }
  }
}

// It's the service's restart, or a step that that restart waits for.
spec fn Step.moves_up(self, service: Str, usual: [Step]) -> Bool {
  any step in usual {
    step is :restart(restart)
      and restart.service == service
      and (step == self or step.waits_for(self))
  }
}

// Two steps only change their order if one that moves up passes one that doesn't.
spec fn keeps_other_order(steps: [Step], usual: [Step], service: Str) -> Bool {
  every j in 0..steps.size {
    every i in 0..j {
      appears_before(usual, steps[i], steps[j])
        or (steps[i].moves_up(service, usual) and not steps[j].moves_up(service, usual))
    }
  }
}

proof fn pids_stand_for_service(
  service: Str,
  pids: [Pid],
  advisories: [Advisory],
  machine: Machine,
) {
  require are_pids_of(service, pids, machine)

  claim every advisory in advisories {
    pids.any(pid => is_holdout(pid, advisory, machine))
      == advisory.is_old_in_service(machine, service)
  }

  claim every library: Text {
    is_used_by(service, library, machine)
      == any pid in pids { machine.processes[pid].copies.has(library) }
  }
}

proof fn only_an_installation_changes_the_disk(steps: [Step], machine: Machine, library: Str) {
  claim if any step in steps { step.installs(library) } {
    any step in steps {
      step is :install(installation)
        and installation.library == library
        and disk_after(steps, machine, library) == :known(Frozen.of(installation.version))
    }
  } else {
    disk_after(steps, machine, library) == machine.disk.copy_of(library)
  }

  if not steps.is_empty() {
    only_an_installation_changes_the_disk(steps[..steps.size - 1], machine, library)
  }
}

proof fn steps_mean_an_old_copy(steps: [Step], advisories: [Advisory], machine: Machine) {
  require follows_the_rules(steps, advisories, machine)

  claim steps.is_empty() == every advisory in advisories { not advisory.has_old_copy(machine) }

  if steps.first() is some(:restart(restart)) { prove restart.processes.has(restart.processes[0]) }
}

proof fn rules_fix_everything(steps: [Step], advisories: [Advisory], machine: Machine) {
  require follows_the_rules(steps, advisories, machine)

  claim fixes_everything(steps, advisories, machine)

  prove every advisory in advisories {
    not advisory.is_old(disk_after(steps, machine, advisory.library))
  } by {
    only_an_installation_changes_the_disk(steps, machine, advisory.library)
  }
}

proof fn rules_load_no_old_copy(steps: [Step], advisories: [Advisory], machine: Machine) {
  require follows_the_rules(steps, advisories, machine)

  claim loads_no_old_copy(steps, advisories, machine)

  prove every index, step in steps {
    every advisory in advisories {
      if step is :restart(restart) and is_used_by(restart.service, advisory.library, machine) {
        not advisory.is_old(disk_after(steps[..index], machine, advisory.library))
      }
    }
  } by {
    only_an_installation_changes_the_disk(steps[..index], machine, advisory.library)

    // The restart waits for this library, so the order has put its installation earlier.
    prove if advisory.is_old_on_disk(machine) {
      any earlier in steps[..index] { earlier.installs(advisory.library) }
    }
  }
}

proof fn rules_leave_no_needless_step(steps: [Step], advisories: [Advisory], machine: Machine) {
  require follows_the_rules(steps, advisories, machine)

  claim has_no_needless_step(steps, advisories, machine)

  prove every index in 0..steps.size {
    not fixes_everything(steps.without(index), advisories, machine)
  } by {
    match steps[index] {
      :install(installation) => {
        prove every other in steps.without(index) { not other.installs(installation.library) }
        only_an_installation_changes_the_disk(steps.without(index), machine, installation.library)
      }
      :restart(restart) => {
        prove restart.processes.has(restart.processes[0])
        prove every other in steps.without(index) { not other.ends(restart.processes[0]) }
      }
    }
  }
}
