// Follows one advisory through the logs.
import ./advisory { Advisory }
import ./events { Event, Pid }
import ./holders { Holders }
import ./machine { LibraryCopy, Machine }

pub type Phase = awaiting_install | awaiting_restart | fixed

pub type Watch {
  pub readonly advisory: Advisory,
  pub readonly is_old_on_disk: Bool = true,
  pub readonly holders: Holders,
}

pub fn Watch.new(advisory: Advisory) -> Watch { Watch { advisory, holders: Holders() } }

pub fn Watch.phase(self) -> Phase {
  if @is_old_on_disk { return :awaiting_install }
  if @holders.service_of.is_empty() { :fixed } else { :awaiting_restart }
}

// The watch knows of exactly the old copies that are on the machine, and whose they are.
pub spec fn Watch.mirrors(self, machine: Machine) -> Bool {
  @is_old_on_disk == @advisory.is_old(machine.disk.copy_of(@advisory.library)) and every pid: Pid {
    if machine.processes.get(pid) is some(process)
        and @advisory.is_old(process.copy_of(@advisory.library)) {
      @holders.service_of.get(pid) is some(service) and service == process.service()
    } else {
      not @holders.service_of.has(pid)
    }
  }
}

// The part of the machine that `observe` doesn't look at after this event is as it was.
pub spec fn is_otherwise_unchanged(event: Event, before: Machine, after: Machine) -> Bool {
  if event.subject() is some(pid) {
    identical(after.disk, before.disk) and every other: Pid {
      other == pid or identical(after.processes.get(other), before.processes.get(other))
    }
  } else if event is :boot {
    identical(after.disk, before.disk) and after.processes.is_empty()
  } else {
    identical(after.processes, before.processes)
  }
}

// Catches up with an event that the machine has just applied.
pub fn Watch.observe(edit self, event: Event, machine: Machine) {
  claim every before: Machine {
    if (old self).mirrors(before) and is_otherwise_unchanged(event, before, machine) {
      @mirrors(machine)
    }
  }

  if event.subject() is some(pid) {
    @holders.release(pid)
    if machine.processes.get(pid) is some(process)
        and @advisory.is_old(process.copy_of(@advisory.library)) {
      @holders.hold(pid, process.service())
    }
  } else if event is :boot {
    @holders.release_all()
  } else {
    @is_old_on_disk = @advisory.is_old(machine.disk.copy_of(@advisory.library))
  }
}
