// Follows one advisory through the logs.
import ./advisory { Advisory }
import ./events { Event, Pid }
import ./holders { Holders }
import ./machine { LibraryCopy, Machine }

pub type Phase = awaiting_install | awaiting_restart | fixed

// An exposed service holds no old copy, but would load the one that's on disk.
pub type ServiceState = never_held | holding(processes: Int) | exposed | fixed(since: Moment)

// An event that moved an advisory into another phase.
pub data Milestone { at: Moment, cause: Event, phase: Phase }

pub type Watch {
  pub readonly advisory: Advisory,
  // When the old copy last left the disk. It's none while the copy on disk is old.
  pub readonly patched_at: Moment? = none,
  pub readonly holders: Holders,
  pub readonly install_wait: Duration = 0s,
  pub readonly restart_wait: Duration = 0s,
  pub readonly milestones: List<Milestone> = [],
}
  claim @install_wait >= 0s and @restart_wait >= 0s
  claim @holders.is_within(@restart_wait)

pub fn Watch.new(advisory: Advisory) -> Watch { Watch { advisory, holders: Holders() } }

pub fn Watch.is_old_on_disk(self) -> Bool { @patched_at is none }

pub fn Watch.phase(self) -> Phase {
  if @is_old_on_disk() { return :awaiting_install }
  if @holders.service_of.is_empty() { :fixed } else { :awaiting_restart }
}

pub fn Watch.state_of(self, service: Str) -> ServiceState {
  claim never panics

  tally = @holders.tallies.get(service) else return :never_held
  if tally.processes > 0 { return :holding(tally.processes) }
  patched = @patched_at else return :exposed
  released = tally.last_release else panic("a tally with no processes has released one")
  :fixed(max(released, patched))
}

// One service's own wait for a restart.
pub fn Watch.wait_of(self, service: Str) -> Duration {
  claim 0s <= result <= @restart_wait

  @holders.wait_of(service, @restart_wait)
}

// Accounts for a stretch of time in which nothing happened.
pub fn Watch.pass_time(edit self, from: Moment, to: Moment) {
  require from <= to

  // The whole stretch goes to the wait whose step is missing, and none of it to the other. But
  // nobody waits to install a fix until it's published.
  claim @install_wait
    == old @install_wait + if @is_old_on_disk() { @advisory.time_public(from, to) } else { 0s }
  claim @restart_wait
    == old @restart_wait
      + if @is_old_on_disk() or @holders.service_of.is_empty() { 0s } else { to - from }

  // A service waits along with its advisory if it holds an old copy, and otherwise not at all.
  claim every service: Text {
    @wait_of(service) - (old self).wait_of(service)
      == if @holders.count_of(service) > 0 { @restart_wait - old @restart_wait } else { 0s }
  }

  claim @is_same_but_for_waits(old self)

  published = @advisory.published
  match @phase() {
    :awaiting_install => @install_wait += max(to, published) - max(from, published)
    :awaiting_restart => @restart_wait += to - from
    :fixed => {}
  }
}

pub spec fn Watch.has_waits_of(self, other: Watch) -> Bool {
  @install_wait == other.install_wait
    and @restart_wait == other.restart_wait
    and every service: Text { @wait_of(service) == other.wait_of(service) }
}

pub spec fn Watch.is_same_but_for_waits(self, other: Watch) -> Bool {
  @advisory == other.advisory
    and @patched_at == other.patched_at
    and identical(@holders, other.holders)
    and @milestones == other.milestones
}

pub spec fn Watch.has_no_time_after(self, now: Moment) -> Bool {
  (@patched_at else now) <= now and @holders.has_no_time_after(now)
}

// The history gains the event just if the phase changed. A service that has just become fixed is
// dated `at`, one that stays fixed keeps its date, and none drops out of the report.
pub spec fn Watch.records_changes(self, before: Watch, at: Moment, cause: Event) -> Bool {
  added: List<Milestone> = if @phase() == before.phase() {
    []
  } else {
    [Milestone { at, cause, phase: @phase() }]
  }

  @milestones == before.milestones + added and every service: Text {
    match (before.state_of(service), @state_of(service)) {
      (:never_held, state) => state is :never_held | :holding(_)
      (:fixed(earlier), :fixed(since)) => since == earlier
      (_, :fixed(since)) => since == at
      (_, state) => state is not :never_held
    }
  }
}

// The watch knows of exactly the old copies that are on the machine, and whose they are.
pub spec fn Watch.mirrors(self, machine: Machine) -> Bool {
  @is_old_on_disk() == @advisory.is_old(machine.disk.copy_of(@advisory.library))
    and every pid: Pid {
      if machine.processes.get(pid) is some(process)
          and @advisory.is_old(process.copy_of(@advisory.library)) {
        @holders.service_of.get(pid) is some(service) and service == process.service()
      } else {
        not @holders.service_of.has(pid)
      }
    }
}

// The part of the machine that `observe` doesn't look at after this event is as it was.
pub spec fn is_otherwise_unchanged(event: Event, before: Machine, after: Machine) -> Bool {
  if event.subject() is some(pid) {
    identical(after.disk, before.disk) and every other: Pid {
      other == pid or identical(after.processes.get(other), before.processes.get(other))
    }
  } else if event is :boot {
    identical(after.disk, before.disk) and after.processes.is_empty()
  } else {
    identical(after.processes, before.processes)
  }
}

// Catches up with an event that the machine has just applied.
pub fn Watch.observe(edit self, at: Moment, event: Event, machine: Machine) {
  claim every before: Machine {
    if (old self).mirrors(before) and is_otherwise_unchanged(event, before, machine) {
      @mirrors(machine)
    }
  }

  claim @has_waits_of(old self)
  claim if (old self).has_no_time_after(at) { @has_no_time_after(at) }
  claim if (old self).has_no_time_after(at) { @records_changes(old self, at, event) }

  earlier_phase = @phase()
  if event.subject() is some(pid) {
    @holders.release(pid, at, @restart_wait)
    if machine.processes.get(pid) is some(process)
        and @advisory.is_old(process.copy_of(@advisory.library)) {
      @holders.hold(pid, process.service(), @restart_wait)
    }
  } else if event is :boot {
    @holders.release_all(at, @restart_wait)
  } else if @advisory.is_old(machine.disk.copy_of(@advisory.library)) {
    @patched_at = none
  } else if @is_old_on_disk() {
    @patched_at = at
  }

  if @phase() != earlier_phase {
    @milestones.push(Milestone { at, cause: event, phase: @phase() })
  }
}
