// Works out what's left to install and restart, and in what order.
part plan_claims

import ./advisory { Advisory }
import ./audit { Audit, fixed_means_no_old_copy }
import ./events { Pid }
import ./machine { LibraryCopy, Machine, Process }
import ./version { Version }

pub data Installation { library: Text, version: Version, advisory_names: List<Text>, due: Moment? }

// Of the service's libraries, `after` has those that have to be installed first, and `missing`
// those that are logged as removed.
pub data Restart {
  service: Text,
  processes: List<Pid>,
  after: List<Text>,
  missing: List<Text>,
  advisory_names: List<Text>,
  due: Moment?,
}

pub type Step = install(Installation) | restart(Restart)

pub fn Step.due(self) -> Moment? {
  match self {
    :install(installation) => installation.due
    :restart(restart) => restart.due
  }
}

// Returns none unless the step is late.
pub fn Step.late_by(self, now: Moment) -> Duration? {
  claim (result is not none) == (@due() is some(due) and due < now)
  claim if result is some(delay) { @due() == now - delay }

  due = try @due()
  if now > due { now - due } else { none }
}

pub fn Step.restarts(self, service: Str) -> Bool {
  self is :restart(restart) and restart.service == service
}

// The library or the service.
fn Step.name(self) -> Str {
  match self {
    :install(installation) => installation.library
    :restart(restart) => restart.service
  }
}

// `first` is a service to restart as early as it can be.
pub fn remaining_steps(audit: Audit, first: Text? = none) -> List<Step> {
  spec advisories = audit.watches.map(watch => watch.advisory)
  spec usual = steps_for(advisories, audit.machine)
  claim fixes_everything(result, advisories, audit.machine)
  claim loads_no_old_copy(result, advisories, audit.machine)
  claim has_no_needless_step(result, advisories, audit.machine)
  claim result.is_empty() == every watch in audit.watches { watch.phase() == :fixed }

  // Those four don't say how the plan is made, and these do.
  claim follows_the_rules(result, advisories, audit.machine)
  claim if first is none { is_by_due_time(result) }
  claim if first is some(service) {
    is_first(service, result) and keeps_other_order(result, usual, service)
  }

  // Whichever service is put first, the plan has the same steps.
  claim is_permutation(result, usual)

  var steps = steps_for(audit.watches.map(watch => watch.advisory), audit.machine)
  if first is some(service) { put_first(edit steps, service) }
  proof rules_fix_everything(steps, advisories, audit.machine)
  proof rules_load_no_old_copy(steps, advisories, audit.machine)
  proof rules_leave_no_needless_step(steps, advisories, audit.machine)
  prove every index, watch in audit.watches {
    advisories[index] == watch.advisory
      and (watch.phase() == :fixed) == not advisories[index].has_old_copy(audit.machine)
  } by {
    fixed_means_no_old_copy(audit, index)
  }

  proof steps_mean_an_old_copy(steps, advisories, audit.machine)

  steps
}

fn steps_for(advisories: [Advisory], machine: Machine) -> List<Step> {
  claim follows_the_rules(result, advisories, machine)
  claim is_by_due_time(result)

  to_install = old_on_disk(advisories, machine)
  restarts = restarts_for(advisories, machine, to_install)
  installations =
    to_install.keys().map(library => installation_of(library, advisories, machine, restarts))
  prove every advisory in advisories {
    if advisory.is_old_on_disk(machine) {
      any installation in installations { installation.library == advisory.library }
    }
  }

  in_order(installations, restarts)
}

fn in_order(installations: [Installation], restarts: [Restart]) -> List<Step> {
  proved require installations.all_distinct(installation => installation.library)
  proved require restarts.all_distinct(restart => restart.service)
  proved require every installation in installations { installation.is_in_time_for(restarts) }

  claim every installation in installations { result.has(:install(installation)) }
  claim every restart in restarts { result.has(:restart(restart)) }
  claim every step in result {
    match step {
      :install(installation) => installations.has(installation)
      :restart(restart) => restarts.has(restart)
    }
  }

  claim has_no_repeats(result)
  claim is_by_due_time(result)
  claim no_restart_is_early(result)

  // An installation is never due after a restart that waits for it, so this puts it first.
  var steps = installations.map(installation => Step.install(installation))
    + restarts.map(restart => Step.restart(restart))
  steps.sort_by(step => (due_rank(step.due()), step is :restart(_), step.name()))
  steps
}

// Having no due time ranks after every time.
fn due_rank(due: Moment?) -> Int { due?.micros() else Int.max_value() }

// The installations that the service's restart waits for move up with it, or it would load an old
// copy.
fn put_first(edit steps: List<Step>, service: Str) {
  proved require has_no_repeats(steps) and no_restart_is_early(steps)

  claim is_permutation(steps, old steps)
  claim is_first(service, steps)
  claim keeps_other_order(steps, old steps, service)
  claim has_no_repeats(steps)
  claim no_restart_is_early(steps)

  index = steps.find_where(step => step.restarts(service)) else return
  :restart(restart) = copy steps[index] else panic("only a restart restarts a service")
  spec usual = steps
  prove every step in usual { step.moves_up(service, usual) == (restart.rank_of(step) < 2) }
  steps.sort_by_int(step => restart.rank_of(step))
}

fn Restart.rank_of(self, step: Step) -> Int {
  match step {
    :install(installation) if @after.has(installation.library) => 0
    :restart(restart) if restart.service == @service => 1
    else => 2
  }
}

fn old_on_disk(advisories: [Advisory], machine: Machine) -> Set<Text> {
  claim every library: Text {
    result.has(library) == needs_installing(library, advisories, machine)
  }

  unpatched = advisories.filter(advisory => advisory.is_old(machine.disk.copy_of(advisory.library)))
  Set.of(unpatched.map(advisory => advisory.library))
}

fn restarts_for(advisories: [Advisory], machine: Machine, to_install: Set<Text>) -> List<Restart> {
  proved require every library: Text {
    to_install.has(library) == needs_installing(library, advisories, machine)
  }

  claim every restart in result { restart.is_right(advisories, machine) }
  claim every pid, process in machine.processes {
    if holds_old_copy(process, advisories) {
      any restart in result { restart.processes.has(pid) }
    }
  }

  claim result.all_distinct(restart => restart.service)

  services = pids_by_service(machine)
  var restarts = List<Restart>()
  for service, pids in services {
    invariant every restart in restarts {
      restart.is_right(advisories, machine) and not _rest.has(restart.service)
    }

    invariant every pid, process in machine.processes {
      if holds_old_copy(process, advisories) and not _rest.has(process.service()) {
        any restart in restarts { restart.processes.has(pid) }
      }
    }

    if restart_of(service, pids, advisories, machine, to_install) is some(restart) {
      restarts.push(restart)
    }
  }

  restarts
}

fn pids_by_service(machine: Machine) -> Map<Text, List<Pid>> {
  claim every _, process in machine.processes { result.has(process.service()) }
  claim every service, pids in result { are_pids_of(service, pids, machine) }

  machine.processes.keys().group_by(pid => copy machine.processes[pid].service())
}

// Returns none if the service has no holdout.
fn restart_of(
  service: Str,
  pids: [Pid],
  advisories: [Advisory],
  machine: Machine,
  to_install: Set<Text>,
) -> Restart? {
  proved require are_pids_of(service, pids, machine)
  proved require every library: Text {
    to_install.has(library) == needs_installing(library, advisories, machine)
  }

  claim (result is none)
    == every pid in pids { not holds_old_copy(machine.processes[pid], advisories) }
  claim if result is some(restart) {
    restart.service == service and restart.is_right(advisories, machine)
  }

  holdouts = pids.filter(pid => advisories.any(advisory => is_holdout(pid, advisory, machine)))
  prove every pid: Pid {
    holdouts.has(pid) == (pids.has(pid) and holds_old_copy(machine.processes[pid], advisories))
  }

  if holdouts.is_empty() { return none }
  own_advisories =
    advisories.filter(advisory => pids.any(pid => is_holdout(pid, advisory, machine)))
  libraries = libraries_of(pids, machine)
  proof pids_stand_for_service(service, pids, advisories, machine)
  due = earliest_due(own_advisories)
  prove every advisory in advisories {
    if advisory.is_old_in_service(machine, service) { own_advisories.has(advisory) }
  }

  prove every advisory in own_advisories {
    advisories.has(advisory) and advisory.is_old_in_service(machine, service)
  }

  Restart {
    service,
    processes: holdouts.sorted(),
    after: libraries.filter(library => to_install.has(library)),
    missing: libraries.filter(library => machine.disk.copy_of(library) is :absent),
    advisory_names: names_of(own_advisories),
    due,
  }
}

fn is_holdout(pid: Pid, advisory: Advisory, machine: Machine) -> Bool {
  machine.processes.get(pid) is some(process) and advisory.is_old(process.copy_of(advisory.library))
}

fn libraries_of(pids: [Pid], machine: Machine) -> List<Text> {
  proved require every pid in pids { machine.processes.has(pid) }
  claim every library: Text {
    result.has(library) == any pid in pids { machine.processes[pid].copies.has(library) }
  }

  var libraries = Set<Text>()
  for index, pid in pids {
    invariant every library: Text {
      libraries.has(library)
        == any done in pids[..index] { machine.processes[done].copies.has(library) }
    }

    libraries.extend(machine.processes[pid].copies.keys())
  }

  libraries.keys().sorted()
}

fn installation_of(
  library: Str,
  advisories: [Advisory],
  machine: Machine,
  restarts: [Restart],
) -> Installation {
  proved require needs_installing(library, advisories, machine)

  claim result.library == library and result.is_right(advisories, machine)
  claim result.is_in_time_for(restarts)
  claim result.has_own_due(advisories, machine)
    or any restart in restarts { result.is_due_with(restart) }

  on_disk = machine.disk.copy_of(library)
  own_advisories =
    advisories.filter(advisory => advisory.library == library and advisory.is_old(on_disk))

  version = highest_fix(own_advisories)

  // The library's other advisories are fixed on disk, so their fixes come before this version.
  prove if on_disk is :known(installed) { installed.is_before(version) }
  prove every advisory in advisories {
    advisory.library != library or not version.is_before(advisory.fixed_in)
  }

  waiting = restarts.map(restart => if restart.after.has(library) { restart.due } else { none })
  Installation {
    library,
    version,
    advisory_names: names_of(own_advisories),
    due: earliest([earliest_due(own_advisories), earliest(waiting)]),
  }
}

// Of several spellings of one version, the first is kept.
fn highest_fix(advisories: [Advisory]) -> Version {
  require not advisories.is_empty()

  claim any advisory in advisories { advisory.fixed_in == result }
  claim every advisory in advisories { not result.is_before(advisory.fixed_in) }

  var highest = advisories[0].fixed_in
  for advisory in advisories {
    if highest.is_before(advisory.fixed_in) { highest = advisory.fixed_in }
  }

  highest
}

fn earliest_due(advisories: [Advisory]) -> Moment? {
  claim result is none or any advisory in advisories { advisory.due == result }
  claim every advisory in advisories { is_no_later(result, advisory.due) }

  earliest(advisories.map(advisory => advisory.due))
}

fn earliest(dues: [Moment?]) -> Moment? {
  claim result is none or dues.has(result)
  claim every due in dues { is_no_later(result, due) }

  dues.filter_map(due => due).min()
}

fn names_of(advisories: [Advisory]) -> List<Text> {
  var names = advisories.map(advisory => advisory.name)
  names.sort()
  names.dedup()
  names
}
