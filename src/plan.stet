// Works out what's left to install and restart, and in what order.
import ./advisory { Advisory }
import ./events { Pid }
import ./machine { Machine, Process }
import ./version { Version }

// `advisories` has the names of the lines that a step is for.
pub data Installation { library: Text, version: Version, advisories: List<Text>, due: Moment? }

// Of the service's libraries, `after` has those that have to be installed first, and `missing`
// those that are logged as removed.
pub data Restart {
  service: Text,
  processes: List<Pid>,
  after: List<Text>,
  missing: List<Text>,
  advisories: List<Text>,
  due: Moment?,
}

pub type Step = install(Installation) | restart(Restart)

pub fn Step.due(self) -> Moment? {
  match self {
    :install(installation) => installation.due
    :restart(restart) => restart.due
  }
}

// Returns none unless the step is late.
pub fn Step.late_by(self, now: Moment) -> Duration? {
  due = try @due()
  if now > due { now - due } else { none }
}

// The library or the service.
fn Step.name(self) -> Str {
  match self {
    :install(installation) => installation.library
    :restart(restart) => restart.service
  }
}

pub fn steps_for(advisories: [Advisory], machine: Machine) -> List<Step> {
  unpatched = advisories.filter(line => line.is_old(machine.disk.copy_of(line.library)))
  to_install = Set.of(unpatched.map(line => line.library))
  restarts = machine.processes.keys()
    .group_by(pid => copy machine.processes[pid].service())
    .filter_map((service, pids) => restart_of(service, pids, advisories, machine, to_install))
  installations = to_install.keys().map(library => {
    installation_of(library, unpatched.filter(line => line.library == library), restarts)
  })

  // An installation is never due after a restart that waits for it, so this puts it first.
  var steps = installations.map(installation => Step.install(installation))
    + restarts.map(restart => Step.restart(restart))
  steps.sort_by(step => (due_rank(step.due()), step is :restart(_), step.name()))
  steps
}

// Having no due time ranks after every time.
fn due_rank(due: Moment?) -> Int { due?.micros() else Int.max_value() }

// Takes all of the service's running processes. Returns none if none of them is a holdout.
fn restart_of(
  service: Str,
  pids: [Pid],
  advisories: [Advisory],
  machine: Machine,
  to_install: Set<Text>,
) -> Restart? {
  holdouts = pids.filter(pid => advisories.any(line => is_holdout(machine.processes[pid], line)))
  if holdouts.is_empty() { return none }
  lines = advisories.filter(line => holdouts.any(pid => is_holdout(machine.processes[pid], line)))
  libraries = libraries_of(pids, machine)
  Restart {
    service,
    processes: holdouts.sorted(),
    after: libraries.filter(library => to_install.has(library)),
    missing: libraries.filter(library => machine.disk.copy_of(library) is :absent),
    advisories: names_of(lines),
    due: earliest(lines.map(line => line.due)),
  }
}

fn is_holdout(process: Process, line: Advisory) -> Bool {
  line.is_old(process.copy_of(line.library))
}

fn libraries_of(pids: [Pid], machine: Machine) -> List<Text> {
  var libraries = Set<Text>()
  for pid in pids {
    for library, _ in machine.processes[pid].copies { libraries.add(library) }
  }

  libraries.keys().sorted()
}

fn installation_of(library: Str, lines: [Advisory], restarts: [Restart]) -> Installation {
  waiting = restarts.map(restart => if restart.after.has(library) { restart.due } else { none })
  Installation {
    library,
    version: highest_fix(lines),
    advisories: names_of(lines),
    due: earliest(lines.map(line => line.due) + waiting),
  }
}

// Of several spellings of one version, the first is kept.
fn highest_fix(lines: [Advisory]) -> Version {
  require not lines.is_empty()

  var highest = lines[0].fixed_in
  for line in lines {
    if highest.is_before(line.fixed_in) { highest = line.fixed_in }
  }

  highest
}

fn earliest(dues: [Moment?]) -> Moment? { dues.filter_map(due => due).min() }

fn names_of(lines: [Advisory]) -> List<Text> {
  var names = lines.map(line => line.name)
  names.sort()
  names.dedup()
  names
}
