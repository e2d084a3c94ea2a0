// Writes an audit's findings for people to read.
import time
import unicode
import ./audit { Audit }
import ./events { Event }
import ./machine { LibraryCopy, Machine }
import ./plan { Step }
import ./watch { Phase, ServiceState, Watch }

type Rows = List<List<Text>>

pub fn advisory_report(audit: Audit) -> Text {
  fixed = audit.watches.count(watch => watch.phase() == :fixed)
  total = audit.watches.size.with_noun("advisory", "advisories")
  var report = "Fixed as of {time_text(audit.now)}: {fixed.with_commas()} of {total}\n"
  for watch in audit.watches {
    report.add("\n{watch.advisory.name} ({watch.advisory.library}): {phase_text(watch.phase())}\n")
    report.add(indented(summary_rows(watch, audit.machine)))
    report.add(section(["WHEN", "EVENT", "RESULT"], milestone_rows(watch)))
    report.add(section(["SERVICE", "WAIT FOR A RESTART", "STATE"], service_rows(watch)))
    report.add(
      section(
        ["HOLDOUT", "SERVICE", "PROGRAM", "STARTED", "HOLDS"],
        holdout_rows(watch, audit.machine),
      )
    )
  }

  report
}

pub fn plan_report(steps: [Step], audit: Audit) -> Text {
  total = steps.size.with_noun("step", "steps")
  late = steps.count(step => step.late_by(audit.now) is not none)
  var report = "Plan as of {time_text(audit.now)}: {total}, {late.with_commas()} late\n"
  for index, step in steps {
    report.add("\n{index + 1}. {step_text(step)}\n")
    report.add(indented(step_rows(step, audit)))
  }

  report
}

pub fn copies_report(machine: Machine) -> Text {
  var rows = Rows()
  for pid in machine.processes.keys().sorted() {
    process = machine.processes[pid]
    for library in process.copies.keys().sorted() {
      held = copy_text(process.copy_of(library))
      rows.push(["{pid}", process.service(), process.program.name, library, held])
    }
  }

  running = machine.processes.size.with_noun("running process", "running processes")
  "\nCopies held by {running}\n" + section(["PID", "SERVICE", "PROGRAM", "LIBRARY", "HOLDS"], rows)
}

fn summary_rows(watch: Watch, machine: Machine) -> Rows {
  [
    ["Published", time_text(watch.advisory.published)],
    ["Fixed in", watch.advisory.fixed_in.text],
    ["On disk", copy_text(machine.disk.copy_of(watch.advisory.library))],
    ["Wait for installation", wait_text(watch.install_wait, watch.phase() == :awaiting_install)],
    ["Wait for a restart", wait_text(watch.restart_wait, not watch.holders.service_of.is_empty())],
  ]
}

fn milestone_rows(watch: Watch) -> Rows {
  watch.milestones.map(milestone => [
    time_text(milestone.at),
    event_text(milestone.cause),
    phase_text(milestone.phase),
  ])
}

fn service_rows(watch: Watch) -> Rows {
  // Each service that has held an old copy gets a row, with its own wait and state.
  claim result.size == watch.holders.tallies.size
  claim every service, _ in watch.holders.tallies { result.has(service_row(watch, service)) }

  watch.holders.tallies.keys().sorted().map(service => service_row(watch, service))
}

fn service_row(watch: Watch, service: Str) -> List<Text> {
  claim result.size == 3 and result[0] == service
  claim result[1].starts_with(duration_text(watch.wait_of(service)))
  claim result[2].starts_with("fixed") == (watch.state_of(service) is :fixed(_))

  state = watch.state_of(service)
  [service, wait_text(watch.wait_of(service), state is :holding(_)), state_text(state)]
}

fn state_text(state: ServiceState) -> Text {
  match state {
    :never_held => "never held an old copy"
    :holding(processes) => "old copy in {processes.with_noun("process", "processes")}"
    :exposed => "would load the old copy again"
    :fixed(since) => "fixed at {time_text(since)}"
  }
}

fn holdout_rows(watch: Watch, machine: Machine) -> Rows {
  // Each holdout gets a row, and nothing else does.
  claim result.size == watch.holders.service_of.size
  claim every pid, _ in watch.holders.service_of {
    any row in result { row.first() == "{pid}" }
  }

  watch.holders.service_of.keys().sorted().map(pid => {
    process = machine.processes[pid]
    held = copy_text(process.copy_of(watch.advisory.library))
    ["{pid}", process.service(), process.program.name, time_text(process.started), held]
  })
}

fn step_text(step: Step) -> Text {
  match step {
    :install(installation) => "Install {installation.library} {installation.version.text} or later"
    :restart(restart) => "Restart {restart.service}"
  }
}

fn step_rows(step: Step, audit: Audit) -> Rows {
  rows: Rows = match step {
    :install(installation) => [
      ["Due", due_text(step, audit.now)],
      ["Advisories", installation.advisory_names.join(" ")],
      ["On disk", copy_text(audit.machine.disk.copy_of(installation.library))],
    ]
    :restart(restart) => [
      ["Due", due_text(step, audit.now)],
      ["Advisories", restart.advisory_names.join(" ")],
      ["Processes", restart.processes.map(pid => "{pid}").join(" ")],
      ["After", restart.after.join(" ")],
      ["Missing", restart.missing.join(" ")],
    ]
  }

  rows.filter(row => not row[1].is_empty())
}

fn due_text(step: Step, now: Moment) -> Text {
  due = step.due() else return "none"
  delay = step.late_by(now) else return time_text(due)
  "{time_text(due)}, late by {duration_text(delay)}"
}

fn section(take heading: List<Text>, take rows: Rows) -> Text {
  if rows.is_empty() { return "" }
  rows.insert(0, heading)
  "\n{indented(rows)}"
}

fn indented(rows: Rows) -> Text {
  unicode.format_table(rows, []).lines().map(line => "  {line}\n").join("")
}

table phase_text(phase: Phase) -> Str {
  :awaiting_install => "fix not installed"
  :awaiting_restart => "patched but still running"
  :fixed            => "fixed"
}

fn event_text(event: Event) -> Text {
  match event {
    :install(_, version) => "{version.text} installed"
    :remove(_) => "library removed"
    :boot => "reboot"
    :start(pid, program, _) => "process {pid} started {program.name}"
    :fork(parent, child) => "process {parent} forked {child}"
    :reload(pid, _) => "process {pid} reloaded"
    :exit(pid) => "process {pid} exited"
  }
}

fn copy_text(library_copy: LibraryCopy) -> Text {
  match library_copy {
    :absent => "none"
    :unknown => "unknown version"
    :known(version) => version.text
  }
}

fn time_text(moment: Moment) -> Text { "{time.Timestamp.of(moment)}" }

fn wait_text(wait: Duration, is_unfinished: Bool) -> Text {
  if is_unfinished { "{duration_text(wait)} so far" } else { duration_text(wait) }
}

fn duration_text(duration: Duration) -> Text {
  if duration == 0s { return "0s" }
  if duration < 1s { return "under 1s" }
  seconds = duration.seconds()
  parts = [
    (seconds / 86_400, 'd'),
    (seconds / 3600 % 24, 'h'),
    (seconds / 60 % 60, 'm'),
    (seconds % 60, 's'),
  ]
  parts.filter(((count, _)) => count > 0).map(((count, unit)) => "{count}{unit}").join(" ")
}

// A listed service reads as "fixed" exactly when neither the disk nor any of its processes has an
// old copy.
pub proof fn service_reads_as_fixed(audit: Audit, index: Size, service: Text) {
  require index < audit.watches.size and audit.watches[index].holders.tallies.has(service)

  spec watch = audit.watches[index]
  claim service_row(watch, service)[2].starts_with("fixed")
    == not (watch.advisory.is_old_on_disk(audit.machine)
      or watch.advisory.is_old_in_service(audit.machine, service))
}

// No other phase of an advisory reads as "fixed".
claim every phase: Phase { phase_text(phase).starts_with("fixed") == (phase == :fixed) }
