// A slow model of the whole command, for command/against_model.tests. It makes up the input files,
// and works out the report and the plan from model.tests, without any of the program's own code.
import random
import ./main { Files }
import ./model { Few, Flaw, Library, Service, Step, hour_after, missing_process, on_disk, running }
import ./samples { pick }

// In a tie, the files' records are taken in this order.
type LogFile = packages | packages2 | processes | processes2

data Entry { log: LogFile, hour: Int, step: Step }

// The entries are in no order of time, and with so few hours, many of them tie.
pub type Case { flaws: List<Flaw>, entries: List<Entry>, until: Int? }

const last_hour = 8

fn few(edit rng: random.Rng) -> Few { rng.below(3) + 1 }

const package_logs: [LogFile; 2] = [:packages, :packages2]
const process_logs: [LogFile; 2] = [:processes, :processes2]

fn logs_for(step: Step) -> [LogFile; 2] {
  if step is :install(_, _) | :remove(_) { package_logs } else { process_logs }
}

fn random_entry(edit rng: random.Rng) -> Entry {
  library = pick(edit rng, Library.all)
  pid = few(edit rng)
  step: Step = match rng.below(24) {
    0..=6 => :install(library, few(edit rng))
    7 => :remove(library)
    8..=9 => :run_server(pid, none)
    10..=12 => :run_server(pid, pick(edit rng, Service.all))
    13 => :run_shell(pid)
    14..=17 => :fork(pid, (pid + rng.below(2)) % 3 + 1)
    18 => :reload(pid, none)
    19..=20 => :reload(pid, library)
    21..=22 => :exit(pid)
    else => :boot
  }

  Entry { log: pick(edit rng, logs_for(step)), hour: rng.below(last_hour) + 1, step }
}

pub fn Case.random(edit rng: random.Rng) -> Case {
  flaws = List.filled_by(3, _ => Flaw {
    library: pick(edit rng, Library.all),
    fix: few(edit rng),
    published: few(edit rng),
    deadline: if rng.below(3) == 0 { none } else { rng.below(last_hour) },
  })

  var entries = List.filled_by(rng.below(40), _ => random_entry(edit rng))

  // Process logs with no records are refused, which command/refusals.tests tries by itself.
  entries.push(Entry { log: :processes, hour: few(edit rng), step: :run_server(1, none) })
  Case { flaws, entries, until: if rng.below(2) == 0 { none } else { rng.below(last_hour + 3) } }
}

// Random logs nearly always leave an old copy, and are out of order. These are short and mostly in
// order, and end with every library fixed or removed and every process replaced, so that doubt
// decides the code.
pub fn Case.random_patched(edit rng: random.Rng) -> Case {
  var case = Case.random(edit rng)
  case.entries = case.entries.last_items(rng.below(8) + 1)
    .map(entry => { Entry { ..entry, hour: rng.below(last_hour) + 1 } })

  for library in Library.all {
    baseline: Step = if rng.below(4) == 0 {
      :remove(library)
    } else {
      :install(library, few(edit rng))
    }

    if rng.below(8) > 0 { case.add(:packages, 1, baseline) }
    if rng.below(8) > 0 { case.add(:packages2, last_hour + 1, :install(library, 3)) }
  }

  if rng.below(3) == 0 { case.add(:processes2, few(edit rng) * 4, :boot) }
  for pid in 1..=3 { case.add(:processes2, last_hour + 2, :run_shell(pid)) }
  if rng.below(3) == 0 {
    case.add(:processes2, last_hour + 2, :run_server(few(edit rng), none))
  }

  if rng.below(3) == 0 {
    case.add(:packages2, last_hour + 3, :remove(pick(edit rng, Library.all)))
  }

  case.until = if rng.below(2) == 0 { none } else { last_hour + rng.below(5) }
  if rng.below(8) > 0 { case.put_in_order() }
  case
}

fn Case.add(edit self, log: LogFile, hour: Int, step: Step) {
  @entries.push(Entry { log, hour, step })
}

fn Case.put_in_order(edit self) {
  @entries.sort_by(entry => entry.hour)
  for edit entry in @entries {
    logs = logs_for(entry.step)
    entry.log = if entry.hour <= last_hour / 2 { logs[0] } else { logs[1] }
  }
}

fn time_text(hour: Int) -> Text { "2026-03-01T{hour.zero_pad(2)}:00:00Z" }

fn Entry.line(self) -> Text {
  words = match @step {
    :wait_an_hour => panic("waiting isn't logged")
    :install(library, version) => "install {library.name} {version}"
    :remove(library) => "remove {library.name}"
    :boot => "reboot"
    :run_server(pid, service) => "start {pid} server {service?.name else ""}"
    :run_shell(pid) => "start {pid} shell"
    :fork(parent, child) => "fork {parent} {child}"
    :reload(pid, library) => "reload {pid} {library?.name else ""}"
    :exit(pid) => "exit {pid}"
  }

  "{time_text(@hour)} {words}\n"
}

fn Case.log_text(self, log: LogFile) -> Text {
  @entries.filter(entry => entry.log == log).map(entry => entry.line()).join("")
}

pub fn Case.files(self) -> Files {
  var advisories = ""
  for index, flaw in @flaws {
    deadline = flaw.deadline.map(hours => " {hours}h") else ""
    advisories.add(
      "A{index} {time_text(flaw.published)} {flaw.library.name} {flaw.fix}{deadline}\n"
    )
  }

  Files {
    advisories,
    programs: "server ssl zlib\nshell\n",
    packages: @log_text(:packages),
    processes: @log_text(:processes),
    others: [("packages2", @log_text(:packages2)), ("processes2", @log_text(:processes2))],
  }
}

pub fn Case.options(self) -> Text {
  "--packages packages2 --processes processes2"
    + if @until is some(hour) { " --at {time_text(hour)}" } else { "" }
}

// Returns what happened up to the report's time. If an entry's process is missing, it stops there,
// and also returns that entry's index.
fn Case.history(self) -> (List<Step>, Int?) {
  end = @until else @entries.map(entry => entry.hour).max() else panic("a case has an entry")
  var history = List<Step>()
  for hour in 1..=end {
    history.push(:wait_an_hour)
    for log in LogFile.all {
      for index, entry in @entries {
        if entry.hour != hour or entry.log != log { continue }
        if missing_process(history, entry.step) is not none { return (history, index) }
        history.push(entry.step)
      }
    }
  }

  (history, none)
}

// Removes the entry at which the command has to stop, if there is one, and returns its file and
// line.
pub fn Case.remove_refused_entry(edit self) -> Text? {
  index = try @history().1
  log = @entries.remove(index).log
  "{log.name}:{@entries[..index].count(entry => entry.log == log) + 1}"
}

pub fn Case.exit_code(self) -> u8 {
  (history, _) = @history()
  if not @flaws.all(flaw => flaw.is_fixed(history)) { return 1 }
  if @has_doubtful_files() or not @loaded_but_removed().is_empty() { return 4 }
  for index, step in reverse history {
    if step is :boot { break }
    if @is_doubtful_step(history[..index], step) { return 4 }
  }

  0
}

// Each library that's removed at the report's time, with the lowest running process that has
// loaded it, if any has.
pub fn Case.loaded_but_removed(self) -> List<(Library, Int)> {
  (history, _) = @history()
  Library.all.filter(library => on_disk(history, library) == model.no_copy).filter_map(library => {
    (library, try [1, 2, 3].first_where(pid => running(history, pid, library)?.has_loaded == true))
  })
}

// The hours of these logs' records, in the order in which they're read.
fn Case.hours_in(self, logs: [LogFile]) -> List<Int> {
  logs.flat_map(log => @entries.filter(entry => entry.log == log).map(entry => entry.hour))
}

fn Case.first_process_hour(self) -> Int {
  @hours_in(process_logs).min() else panic("a case has a process record")
}

// The doubts that no reboot settles.
fn Case.has_doubtful_files(self) -> Bool {
  is_stray = Library.all.any(library => {
    not @flaws.any(flaw => flaw.library == library)
      and not @entries.any(entry => on_disk([entry.step], library) != model.unknown)
  })

  is_stray
    or not @hours_in(package_logs).is_sorted()
    or not @hours_in(process_logs).is_sorted()
    or (@until is some(end) and end < @first_process_hour())
}

fn Case.is_doubtful_step(self, past: [Step], step: Step) -> Bool {
  match step {
    :install(_, _) | :remove(_) => hour_after(past) < @first_process_hour() and @flaws.any(flaw => {
      model.unknown < on_disk(past, flaw.library) < flaw.fix and not flaw.is_on_disk(past + [step])
    })
    :run_server(_, _) => Library.all.any(library => @is_doubtful_load(past, library))
    :reload(_, some(library)) => @is_doubtful_load(past, library)
    :fork(_, child) => running(past, child, :ssl) is not none
    :exit(pid) => running(past, pid, :ssl) is none
    :wait_an_hour | :boot | :run_shell(_) | :reload(_, none) => false
  }
}

fn Case.is_doubtful_load(self, past: [Step], library: Library) -> Bool {
  has_just_changed(past, library)
    or (on_disk(past, library) == model.no_copy and @flaws.any(flaw => flaw.library == library))
}

fn has_just_changed(past: [Step], library: Library) -> Bool {
  for index, step in reverse past {
    if step is :wait_an_hour { break }
    if on_disk(past[..index], library) != on_disk(past, library) { return true }
  }

  false
}

// The report's lines, without the blank ones and with one space between words.
pub fn Case.report(self) -> List<Text> {
  (history, _) = @history()
  fixed = @flaws.count(flaw => flaw.is_fixed(history))
  var lines: List<Text> = ["Fixed as of {time_text(hour_after(history))}: {fixed} of 3 advisories"]
  for index, flaw in @flaws {
    is_held = not flaw.holdouts(history).is_empty()
    lines.append([
      "A{index} ({flaw.library.name}): {phase_text(flaw, history)}",
      "Published {time_text(flaw.published)}",
      "Fixed in {flaw.fix}",
      "On disk {version_text(on_disk(history, flaw.library))}",
      "Wait for installation {wait_text(flaw.hours_to_install(history), flaw.is_on_disk(history))}",
      "Wait for a restart {wait_text(flaw.hours_to_restart(history), is_held)}",
    ])
    lines += section("WHEN EVENT RESULT", change_lines(flaw, history))
    lines += section(
      "SERVICE WAIT FOR A RESTART STATE",
      model.services.filter_map(service => service_line(flaw, history, service)),
    )
    lines += section("HOLDOUT SERVICE PROGRAM STARTED HOLDS", holdout_lines(flaw, history))
  }

  lines
}

fn section(heading: Str, take rows: List<Text>) -> List<Text> {
  if not rows.is_empty() { rows.insert(0, heading) }
  rows
}

fn change_lines(flaw: Flaw, history: [Step]) -> List<Text> {
  var lines = List<Text>()
  for index, step in history {
    phase = phase_text(flaw, history[..index + 1])
    if phase == phase_text(flaw, history[..index]) { continue }
    cause = match step {
      :wait_an_hour => panic("waiting changes no phase")
      :install(_, version) => "{version} installed"
      :remove(_) => "library removed"
      :boot => "reboot"
      :run_server(pid, _) => "process {pid} started server"
      :run_shell(pid) => "process {pid} started shell"
      :fork(parent, child) => "process {parent} forked {child}"
      :reload(pid, _) => "process {pid} reloaded"
      :exit(pid) => "process {pid} exited"
    }

    lines.push("{time_text(hour_after(history[..index]))} {cause} {phase}")
  }

  lines
}

fn service_line(flaw: Flaw, history: [Step], service: Str) -> Text? {
  pasts = List.filled_by(history.size + 1, size => history[..size])
  if pasts.all(past => flaw.holdouts(past, service).is_empty()) { return none }
  count = flaw.holdouts(history, service).size
  state = match count {
    0 if flaw.is_on_disk(history) => "would load the old copy again"
    0 => {
      last_open = pasts.last_where(past => not flaw.is_fixed(past, service))
        else panic("it has held an old copy")
      "fixed at {time_text(hour_after(last_open))}"
    }
    1 => "old copy in 1 process"
    else => "old copy in {count} processes"
  }

  "{service} {wait_text(flaw.hours_to_restart(history, service), count > 0)} {state}"
}

fn holdout_lines(flaw: Flaw, history: [Step]) -> List<Text> {
  flaw.holdouts(history).map(pid => {
    process = running(history, pid, flaw.library) else panic("a holdout is running")
    held = version_text(process.version)
    "{pid} {process.service()} {process.program} {time_text(process.started)} {held}"
  })
}

fn phase_text(flaw: Flaw, history: [Step]) -> Str {
  if flaw.is_fixed(history) { return "fixed" }
  if flaw.is_on_disk(history) { "fix not installed" } else { "patched but still running" }
}

fn version_text(version: Int) -> Text {
  if version == model.unknown { return "unknown version" }
  if version == model.no_copy { "none" } else { "{version}" }
}

fn wait_text(hours: Int, is_unfinished: Bool) -> Text {
  "{hours}{if hours == 0 { "s" } else { "h" }}{if is_unfinished { " so far" } else { "" }}"
}

// Due hours are numbers here, and this stands for none.
const no_due = 99

// A step of the plan, with the lines that follow its Due. `name` is its library or its service,
// and no service here has a library's name.
data Planned { name: Text, due: Int, title: Text, details: List<Text>, after: List<Text> = [] }

// The plan's lines, in the same form as the report's.
pub fn Case.plan(self, first: Text? = none) -> List<Text> {
  (history, _) = @history()
  now = hour_after(history)

  // These are in the order for a tie.
  unsorted = Library.all.filter_map(library => @installation(history, library))
    + model.services.filter_map(service => @restart(history, service))
  var steps = List<Planned>()
  for due in 0..=no_due { steps += unsorted.filter(step => step.due == due) }

  if first is some(service) and @restart(history, service) is some(restart) {
    awaited = steps.filter(step => restart.after.has(step.name))
    passed = steps.filter(step => step != restart and not awaited.has(step))
    steps = awaited + [restart] + passed
  }

  total = if steps.size == 1 { "1 step" } else { "{steps.size} steps" }
  late = steps.count(step => step.due < now)
  var lines: List<Text> = ["Plan as of {time_text(now)}: {total}, {late} late"]
  for index, step in steps {
    lines.push("{index + 1}. {step.title}")
    lines.push(
      if step.due == no_due {
        "Due none"
      } else if step.due < now {
        "Due {time_text(step.due)}, late by {now - step.due}h"
      } else {
        "Due {time_text(step.due)}"
      }
    )
    lines += step.details
  }

  lines
}

fn Case.installation(self, history: [Step], library: Library) -> Planned? {
  flaw_indexes =
    [0, 1, 2].filter(i => @flaws[i].library == library and @flaws[i].is_on_disk(history))
  version = try flaw_indexes.map(i => @flaws[i].fix).max()
  var due = @due_of(flaw_indexes)
  for service in model.services {
    if @restart(history, service) is some(restart) and is_used(history, service, library) {
      due = min(due, restart.due)
    }
  }

  Planned {
    name: library.name,
    due,
    title: "Install {library.name} {version} or later",
    details: listing("Advisories", flaw_indexes.map(i => "A{i}"))
      + listing("On disk", [version_text(on_disk(history, library))]),
  }
}

fn Case.restart(self, history: [Step], service: Str) -> Planned? {
  flaw_indexes = [0, 1, 2].filter(i => not @flaws[i].holdouts(history, service).is_empty())
  if flaw_indexes.is_empty() { return none }
  pids = [1, 2, 3].filter(pid => @flaws.any(flaw => flaw.holdouts(history, service).has(pid)))
  used = Library.all.filter(library => is_used(history, service, library))
  after = used.filter(library => {
    @flaws.any(flaw => flaw.library == library and flaw.is_on_disk(history))
  })

  missing = used.filter(library => on_disk(history, library) == model.no_copy)
  Planned {
    name: service,
    due: @due_of(flaw_indexes),
    title: "Restart {service}",
    details: listing("Advisories", flaw_indexes.map(i => "A{i}"))
      + listing("Processes", pids.map(pid => "{pid}"))
      + listing("After", after.map(library => "{library.name}"))
      + listing("Missing", missing.map(library => "{library.name}")),
    after: after.map(library => "{library.name}"),
  }
}

fn Case.due_of(self, flaw_indexes: [Int]) -> Int {
  var due = no_due
  for i in flaw_indexes {
    if @flaws[i].deadline is some(hours) { due = min(due, @flaws[i].published + hours) }
  }

  due
}

fn is_used(history: [Step], service: Str, library: Library) -> Bool {
  [1, 2, 3].any(pid => {
    running(history, pid, library) is some(process)
      and process.service() == service
      and process.has_loaded
  })
}

fn listing(label: Str, items: [Text]) -> List<Text> {
  if items.is_empty() { [] } else { ["{label} {items.join(" ")}"] }
}
