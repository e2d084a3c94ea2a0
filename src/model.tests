// Compares the audit with a slow model of the spec. The model keeps no state: it answers each
// question by searching back through the history.
import ./audit { Audit }
import ./events { Event }
import ./machine { NotRunning }
import ./samples { advisory_of, hour, start_server, start_shell, version_of }
import ./watch { Watch }

pub type Few = Int where 1 <= it <= 3
pub type Library = ssl | zlib
pub type Service = web | mail

// The server uses both libraries, and the shell uses neither.
pub type Step =
  | wait_an_hour
  | install(library: Library, version: Few)
  | remove(library: Library)
  | boot
  | run_server(pid: Few, service: Service?)
  | run_shell(pid: Few)
  | fork(parent: Few, child: Few)
  | reload(pid: Few, library: Library?)
  | exit(pid: Few)

// An advisory, which is published at this hour, and due this many hours later.
pub data Flaw { library: Library, fix: Few, published: Few, deadline: Int? = none }

// Versions are numbers here. An unknown one is below every fix, and no copy at all is above.
pub const unknown = 0
pub const no_copy = 99

// A process, with the version that it holds of the library in question, and whether it has tried to
// load that library.
pub data Running { version: Int, has_loaded: Bool, program: Text, named: Service?, started: Int }

pub fn Running.service(self) -> Str { @named?.name else @program }

pub fn hour_after(history: [Step]) -> Int { history.count(step => step is :wait_an_hour) }

pub fn on_disk(history: [Step], library: Library) -> Int {
  for step in reverse history {
    if step is :install(which, version) and which == library { return version }
    if step == :remove(library) { return no_copy }
  }

  unknown
}

pub fn running(history: [Step], pid: Int, library: Library) -> Running? {
  for index, step in reverse history {
    past = history[..index]
    match step {
      :boot => return none
      :exit(who) if who == pid => return none
      :fork(parent, child) if child == pid => return Running {
        ..(try running(past, parent, library)),
        started: hour_after(past),
      }
      :reload(who, which) if who == pid and which == library => return Running {
        ..(try running(past, pid, library)),
        version: on_disk(past, library),
        has_loaded: true,
      }
      :run_server(who, service) if who == pid => return Running {
        version: on_disk(past, library),
        has_loaded: true,
        program: "server",
        named: service else running(past, pid, library)?.named,
        started: hour_after(past),
      }
      :run_shell(who) if who == pid => return Running {
        version: no_copy,
        has_loaded: false,
        program: "shell",
        named: running(past, pid, library)?.named,
        started: hour_after(past),
      }
      else => {}
    }
  }

  none
}

// The process that the step needs, if it isn't running.
pub fn missing_process(history: [Step], step: Step) -> Int? {
  if step is :fork(pid, _) | :reload(pid, _) and running(history, pid, :ssl) is none { return pid }
  none
}

pub fn Flaw.is_on_disk(self, history: [Step]) -> Bool { on_disk(history, @library) < @fix }

pub fn Flaw.holdouts(self, history: [Step], service: Str? = none) -> List<Int> {
  [1, 2, 3].filter(pid => {
    process = running(history, pid, @library) else return false
    process.version < @fix and (service is none or service == process.service())
  })
}

pub fn Flaw.is_fixed(self, history: [Step], service: Str? = none) -> Bool {
  not @is_on_disk(history) and @holdouts(history, service).is_empty()
}

// The history up to the start of each hour.
fn hours_of(history: [Step]) -> List<List<Step>> {
  var hours = List<List<Step>>()
  for index, step in history {
    if step is :wait_an_hour { hours.push(history[..index]) }
  }

  hours
}

pub fn Flaw.hours_to_install(self, history: [Step]) -> Int {
  hours_of(history).count(past => hour_after(past) >= @published and @is_on_disk(past))
}

pub fn Flaw.hours_to_restart(self, history: [Step], service: Str? = none) -> Int {
  hours_of(history).count(past => not @is_on_disk(past) and not @holdouts(past, service).is_empty())
}

pub const services: List<Text> = ["mail", "server", "shell", "web"]

fn expect_as_modeled(watch: Watch, history: [Step], flaw: Flaw) {
  expect watch.install_wait == flaw.hours_to_install(history) * 1h
  expect watch.restart_wait == flaw.hours_to_restart(history) * 1h
  expect watch.holders.service_of.keys().sorted() == flaw.holdouts(history)
  expect (watch.phase() == :fixed) == flaw.is_fixed(history)
  for service in services {
    expect watch.wait_of(service) == flaw.hours_to_restart(history, service) * 1h
  }
}

fn event_of(step: Step) -> Event? {
  match step {
    :wait_an_hour => none
    :install(library, version) => :install(library.name, version_of("{version}"))
    :remove(library) => :remove(library.name)
    :boot => :boot
    :run_server(pid, service) => start_server(pid, service?.name)
    :run_shell(pid) => start_shell(pid)
    :fork(parent, child) => :fork(parent, child)
    :reload(pid, none) => :reload(pid, [])
    :reload(pid, some(library)) => :reload(pid, [library.name])
    :exit(pid) => :exit(pid)
  }
}

test "the audit agrees with the model after every step" (
  steps: List<(Step, Bool)>,
  published: Few,
) {
  flaws = [
    Flaw { library: :ssl, fix: 2, published },
    Flaw { library: :ssl, fix: 3, published },
    Flaw { library: :zlib, fix: 2, published },
  ]
  var audit = Audit(flaws.map(flaw => {
    advisory_of("A{flaw.fix}", flaw.library.name, "{flaw.fix}", published_hour: flaw.published)
  }))

  var history = List<Step>()
  audit.advance(hour(0))
  for (step, then_wait) in steps {
    if missing_process(history, step) is not none {
      expect take_step(edit audit, edit history, step) fails NotRunning { .. }
    } else {
      take_step(edit audit, edit history, step)
    }

    if then_wait { take_step(edit audit, edit history, :wait_an_hour) }
    for index, flaw in flaws { expect_as_modeled(audit.watches[index], history, flaw) }
  }
}

fn take_step(edit audit: Audit, edit history: List<Step>, step: Step) {
  if event_of(step) is some(event) { audit.apply(event) } else { audit.advance(audit.now + 1h) }
  history.push(step)
}
