// Compares the audit with a slow model of the spec. The model keeps no state: it answers each
// question by searching back through the history.
import ./advisory { Advisory }
import ./audit { Audit }
import ./events { Event }
import ./machine { NotRunning }
import ./samples { hour, install_ssl, start_server, start_shell, version_of }
import ./watch { Watch }

type Few = Int where 1 <= it <= 3

type Step =
  | wait_an_hour
  | install(version: Few)
  | install_other
  | remove
  | boot
  | run_server(pid: Few, is_web: Bool)
  | run_shell(pid: Few)
  | fork(parent: Few, child: Few)
  | reload(pid: Few, reopens: Bool)
  | exit(pid: Few)

// Versions are numbers here. An unknown one is below every fix, and no copy at all is above.
const unknown = 0
const no_copy = 99

data Running { version: Int, program: Text, is_web: Bool }

fn on_disk(history: [Step]) -> Int {
  for step in reverse history {
    if step is :install(version) { return version }
    if step is :remove { return no_copy }
  }

  unknown
}

fn running(history: [Step], pid: Int) -> Running? {
  for index, step in reverse history {
    past = history[..index]
    match step {
      :boot => return none
      :exit(who) if who == pid => return none
      :fork(parent, child) if child == pid => return running(past, parent)
      :reload(who, true) if who == pid => return Running {
        ..(try running(past, pid)),
        version: on_disk(past),
      }
      :run_server(who, is_web) if who == pid => return Running {
        version: on_disk(past),
        program: "server",
        is_web: is_web or was_web(past, pid),
      }
      :run_shell(who) if who == pid => return Running {
        version: no_copy,
        program: "shell",
        is_web: was_web(past, pid),
      }
      else => {}
    }
  }

  none
}

fn was_web(history: [Step], pid: Int) -> Bool { running(history, pid)?.is_web else false }

fn holdouts(history: [Step], fix: Int, service: Str? = none) -> List<Int> {
  [1, 2, 3].filter(pid => {
    process = running(history, pid) else return false
    name = if process.is_web { "web" } else { process.program }
    process.version < fix and (service is none or service == name)
  })
}

// The history up to the start of each hour.
fn hours_of(history: [Step]) -> List<List<Step>> {
  var hours = List<List<Step>>()
  for index, step in history {
    if step is :wait_an_hour { hours.push(history[..index]) }
  }

  hours
}

fn expect_as_modeled(watch: Watch, history: [Step], fix: Int, published: Int) {
  hours = hours_of(history)
  unpatched = hours[min(published, hours.size)..].count(past => on_disk(past) < fix)
  patched = hours.filter(past => on_disk(past) >= fix)

  expect watch.install_wait == unpatched * 1h
  expect watch.restart_wait == patched.count(past => not holdouts(past, fix).is_empty()) * 1h
  expect watch.holders.service_of.keys().sorted() == holdouts(history, fix)
  expect (watch.phase() == :fixed)
    == (on_disk(history) >= fix and holdouts(history, fix).is_empty())
  for service in ["web", "server", "shell"] {
    waited = watch.wait_of(service)
    expect waited == patched.count(past => not holdouts(past, fix, service).is_empty()) * 1h
  }
}

fn event_of(step: Step) -> Event? {
  match step {
    :wait_an_hour => none
    :install(version) => install_ssl("{version}")
    :install_other => :install("zlib", version_of("9"))
    :remove => :remove("ssl")
    :boot => :boot
    :run_server(pid, is_web) => start_server(pid, if is_web { "web" } else { none })
    :run_shell(pid) => start_shell(pid)
    :fork(parent, child) => :fork(parent, child)
    :reload(pid, reopens) => :reload(pid, if reopens { ["ssl"] } else { [] })
    :exit(pid) => :exit(pid)
  }
}

test "the audit agrees with the model after every step" (
  steps: List<(Step, Bool)>,
  published: Few,
) {
  fixes = [2, 3]
  var audit = Audit(fixes.map(fix => Advisory {
    name: "A{fix}",
    published: hour(published),
    library: "ssl",
    fixed_in: version_of("{fix}").value,
  }))

  var history = List<Step>()
  audit.advance(hour(0))
  for (step, then_wait) in steps {
    if step is :fork(pid, _) | :reload(pid, _) and running(history, pid) is none {
      expect take_step(edit audit, edit history, step) fails NotRunning { .. }
    } else {
      take_step(edit audit, edit history, step)
    }

    if then_wait { take_step(edit audit, edit history, :wait_an_hour) }
    for index, fix in fixes {
      expect_as_modeled(audit.watches[index], history, fix, published)
    }
  }
}

fn take_step(edit audit: Audit, edit history: List<Step>, step: Step) {
  if event_of(step) is some(event) { audit.apply(event) } else { audit.advance(audit.now + 1h) }
  history.push(step)
}
