// Reads the two inputs that aren't logs: the programs and the advisories.
import time
import ./advisory { Advisory }
import ./events { Pid, Program }
import ./input { Mistake, Source, read_time, read_version }
import ./machine { Machine }
import ./version { written_epoch }
import ./warning { Warning }

pub type Programs = Map<Text, Frozen<Program>>

// A program that has several lines uses the libraries of all of them, each once.
pub fn read_programs(source: Source) -> Programs {
  var listed = Map<Text, Set<Text>>()
  source.each_line((_, words) => {
    edit libraries = listed.get_or_insert(words[0], Set())
    for library in words[1..] { libraries.add(library) }
  })

  var programs = Programs()
  for name, libraries in listed {
    programs[name] = Frozen.of(Program { name, libraries: libraries.keys() })
  }

  programs
}

pub fn read_advisories(source: Source) -> List<Advisory> {
  var advisories = Map<(Text, Text), Advisory>()
  source.each_line((_, words) => {
    [name, published, library, fixed_in, ..] = words
      else fail Mistake { reason: "expected NAME PUBLISHED LIBRARY FIXED_VERSION [DEADLINE]" }

    var advisory = Advisory {
      name,
      published: read_time(published),
      library,
      fixed_in: read_version(fixed_in),
    }

    if words.get(4) is some(deadline) { advisory.due = read_due(deadline, advisory.published) }
    if words.size > 5 {
      fail Mistake { reason: "expected nothing after the deadline" }
    }

    if advisories.put((name, library), advisory) is not none {
      fail Mistake { reason: "{name} already has a line for {library}" }
    }
  })

  advisories.values()
}

fn read_due(deadline: Str, published: Moment) -> Moment {
  (digits, unit) = match deadline.strip_suffix("d") {
    some(days) => (days, 24h)
    none => (deadline.strip_suffix("h") else "", 1h)
  }

  if digits.is_empty() or not digits.bytes.all(byte => byte.is_digit()) {
    fail Mistake { reason: "'{deadline}' isn't a deadline such as 7d or 48h" }
  }

  time_left = Moment.from_ms(time.max_millis + 1) - 1us - published
  if digits.parse_digits(10) is some(count) and count <= time_left / unit {
    return published + count * unit
  }

  fail Mistake { reason: "the deadline {deadline} ends after the year 9999" }
}

// A library that the inputs spell differently would seem to have no holdouts. `logged` has the
// libraries that the package logs mention.
pub fn spelling_warnings(
  advisories: [Advisory],
  programs: Programs,
  logged: Set<Text>,
) -> List<Warning> {
  claim every warning in result { warning.doubt == :lasting }

  var used = Set<Text>()
  for _, program in programs { used.extend(program.libraries) }
  var texts = advisories
    .filter(advisory => not used.has(advisory.library))
    .map(advisory => "no listed program uses {advisory.library}, which {advisory.name} is about")

  advised = Set.of(advisories.map(advisory => advisory.library))
  strays = used.keys().filter(library => not logged.has(library) and not advised.has(library))
  if not strays.is_empty() {
    names = strays.map(library => "'{library}'").join(" ")
    texts.push(
      "no package log or advisory mentions these libraries of the listed programs, "
        + "so check their spelling: {names}"
    )
  }

  texts.map(text => Warning { text, doubt: :lasting })
}

// The logs can't show a rename, so any removed library may live on, and be old, under another name.
pub fn rename_warnings(machine: Machine) -> List<Warning> {
  claim result.is_empty() == not machine.has_loaded_removed_library()
  claim every warning in result { warning.doubt == :lasting }

  var lowest_pids = Map<Text, Pid>()
  for pid, process in machine.processes {
    invariant lowest_pids.is_empty() == every done, other in machine.processes {
      _rest.has(done) or not other.has_loaded_removed_library(machine.disk)
    }

    for library in process.removed_libraries(machine.disk) {
      lowest_pids[library] = min(pid, lowest_pids.get(library) else pid)
    }
  }

  lowest_pids.keys().sorted().map(library => Warning {
    text: "running process {lowest_pids[library]} has loaded {library}, which is logged as removed, "
      + "so check whether it was renamed",
    doubt: :lasting,
  })
}

// Any version with an epoch above 0 comes after a fix with none, however old it is.
pub fn epoch_warnings(advisories: [Advisory], with_epoch: Set<Text>) -> List<Warning> {
  claim every warning in result { warning.doubt == :lasting }

  advisories
    .filter(
      advisory => written_epoch(advisory.fixed_in.text) is none and with_epoch.has(advisory.library)
    )
    .map(advisory => Warning {
      text: "{advisory.name}'s fix has no epoch, but the package logs give one for {advisory.library}, "
        + "so add the fix's, even if it's 0",
      doubt: :lasting,
    })
}
