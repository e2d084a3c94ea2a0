// What the command says about inputs that it accepts, but that may not be the whole story.
// The warnings about the logs' records are in replay_warnings.stet.
import system
import ./advisory { Advisory }
import ./events { Pid }
import ./input { Source }
import ./lists { Programs }
import ./machine { Machine }
import ./version { written_epoch }

// How long a warning leaves doubt that "fixed" is true.
pub type Doubt =
  | harmless      // It can't hide a holdout.
  | until_reboot  // It could only hide processes that the next reboot ends.
  | settled       // That reboot has been replayed.
  | lasting

pub data Warning { text: Text, doubt: Doubt }

pub fn Warning.leaves_doubt(self) -> Bool { @doubt is :until_reboot | :lasting }

// What's left of a line that was cut may still read as a good one, as 3.0 does of 3.0.14-1.
pub fn cut_warning(source: Source) -> Warning? {
  claim if result is some(warning) { warning.doubt == :lasting }

  place = try source.unended_line()
  Warning {
    text: "{place}: the last line has no line end, so the file may be cut short",
    doubt: :lasting,
  }
}

// A library that the inputs spell differently would seem to have no holdouts. `logged` has the
// libraries that the package logs mention.
pub fn spelling_warnings(
  advisories: [Advisory],
  programs: Programs,
  logged: Set<Text>,
) -> List<Warning> {
  claim every warning in result { warning.doubt == :lasting }

  var used = Set<Text>()
  for _, program in programs { used.extend(program.libraries) }
  var texts = advisories
    .filter(advisory => not used.has(advisory.library))
    .map(advisory => "no listed program uses {advisory.library}, which {advisory.name} is about")

  advised = Set.of(advisories.map(advisory => advisory.library))
  strays = used.keys().filter(library => not logged.has(library) and not advised.has(library))
  if not strays.is_empty() {
    names = strays.map(library => "'{library}'").join(" ")
    texts.push(
      "no package log or advisory mentions these libraries of the listed programs, "
        + "so check their spelling: {names}"
    )
  }

  texts.map(text => Warning { text, doubt: :lasting })
}

// Any version with an epoch above 0 comes after a fix with none, however old it is.
pub fn epoch_warnings(advisories: [Advisory], with_epoch: Set<Text>) -> List<Warning> {
  claim every warning in result { warning.doubt == :lasting }

  advisories
    .filter(
      advisory => written_epoch(advisory.fixed_in.text) is none and with_epoch.has(advisory.library)
    )
    .map(advisory => Warning {
      text: "{advisory.name}'s fix has no epoch, but the package logs give one for {advisory.library}, "
        + "so add the fix's, even if it's 0",
      doubt: :lasting,
    })
}

// The logs can't show a rename, so any removed library may live on, and be old, under another name.
pub fn rename_warnings(machine: Machine) -> List<Warning> {
  claim result.is_empty() == not machine.has_loaded_removed_library()
  claim every warning in result { warning.doubt == :lasting }

  var lowest_pids = Map<Text, Pid>()
  for pid, process in machine.processes {
    invariant lowest_pids.is_empty() == every done, other in machine.processes {
      _rest.has(done) or not other.has_loaded_removed_library(machine.disk)
    }

    for library in process.removed_libraries(machine.disk) {
      lowest_pids[library] = min(pid, lowest_pids.get(library) else pid)
    }
  }

  lowest_pids.keys().sorted().map(library => Warning {
    text: "running process {lowest_pids[library]} has loaded {library}, which is logged as removed, "
      + "so check whether it was renamed",
    doubt: :lasting,
  })
}

pub fn no_restart_warning(service: Str) -> Warning {
  name = system.unquoted_line(service)
  text = "the plan has no restart for '{name}', so it's in its usual order"
  Warning { text, doubt: :harmless }
}
