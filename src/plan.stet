// Works out what's left to install and restart, and in what order.
import ./advisory { Advisory }
import ./machine { Machine }
import ./version { Version }

// `advisories` has the names of the lines that a step is for.
pub data Installation { library: Text, version: Version, advisories: List<Text>, due: Moment? }

fn installations(advisories: [Advisory], machine: Machine) -> List<Installation> {
  unpatched = advisories.filter(line => line.is_old(machine.disk.copy_of(line.library)))
  sorted_once(unpatched.map(line => line.library)).map(library => {
    installation(library, unpatched.filter(line => line.library == library))
  })
}

fn installation(library: Str, lines: [Advisory]) -> Installation {
  Installation {
    library,
    version: highest_fix(lines),
    advisories: names_of(lines),
    due: lines.filter_map(line => line.due).min(),
  }
}

// Of several spellings of one version, the first is kept.
fn highest_fix(lines: [Advisory]) -> Version {
  require not lines.is_empty()

  var highest = lines[0].fixed_in
  for line in lines {
    if highest.is_before(line.fixed_in) { highest = line.fixed_in }
  }

  highest
}

fn names_of(lines: [Advisory]) -> List<Text> { sorted_once(lines.map(line => line.name)) }

fn sorted_once(take names: List<Text>) -> List<Text> {
  names.sort()
  names.dedup()
  names
}
