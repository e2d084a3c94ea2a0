// Reads the two inputs that aren't logs: the programs and the advisories.
import time
import ./advisory { Advisory }
import ./events { Program }
import ./input { Mistake, Source, read_time, read_version }

pub type Programs = Map<Text, Frozen<Program>>

// A program that has several lines uses the libraries of all of them, each once.
pub fn read_programs(source: Source) -> Programs {
  var listed = Map<Text, Set<Text>>()
  source.each_line((_, words) => {
    edit libraries = listed.get_or_insert(words[0], Set())
    for library in words[1..] { libraries.add(library) }
  })

  var programs = Programs()
  for name, libraries in listed {
    programs[name] = Frozen.of(Program { name, libraries: libraries.keys() })
  }

  programs
}

pub fn read_advisories(source: Source) -> List<Advisory> {
  var advisories = Map<(Text, Text), Advisory>()
  source.each_line((_, words) => {
    [name, published, library, fixed_in, ..] = words
      else fail Mistake { reason: "expected NAME PUBLISHED LIBRARY FIXED_VERSION [DEADLINE]" }

    var advisory = Advisory {
      name,
      published: read_time(published),
      library,
      fixed_in: read_version(fixed_in),
    }

    if words.get(4) is some(deadline) { advisory.due = read_due(deadline, advisory.published) }
    if words.size > 5 {
      fail Mistake { reason: "expected nothing after the deadline" }
    }

    if advisories.put((name, library), advisory) is not none {
      fail Mistake { reason: "{name} already has a line for {library}" }
    }
  })

  advisories.values()
}

fn read_due(deadline: Str, published: Moment) -> Moment {
  (digits, unit) = match deadline.strip_suffix("d") {
    some(days) => (days, 24h)
    none => (deadline.strip_suffix("h") else "", 1h)
  }

  if digits.is_empty() or not digits.bytes.all(byte => byte.is_digit()) {
    fail Mistake { reason: "'{deadline}' isn't a deadline such as 7d or 48h" }
  }

  time_left = Moment.from_ms(time.max_millis + 1) - 1us - published
  if digits.parse_digits(10) is some(count) and count <= time_left / unit {
    return published + count * unit
  }

  fail Mistake { reason: "the deadline {deadline} ends after the year 9999" }
}
