import unicode
import ./samples { advisory_of, hour, refusal, source_of }

test "a program's lines add up, and it may use no library" {
  programs = read_programs(source_of("\u{feff}# programs\r\nweb\tssl  zlib\r\n\nsh\n web pcre"))
  expect programs.keys() == ["web", "sh"]
  expect programs["web"].libraries == ["ssl", "zlib", "pcre"]
  expect programs["sh"].libraries.is_empty()
}

test "an advisory may cover several libraries" {
  advisories = read_advisories(
    source_of("A 1970-01-01T03:00:00+01:00 ssl 2\nA 1970-01-01T02:00:00Z zlib 1:3\n")
  )
  expect advisories == [
    advisory_of("A", "ssl", "2", published_hour: 2),
    advisory_of("A", "zlib", "1:3", published_hour: 2),
  ]
}

fn advisory_refusal(contents: [u8]) -> Text? { refusal(() => read_advisories(source_of(contents))) }

test "a bad line is refused, with its place" {
  expect advisory_refusal("\n# note\nA ssl 2")
    == "in:3: expected NAME PUBLISHED LIBRARY FIXED_VERSION [DEADLINE]"
  expect advisory_refusal("A today ssl 2")
    == "in:1: 'today' isn't a time such as 2026-03-02T09:00:00Z"
  expect advisory_refusal("A 2026-01-01T00:00:00Z ssl v2")
    == "in:1: 'v2' isn't a version such as 3.0.14-1"
  expect advisory_refusal("A 2026-01-01T00:00:00Z ssl 2\n".repeat(2))
    == "in:2: A already has a line for ssl"
  expect advisory_refusal([0xff]) == "in:1: the line isn't UTF-8"
  expect advisory_refusal("A\u{1b}[2J") == "in:1: the line has a control character"
}

fn due_of(rest: Str) -> Moment? { read_advisories(source_of("A {rest}\n"))[0].due }

test "a deadline is in days or hours, and runs from publication" {
  (deadline, hours) = each(
    ("7d", 168),
    ("48h", 48),
    ("0h", 0),
    ("0d", 0),
    ("{"0".repeat(30)}10h", 10),
    ("2d # urgent", 48),
  )
  expect due_of("1970-01-01T03:00:00+01:00 ssl 2 {deadline}") == hour(2 + hours)
  expect due_of("1970-01-01T03:00:00+01:00 ssl 2 #{deadline}") is none
}

test "any other fifth word is refused, and so is a sixth" {
  word =
    each("7", "d", "h", "7D", "7m", "-1d", "+1d", "1.5d", "1d2h", "7hd", "7dh", "1_0h", "٧d", "é")
  expect advisory_refusal("\nA 2026-01-01T00:00:00Z ssl 2 {word}{each("", " d")}")
    == "in:2: '{word}' isn't a deadline such as 7d or 48h"
  expect advisory_refusal("A 2026-01-01T00:00:00Z ssl 2 1d {word}")
    == "in:1: expected nothing after the deadline"
}

test "a due time may be the last moment of the year 9999 in UTC, and no later" {
  last = time.parse("9999-12-31T23:59:59.999999Z")
  expect due_of("9999-12-31T23:59:59.999999+01:00 ssl 2 1h") == last
  expect due_of("0000-01-01T23:59:59.999999Z ssl 2 3652424d") == last

  (published, deadline) = each(
    ("9999-12-31T23:00:00Z", "1h"),
    ("9999-12-31T22:00:00-01:00", "1h"),
    ("0000-01-01T00:00:00Z", "3652425d"),
    ("2026-01-01T00:00:00Z", "{Int.max_value()}d"),
    ("2026-01-01T00:00:00Z", "18446744073709551617h"),
  )
  expect advisory_refusal("A {published} ssl 2 {deadline}")
    == "in:1: the deadline {deadline} ends after the year 9999"
}

test "a line that follows a bare carriage return isn't lost in a comment or the line before" {
  refused = "in:1: lines must end in LF or CR LF, not CR"
  expect advisory_refusal("# note\rA 2026-01-01T00:00:00Z ssl 2\r") == refused
  expect refusal(() => read_programs(source_of("web zlib\rmail ssl\r"))) == refused
}

test "any byte before a comment gives a name, a blank line or a refusal" {
  line = concat([[u8(each(0..256))], each("", "# note", " # note")])
  programs = read_programs(source_of(line)) catch _ { return }
  expect programs.all((name, program) => not name.is_empty() and not program.libraries.has("#"))
}

test "a list with a pasted no-break space, or joined from files with byte-order marks, is refused" {
  expect refusal(() => read_programs(source_of("web ssl\u{a0}zlib\n")))
    == "in:1: the line has the invisible character U+00A0"
  expect refusal(() => read_programs(source_of("\u{feff}web zlib\n\u{feff}web ssl\n")))
    == "in:2: the line has the invisible character U+FEFF"
}

test "a character that can't be seen never changes which libraries a program uses" {
  for code in 0..0x110000 {
    char = Char.of(u32(code)) else continue
    if char == '\n' or not (char.is_space() or unicode.is_default_ignorable(char)) { continue }
    gap = if char.is_space() { "{char}" } else { "{char} " }
    for line in [
      "{char}web ssl zlib",
      "web{gap}ssl zlib",
      "web ssl{gap}zlib",
      "web ssl zlib{char}",
    ] {
      programs = read_programs(source_of("sh\n{line}\n")) catch _ { continue }
      expect programs.keys() == ["sh", "web"] and programs["web"].libraries == ["ssl", "zlib"]
    }
  }
}
