import unicode
import ./samples { hour, refusal, source_of, version_of }

test "a program's lines add up, and it may use no library" {
  programs = read_programs(source_of("\u{feff}# programs\r\nweb\tssl  zlib\r\n\nsh\n web pcre"))
  expect programs.keys() == ["web", "sh"]
  expect programs["web"].libraries == ["ssl", "zlib", "pcre"]
  expect programs["sh"].libraries.is_empty()
}

test "an advisory may cover several libraries" {
  advisories = read_advisories(
    source_of("A 1970-01-01T03:00:00+01:00 ssl 2\nA 1970-01-01T02:00:00Z zlib 1:3\n")
  )
  expect advisories == [
    Advisory { name: "A", published: hour(2), library: "ssl", fixed_in: version_of("2").value },
    Advisory { name: "A", published: hour(2), library: "zlib", fixed_in: version_of("1:3").value },
  ]
}

fn advisory_refusal(contents: [u8]) -> Text? { refusal(() => read_advisories(source_of(contents))) }

test "a bad line is refused, with its place" {
  expect advisory_refusal("\n# note\nA ssl 2")
    == "in:3: expected NAME PUBLISHED LIBRARY FIXED_VERSION"
  expect advisory_refusal("A today ssl 2")
    == "in:1: 'today' isn't a time such as 2026-03-02T09:00:00Z"
  expect advisory_refusal("A 2026-01-01T00:00:00Z ssl v2")
    == "in:1: 'v2' isn't a version such as 3.0.14-1"
  expect advisory_refusal("A 2026-01-01T00:00:00Z ssl 2\n".repeat(2))
    == "in:2: A already has a line for ssl"
  expect advisory_refusal([0xff]) == "in:1: the line isn't UTF-8"
  expect advisory_refusal("A\u{1b}[2J") == "in:1: the line has a control character"
}

test "a line that follows a bare carriage return isn't lost in a comment or the line before" {
  refused = "in:1: lines must end in LF or CR LF, not CR"
  expect advisory_refusal("# note\rA 2026-01-01T00:00:00Z ssl 2\r") == refused
  expect refusal(() => read_programs(source_of("web zlib\rmail ssl\r"))) == refused
}

test "any byte before a comment gives a name, a blank line or a refusal" {
  line = concat([[u8(each(0..256))], each("", "# note", " # note")])
  programs = read_programs(source_of(line)) catch _ { return }
  expect programs.all((name, program) => not name.is_empty() and not program.libraries.has("#"))
}

test "a list with a pasted no-break space, or joined from files with byte-order marks, is refused" {
  expect refusal(() => read_programs(source_of("web ssl\u{a0}zlib\n")))
    == "in:1: the line has the invisible character U+00A0"
  expect refusal(() => read_programs(source_of("\u{feff}web zlib\n\u{feff}web ssl\n")))
    == "in:2: the line has the invisible character U+FEFF"
}

test "a character that can't be seen never changes which libraries a program uses" {
  for code in 0..0x110000 {
    char = Char.of(u32(code)) else continue
    if char == '\n' or not (char.is_space() or unicode.is_default_ignorable(char)) { continue }
    gap = if char.is_space() { "{char}" } else { "{char} " }
    for line in [
      "{char}web ssl zlib",
      "web{gap}ssl zlib",
      "web ssl{gap}zlib",
      "web ssl zlib{char}",
    ] {
      programs = read_programs(source_of("sh\n{line}\n")) catch _ { continue }
      expect programs.keys() == ["sh", "web"] and programs["web"].libraries == ["ssl", "zlib"]
    }
  }
}
