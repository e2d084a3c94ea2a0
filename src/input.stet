// What the input files have in common: each is lines of words, with blank lines and # comments.
import time
import unicode
import ./version { Version }

pub data Source { name: Text, contents: List<u8> }
pub data Place { file: Frozen<Text>, line: Int }

pub Place is Shown {
  fn text(self) -> Text { "{@file.value}:{@line}" }
}

// What's wrong with a line, before and after it's known which line that is.
pub data Mistake { reason: Text }
pub data BadLine { place: Place, reason: Text }

pub fn Source.each_line(self, handle: fn(Place, [Str]) fails Mistake) {
  file = Frozen.of(@name)
  var number = 0
  for line in @body().split('\n') {
    number += 1
    place = Place { file, line: number }
    trimmed = line.trim()

    // In a file whose lines end in a bare CR, one comment would hide all the lines after it.
    if trimmed.has('\r') {
      fail BadLine { place, reason: "lines must end in LF or CR LF, not CR" }
    }

    if is_blank_or_comment(trimmed) { continue }
    handle(place, words_of(trimmed)) catch e { fail BadLine { place, reason: e.reason } }
  }
}

// The last line, if it has words but no line end.
pub fn Source.unended_line(self) -> Place? {
  body = @body()
  unended = body.cut_last('\n').1 else body
  if is_blank_or_comment(unended.trim()) { return none }
  Place { file: Frozen.of(@name), line: body.count(byte => byte == '\n') + 1 }
}

fn Source.body(self) -> [u8] { @contents.strip_prefix("\u{feff}") else @contents }

fn is_blank_or_comment(trimmed: [u8]) -> Bool { trimmed.is_empty() or trimmed.starts_with("#") }

fn words_of(line: [u8]) -> List<Str> {
  text = line.utf8() else fail Mistake { reason: "the line isn't UTF-8" }
  var words = text.words().list()
  if words.find_where(word => word.starts_with("#")) is some(comment) { words.truncate(comment) }

  for word in words {
    for char in word.chars { check_visible(char) }
  }

  words
}

fn check_visible(char: Char) {
  // Names are printed in the report, where a control character could hide a holdout.
  if char.is_unsafe_to_print() { fail Mistake { reason: "the line has a control character" } }

  // A name with one of these looks right, but wouldn't match the same name in another line.
  if char.is_space() or unicode.is_default_ignorable(char) {
    code = Int(char).hex(4).upper_ascii()
    fail Mistake { reason: "the line has the invisible character U+{code}" }
  }
}

pub fn read_time(word: Str) -> Moment {
  time.parse(word)
    else fail Mistake { reason: "'{word}' isn't a time such as 2026-03-02T09:00:00Z" }
}

pub fn read_version(word: Str) -> Version {
  Version.parse(word) else fail Mistake { reason: "'{word}' isn't a version such as 3.0.14-1" }
}
