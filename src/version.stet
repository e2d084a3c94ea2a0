// Package versions, written [EPOCH:]UPSTREAM[-REVISION] and ordered as Debian orders them.

// `key` is the version spelled so that comparing two keys item by item orders their versions.
pub type Version { pub readonly text: Text, key: List<Int> }

const digits = ascii_set("0123456789")

// Ends a run of other characters than digits, and a whole part. Only a tilde ranks below it.
const end_rank = 0

pub fn Version.parse(text: Str) -> Version? {
  (epoch, rest) = match text.cut(':') {
    (before, some(after)) => (before, after)
    (whole, none) => ("0", whole)
  }

  (upstream, revision) = rest.cut_last('-')
  if epoch.is_empty() or not epoch.bytes.all(byte => byte.is_digit()) { return none }
  if not (try upstream.get(0)).is_digit() or revision == "" { return none }
  if not rest.bytes.all(is_allowed) { return none }

  Version { text, key: part_key(epoch) + part_key(upstream) + part_key(revision else "0") }
}

pub fn Version.is_before(self, other: Version) -> Bool { @key < other.key }

// No version comes before itself or an earlier one, so neither a fix nor a later version is old.
pub proof fn order_goes_one_way(a: Version, b: Version) {
  claim not (a.is_before(b) and b.is_before(a))
}

// The epoch that a word begins with, if one is written.
pub fn written_epoch(word: Str) -> Str? {
  length = word.bytes.skip(0, digits)
  if word.get(length) == ':' { word[..length] } else { none }
}

fn is_allowed(byte: u8) -> Bool {
  byte.is_digit() or byte.is_letter() or byte is '.' | '+' | '~' | '-' | ':' | '_'
}

fn rank(byte: u8) -> Int {
  if byte == '~' { end_rank - 1 } else if byte.is_letter() { Int(byte) } else { Int(byte) + 256 }
}

// A part alternates between runs of other characters and numbers. A number is spelled as its length
// and then its digits, so that it can be of any size.
fn part_key(part: [u8]) -> List<Int> {
  var key = List<Int>(), rest = part
  while not rest.is_empty() {
    number_start = rest.find_in(digits) else rest.size
    for byte in rest[..number_start] { key.push(rank(byte)) }
    key.push(end_rank)

    rest = rest[rest.skip(number_start, "0")..]
    length = rest.skip(0, digits)
    key.push(length)
    for byte in rest[..length] { key.push(byte) }
    rest = rest[length..]
  }

  key.push(end_rank)
  key
}
