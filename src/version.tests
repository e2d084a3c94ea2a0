fn parsed(text: Str) -> Version {
  Version.parse(text) else panic("the test's version is valid")
}

test "versions are in Debian's order" {
  rising = [
    "0.9", "1.0~~", "1.0~rc1", "1.0", "1.0-1~deb12u1", "1.0-1", "1.0-1+deb12u2", "1.0-1+deb12u10",
    "1.0-2", "1.0Z", "1.0a", "1.0z", "1.0+git", "1.0-1-1", "1.0.0", "1.9", "1.10",
    "1.99999999999999999999998", "1.99999999999999999999999", "1:0.1", "1:2:3", "10:0",
  ]
  for i, left in rising {
    for j, right in rising { expect parsed(left).is_before(parsed(right)) == (i < j) }
  }
}

test "one version can be spelled in several ways" {
  other = parsed(each("0:1.2", "1.02", "1.2-0", "00:01.2-00"))
  expect not other.is_before(parsed("1.2")) and not parsed("1.2").is_before(other)
}

test "what isn't a version is refused" {
  text = each("", "<none>", "latest", "v1.2", ":1", "a:1", "1:", "1-", "-1", "1,2", "1.é")
  expect Version.parse(text) is none
}

table Symbol | text: Str {
  zero       | "0"
  one        | "1"
  nine       | "9"
  tilde      | "~"
  letter     | "a"
  plus       | "+"
  dot        | "."
}

// Compares two parts from the left, as Debian's policy manual words it.
fn model_is_before(left: Str, right: Str) -> Bool {
  var a = left.bytes, b = right.bytes
  while not a.is_empty() or not b.is_empty() {
    while starts_with_symbol(a) or starts_with_symbol(b) {
      if symbol_order(a) != symbol_order(b) { return symbol_order(a) < symbol_order(b) }
      a = a[1..]
      b = b[1..]
    }

    (x, x_size) = leading_number(a)
    (y, y_size) = leading_number(b)
    if x != y { return x < y }
    a = a[x_size..]
    b = b[y_size..]
  }

  false
}

fn starts_with_symbol(part: [u8]) -> Bool { part.first() is some(byte) and not byte.is_digit() }

fn symbol_order(part: [u8]) -> Int {
  "~ a+.".bytes.find(if starts_with_symbol(part) { part[0] } else { ' ' }) else panic("a Symbol")
}

fn leading_number(part: [u8]) -> (Int, Int) {
  size = part.find_where(byte => not byte.is_digit()) else part.size
  (if size == 0 { 0 } else { part[..size].to_int() else panic("a short number") }, size)
}

fn spelled(symbols: [Symbol?]) -> Text { "1" + symbols.filter_map(symbol => symbol?.text).join("") }

test "keys order versions as a direct comparison does" (
  shared: [Symbol?; 3],
  left: [Symbol?; 4],
  right: [Symbol?; 4],
) {
  a = spelled(shared[..] + left[..])
  b = spelled(shared[..] + right[..])
  expect parsed(a).is_before(parsed(b)) == model_is_before(a, b)
}

test "the epoch decides first, then the upstream version, and then the revision" {
  var versions = List<((Int, Int, Int), Version)>()
  for i, epoch in ["", "2:", "10:"] {
    for j, upstream in ["1~", "1", "1a", "1.0", "1.0.0", "10"] {
      for k, revision in ["-~", "-0~", "", "-1~", "-1", "-1.1", "-10", "-a"] {
        versions.push(((i, j, k), parsed("{epoch}{upstream}{revision}")))
      }
    }
  }

  for (left_ranks, left) in versions {
    for (right_ranks, right) in versions {
      expect left.is_before(right) == (left_ranks < right_ranks)
    }
  }
}
