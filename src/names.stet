// The names of files and snapshots.
import system

pub data BadPath { typed: Text }

pub BadPath is Shown {
  fn text(self) -> LogLine {
    "{@typed} has to be a path below a snapshot's top, such as kunden/17"
  }
}

// Returns a path that an officer typed in the form that a search gives it, such as a/b.pdf.
pub fn parse(typed: Str) -> Text {
  parts = typed.split('/').filter(part => part != "" and part != ".")
  if typed.starts_with("/") or parts.is_empty() or parts.has("..") { fail BadPath { typed } }
  parts.join("/")
}

// Returns true if `path` is `top` itself, or is in the folder `top` at any depth.
pub fn is_within(path: Str, top: Str) -> Bool {
  rest = path.strip_prefix(top) else return false
  rest.is_empty() or rest.starts_with("/")
}

// What `is_within` means, for claims.
pub spec fn is_at_or_below(path: Str, top: Str) -> Bool {
  path == top or path.bytes.starts_with(top.bytes + ['/'])
}

// Joins two paths, of which either may be empty.
pub fn join(folder: Str, below: Str) -> Text {
  if folder.is_empty() or below.is_empty() { "{folder}{below}" } else { "{folder}/{below}" }
}

// Splits a path into its folder, which may be empty, and its last name.
pub fn split(path: Str) -> (Text, Text) {
  claim not result.1.has('/')
  claim path == result.0 + "/" + result.1 or (result.0.is_empty() and path == result.1)

  (before, after) = path.cut_last('/')
  if after is some(name) { (before, name) } else { ("", path) }
}

// Escapes a name so that it can't forge a line of a report, and so that two names never look alike
// because of the escaping.
pub fn show(name: Str) -> Text {
  var shown = ""
  for char in name.chars {
    if char == '\\' {
      shown.add(`\\`)
    } else if char.is_unsafe_to_print() {
      for byte in system.raw_name_bytes("{char}") { shown.add("\\x{Int(byte).hex(2)}") }
    } else {
      shown.push_char(char)
    }
  }

  shown
}

// Sorts the names of snapshots so that neighbors in time are next to each other. Numbers count by
// their value, so daily.2 comes before daily.10, and a German date counts as year, month and day.
pub fn in_series_order(snapshots: [Text]) -> List<Text> {
  snapshots.sorted_by(name => (rotation_rank(name), order_key(name), copy name))
}

pub fn comes_before(snapshot: Str, other: Str) -> Bool {
  in_series_order([other, snapshot])[0] != other
}

// rsnapshot's names go from the newest snapshot to the oldest.
pub fn is_rotated(snapshot: Str) -> Bool { rotation_rank(snapshot) >= 0 }

const rotation_levels = [
  "hourly", "daily", "weekly", "monthly", "yearly", "alpha", "beta", "gamma", "delta",
]

// Ranks one of rsnapshot's names, such as weekly.3, by its level. Any other name comes first.
fn rotation_rank(name: Str) -> Int {
  (word, some(number)) = name.cut('.') else return -1
  if number.is_empty() or not is_number(number) { return -1 }
  rotation_levels.find(word) else -1
}

// Splits a name into runs of digits and runs of other bytes. A number's length is compared first.
fn order_key(name: Str) -> List<(Int, List<u8>)> {
  var runs = name.bytes.chunks_by(byte => byte.is_digit()).map(run => copy run)

  // Dates are read from the left, and no number counts toward two of them.
  var at = 0
  while at + 5 <= runs.size {
    if is_year_first_date(runs[at..at + 5]) {
      at += 5
    } else if is_german_date(runs[at..at + 5]) {
      runs.swap(at, at + 4)
      at += 5
    } else {
      at += 1
    }
  }

  runs.map(run => {
    if not is_number(run) { return (-1, run) }
    digits = run[run.skip(0, "0")..]
    (digits.size, digits)
  })
}

fn is_number(run: [u8]) -> Bool { run.all(byte => byte.is_digit()) }

// No snapshot is from before 1970, so the 0200 in 0200.01.02.2026 takes nothing from the date.
fn is_year_first_date(runs: [List<u8>]) -> Bool {
  [year, sign, month, second_sign, day] = runs else return false
  year.parse_digits(10) is some(1970..=9999)
    and month.parse_digits(10) is some(1..=12)
    and day.parse_digits(10) is some(1..=31)
    and day.size <= 2
    and sign == second_sign
    and sign[..] is ['.' | '-']
}

fn is_german_date(runs: [List<u8>]) -> Bool {
  [day, dot, month, second_dot, year] = runs else return false
  is_number(day)
    and day.size <= 2
    and month.size <= 2
    and year.size == 4
    and dot == ".".bytes
    and second_dot == ".".bytes
}
