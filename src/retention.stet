// Marks for files that the law requires to be kept.
import glob
import system
import time { Date }
import unicode
import ./calendar
import ./names

pub type Years = Int where 1 <= it <= 100

// `until` has the last day of retention. `years` count from the end of the year in which a file was
// modified.
pub type Period = endless | until(Date) | years(Years)

// `pattern` is a file or a folder below each snapshot's top. It may have * and ? in it.
pub data Mark { pattern: Text, reason: Text, period: Period = :endless }

// A mark that missed its file would lose it for good, so this errs toward keeping. It ignores case
// and how an umlaut is encoded, and a * or ? in the pattern may also stand for itself.
pub fn Mark.covers(self, path: Str) -> Bool {
  (pattern, name) = (letters_of(@pattern), letters_of(path))

  // Full folding lets ß match SS, but makes it two letters, which is one too many for a ?.
  matches(pattern, name, unicode.fold_full)
    or (pattern.has('?') and matches(pattern, name, unicode.fold_simple))
}

fn matches(pattern: Str, name: Str, fold: fn(Str) -> Text) -> Bool {
  (whole, path) = (unicode.nfc(fold(pattern)), unicode.nfc(fold(name)))
  var top = whole[..]
  while not reaches(top, path) {
    // A */ at the start may also stand for the snapshot's top.
    top = top.strip_prefix("*/") else return false
  }

  true
}

fn reaches(top: Str, path: Str) -> Bool {
  wildcard = top.replace(`\`, `\\`)
  names.is_within(path, top)
    or glob.matches_wildcard(wildcard, path)
    or glob.matches_wildcard("{wildcard}/*", path)
}

// Returns a name with one character for each letter, even where its bytes aren't UTF-8.
fn letters_of(name: Str) -> Text {
  if name.is_ascii() { return name }
  var letters = ""
  for char in name.chars {
    letters.push_char(
      if system.raw_name_bytes("{char}") is [byte] { letter_for(byte) } else { char }
    )
  }

  unicode.nfc(letters)
}

// DOS and early Samba servers wrote German letters as these bytes. Any other is read as Latin-1.
table letter_for(byte: u8) -> Char {
  0x84 => 'ä'
  0x94 => 'ö'
  0x81 => 'ü'
  0x8e => 'Ä'
  0x99 => 'Ö'
  0x9a => 'Ü'
  0xe1 => 'ß'
  else => Char(byte)
}

// What one mark asks for one file. Without a last day, it has no end.
pub data Hold { reason: Text, last_day: Date? = none }

// Reads a value of the attribute user.retention.
pub fn Hold.from_attribute(value: Str) -> Hold {
  if value.cut_last(' ') is (rest, some(date))
      and rest.strip_suffix(" until") is some(reason)
      and not reason.is_blank()
      and Date.parse(date) is some(last_day) {
    return Hold { reason, last_day }
  }

  Hold { reason: value }
}

// Returns true if there's a hold, and `day` isn't after its last day.
pub fn is_in_force(hold: Hold?, day: Date) -> Bool {
  // No mark lets go on or before its last day, and none keeps anything after it.
  claim if hold?.last_day is some(last) {
    result == ((day.year, day.month, day.day) <= (last.year, last.month, last.day))
  } else {
    result == (hold is not none)
  }

  known = hold else return false
  last_day = known.last_day else return true
  day <= last_day
}

fn Hold.outlasts(self, other: Hold) -> Bool {
  other_day = other.last_day else return false
  last_day = @last_day else return true
  last_day > other_day
}

// Returns the one that ends last, or in a tie the first.
pub fn longer(first: Hold?, second: Hold?) -> Hold? {
  claim every day: Date {
    is_in_force(result, day) == (is_in_force(first, day) or is_in_force(second, day))
  }

  if first is none { return second }
  if first is some(one) and second is some(other) and other.outlasts(one) { second } else { first }
}

// `modified` is the file's time, in seconds.
fn Mark.hold_for(self, modified: Int) -> Hold {
  last_day: Date? = match @period {
    :endless => none
    :until(day) => day
    :years(years) => calendar.year_end_after(modified, years)
  }

  Hold { reason: @reason, last_day }
}

// The attribute user.retention of a folder, which is `levels_up` above the one that holds a file.
pub data FolderMark { hold: Hold, levels_up: Int }

// Returns true if this one ends later, or on the same day and is nearer to the file.
pub fn FolderMark.outranks(self, other: FolderMark?) -> Bool {
  known = other else return true
  @hold.outlasts(known.hold)
    or (@hold.last_day == known.hold.last_day and @levels_up < known.levels_up)
}

// Returns the mark that outranks all others on `folder` and above it. A snapshot's top is the empty
// path.
pub fn longest_mark<E>(folder: Str, attribute_of: fn(Str) -> Hold? fails E) -> FolderMark? {
  var path = copy folder, levels_up = 0, longest: FolderMark? = none
  loop {
    if attribute_of(path) is some(hold) {
      mark = FolderMark { hold, levels_up }
      if hold.last_day is none { return mark }
      if mark.outranks(longest) { longest = mark }
    }

    if path.is_empty() { return longest }
    path = names.split(path).0
    levels_up += 1
  }
}

// Returns the hold on a file that ends last, given all of its paths, its time and the attribute
// user.retention, which is its own or a folder's.
pub fn longest_hold(paths: [Text], modified: Int, attribute: Hold?, marks: [Mark]) -> Hold? {
  claim every day: Date {
    is_in_force(result, day) == is_marked(paths, modified, attribute, marks, day)
  }

  var longest: Hold? = none
  for mark in marks {
    if paths.any(path => mark.covers(path)) {
      hold = mark.hold_for(modified)
      if hold.last_day is none { return hold }
      longest = longer(longest, hold)
    }
  }

  longer(longest, attribute)
}

pub spec fn is_marked(
  paths: [Text],
  modified: Int,
  attribute: Hold?,
  marks: [Mark],
  day: Date,
) -> Bool {
  is_in_force(attribute, day) or any mark in marks {
    is_in_force(mark.hold_for(modified), day) and any path in paths { mark.covers(path) }
  }
}
