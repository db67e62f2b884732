// Marks for files that the law requires to be kept.
import glob
import system
import time { Date }
import unicode
import ./names

pub type Years = Int where 1 <= it <= 100

// `until` has the last day of retention. `years` count from the end of the year in which a file was
// modified.
pub type Period = endless | until(Date) | years(Years)

// `pattern` is a file or a folder below each snapshot's top. It may have * and ? in it.
pub data Mark { pattern: Text, reason: Text, period: Period = :endless }

// A mark that missed its file would lose it for good, so this errs toward keeping. It ignores case
// and how an umlaut is encoded, and a * or ? in the pattern may also stand for itself.
pub fn Mark.covers(self, path: Str) -> Bool {
  (pattern, name) = (letters_of(@pattern), letters_of(path))

  // Full folding lets ß match SS, but makes it two letters, which is one too many for a ?.
  matches(pattern, name, unicode.fold_full)
    or (pattern.has('?') and matches(pattern, name, unicode.fold_simple))
}

fn matches(pattern: Str, name: Str, fold: fn(Str) -> Text) -> Bool {
  (whole, path) = (unicode.nfc(fold(pattern)), unicode.nfc(fold(name)))
  var top = whole[..]
  while not reaches(top, path) {
    // A */ at the start may also stand for the snapshot's top.
    top = top.strip_prefix("*/") else return false
  }

  true
}

fn reaches(top: Str, path: Str) -> Bool {
  wildcard = top.replace(`\`, `\\`)
  names.is_within(path, top)
    or glob.matches_wildcard(wildcard, path)
    or glob.matches_wildcard("{wildcard}/*", path)
}

// Returns a name with one character for each letter, even where its bytes aren't UTF-8.
fn letters_of(name: Str) -> Text {
  if name.is_ascii() { return name }
  var letters = ""
  for char in name.chars {
    letters.push_char(
      if system.raw_name_bytes("{char}") is [byte] { letter_for(byte) } else { char }
    )
  }

  unicode.nfc(letters)
}

// DOS and early Samba servers wrote German letters as these bytes. Any other is read as Latin-1.
table letter_for(byte: u8) -> Char {
  0x84 => 'ä'
  0x94 => 'ö'
  0x81 => 'ü'
  0x8e => 'Ä'
  0x99 => 'Ö'
  0x9a => 'Ü'
  0xe1 => 'ß'
  else => Char(byte)
}

// The attribute user.retention of a folder, which is `levels_up` above the one that holds a file.
pub data FolderMark { reason: Text, levels_up: Int }

// Returns the mark on `folder`, or else the nearest above it. A snapshot's top is the empty path.
pub fn nearest_mark<E>(folder: Str, attribute_of: fn(Str) -> Text? fails E) -> FolderMark? {
  var path = copy folder, levels_up = 0
  loop {
    if attribute_of(path) is some(reason) { return FolderMark { reason, levels_up } }
    if path.is_empty() { return none }
    path = names.split(path).0
    levels_up += 1
  }
}

// Returns why a file has to be kept, given all of its paths and the attribute user.retention, which
// is its own or a folder's.
pub fn reason_to_keep(paths: [Text], attribute: Text?, marks: [Mark]) -> Text? {
  claim (result is not none) == is_marked(paths, attribute, marks)

  for mark in marks {
    if paths.any(path => mark.covers(path)) { return mark.reason }
  }

  attribute
}

pub spec fn is_marked(paths: [Text], attribute: Text?, marks: [Mark]) -> Bool {
  attribute is not none or any mark in marks {
    any path in paths { mark.covers(path) }
  }
}
