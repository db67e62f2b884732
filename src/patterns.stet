// Matches a mark's pattern against a path.
//
// A search may hold thousands of patterns against each of millions of paths. So both are folded
// just once, and a fingerprint rules out nearly every pair before any text is compared.
import glob
import system
import unicode
import ./names

// Full folding lets ß match SS, but makes it two letters, which is one too many for a ?. So a
// pattern that has one is also tried with simple folding.
pub type Pattern { full: Folded, simple: Folded? }
pub type Name { full: Folded, simple: Folded }

data Folded { text: Text, fingerprint: Fingerprint }

pub fn Pattern.new(typed: Str) -> Pattern {
  letters = letters_of(typed)
  Pattern {
    full: fold_pattern(unicode.fold_full(letters)),
    simple: if letters.has('?') { fold_pattern(unicode.fold_simple(letters)) } else { none },
  }
}

fn fold_pattern(caseless: Str) -> Folded {
  text = unicode.nfc(caseless)

  // A path that it covers has all that's between the wildcards, once it's put between slashes.
  var top = text[..], fingerprint = Fingerprint {}
  while top.strip_prefix("*/") is some(rest) { top = rest }
  for piece in "/{top}/".split_in(wildcards) { fingerprint.add(piece) }
  Folded { text, fingerprint }
}

const wildcards = ascii_set("*?")

pub fn Name.new(path: Str) -> Name {
  letters = letters_of(path)
  full = fold_name(unicode.fold_full(letters))
  Name {
    full,
    simple: if path.is_ascii() { full } else { fold_name(unicode.fold_simple(letters)) },
  }
}

fn fold_name(caseless: Str) -> Folded {
  text = unicode.nfc(caseless)
  var fingerprint = Fingerprint {}
  fingerprint.add("/{text}/")
  Folded { text, fingerprint }
}

// A mark that missed its file would lose it for good, so this errs toward keeping. It ignores case
// and how an umlaut is encoded, and a * or ? in the pattern may also stand for itself.
pub fn Pattern.covers(self, name: Name) -> Bool {
  (name.full.fingerprint.has_all(@full.fingerprint) and matches(@full.text, name.full.text))
    or (@simple is some(simple)
      and name.simple.fingerprint.has_all(simple.fingerprint)
      and matches(simple.text, name.simple.text))
}

fn matches(pattern: Str, path: Str) -> Bool {
  var top = pattern
  while not reaches(top, path) {
    // A */ at the start may also stand for the snapshot's top.
    top = top.strip_prefix("*/") else return false
  }

  true
}

fn reaches(top: Str, path: Str) -> Bool {
  wildcard = top.replace(`\`, `\\`)
  names.is_within(path, top)
    or glob.matches_wildcard(wildcard, path)
    or glob.matches_wildcard("{wildcard}/*", path)
}

// Returns a name with one character for each letter, even where its bytes aren't UTF-8.
fn letters_of(name: Str) -> Text {
  if name.is_ascii() { return name }
  var letters = ""
  for char in name.chars {
    letters.push_char(
      if system.raw_name_bytes("{char}") is [byte] { letter_for(byte) } else { char }
    )
  }

  unicode.nfc(letters)
}

// DOS and early Samba servers wrote German letters as these bytes. Any other is read as Latin-1.
table letter_for(byte: u8) -> Char {
  0x84 => 'ä'
  0x94 => 'ö'
  0x81 => 'ü'
  0x8e => 'Ä'
  0x99 => 'Ö'
  0x9a => 'Ü'
  0xe1 => 'ß'
  else => Char(byte)
}

// One of 256 bits is set for each three bytes in a row, so a text has all the bits of its parts.
data Fingerprint { words: [u64; 4] = [0; 4] }

fn Fingerprint.add(edit self, text: [u8]) {
  for at in 2..text.size {
    three = (u32(text[at - 2]) << 16) | (u32(text[at - 1]) << 8) | u32(text[at])
    bit = Int((three *% 0x9e37_79b1) >> 24)
    @words[bit / 64] |= u64(1) << (bit % 64)
  }
}

fn Fingerprint.has_all(self, other: Fingerprint) -> Bool {
  var missing: u64 = 0
  for at in 0..4 { missing |= other.words[at] & ~@words[at] }
  missing == 0
}
