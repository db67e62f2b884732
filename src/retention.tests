import system

fn covers(pattern: Str, path: Str) -> Bool {
  Marks.new([Mark { pattern, reason: "§ 147 AO" }]).unused_in([path]).is_empty()
}

test "a mark covers a file or a whole folder" {
  expect covers("k/rechnungen", each("k/rechnungen", "k/rechnungen/2026/1.pdf"))
  expect not covers("k/rechnungen", each("k/rechnungen-alt/1.pdf", "k", "alt/k/rechnungen"))
}

test "a star stands for any text" {
  expect covers("*/rechnungen", "kunden/17/rechnungen/1.pdf") and covers("*.xml", "k/1.xml")
  expect not covers("*.xml", "k/1.xml.txt")
}

test "a star and a slash at the start also stand for the snapshot's top" {
  expect covers(each("*/rechnungen", "*/*/rechn?ngen"), each("rechnungen", "Rechnungen/1.pdf"))
  expect not covers("*/rechnungen", each("vorrechnungen/1.pdf", "rechnungen-alt/1.pdf"))
  expect not covers("k/*/rechnungen", "k/rechnungen")
}

test "case and the encoding of an umlaut don't matter" {
  expect covers("k/verträge", "K/VERTRA\u{308}GE/1.pdf")
}

test "any path is covered by a mark that spells it out" (path: Text, below: Text) {
  expect covers(path, path) and covers(path, "{path}/{below}")
}

// Each letter as UTF-8 has it, in either case and normal form, and then in Latin-1 and under DOS.
table Letter | in_utf8: Str            | in_one_byte: [u8] {
  n          | "n N"                   | []
  ae         | "ä Ä a\u{308} A\u{308}" | [0xe4, 0xc4, 0x84, 0x8e]
  oe         | "ö Ö o\u{308} O\u{308}" | [0xf6, 0xd6, 0x94, 0x99]
  ue         | "ü Ü u\u{308} U\u{308}" | [0xfc, 0xdc, 0x81, 0x9a]
  sharp_s    | "ß ẞ"                   | [0xdf, 0xe1]
  e_acute    | "é É e\u{301}"          | [0xe9, 0xc9]
  dotted_i   | "İ I\u{307}"            | []
  ligature   | "ﬂ"                     | []
}

fn Letter.spelled(self, way: u8) -> Text {
  spellings = @in_utf8.words().map(word => copy word)
    + @in_one_byte.map(byte => system.decode_file_name([byte]))
  spellings[Int(way) % spellings.size]
}

// One letter of a name: how the disk spells it, and what the officer types for it.
data Written { letter: Letter, on_disk: u8, typed: Typed }
type Typed = spelled(u8) | question_mark | star

fn Written.in_pattern(self) -> Text {
  match @typed {
    :spelled(way) => @letter.spelled(way)
    :question_mark => "?"
    :star => "*"
  }
}

test "a mark covers its name and no longer one, however each letter is spelled" (
  letters: List<Written>,
  extra: Letter,
) {
  name = letters.map(each => each.letter.spelled(each.on_disk)).join("")
  pattern = letters.map(each => each.in_pattern()).join("")
  expect covers("k/{pattern}.d", each("k/{name}.d", "k/{name}.d/1.pdf"))
  if not pattern.has('*') {
    expect not covers("k/{pattern}.d", "k/{name}{extra.spelled(0)}.d")
  }
}

test "an attribute has a last day if it ends with one" {
  reason = each("AO", "§ 147 AO", "kept until 2040-01-01")
  expect Hold.from_attribute("{reason} until 2020-02-29")
    == Hold { reason, last_day: Date { year: 2020, month: 2, day: 29 } }
}

test "an attribute that doesn't end with a last day has no end" {
  value = each(
    "",
    "AO",
    "AO until 2020-02-30",
    "AO until 2020-1-1",
    "AO until 2020-12-31 or longer",
    "AO until 2020-12-31\n",
    "AO Until 2020-12-31",
    "AO bis 2020-12-31",
    "until 2020-12-31",
    " until 2020-12-31",
  )

  expect Hold.from_attribute(value) == Hold { reason: value }
}

// What a pattern covers, by the words in NOTES.md, for names whose only cases are those of ASCII.
fn plainly_covers(pattern: [u8], path: [u8]) -> Bool {
  plainly_matches(pattern, path)
    or (pattern.strip_prefix("*/") is some(rest) and plainly_covers(rest, path))
}

fn plainly_matches(pattern: [u8], path: [u8]) -> Bool {
  sign = pattern.first() else return path.is_empty() or path[0] == '/'
  if sign == '*' and plainly_matches(pattern[1..], path) { return true }
  letter = path.first() else return false
  if sign == '*' { return plainly_matches(pattern, path[1..]) }
  (sign == '?' or sign.lower_ascii() == letter.lower_ascii())
    and plainly_matches(pattern[1..], path[1..])
}

table Piece | text: Str {
  slash     | "/"
  word      | "akte"
  capitals  | "AKTE"
  number    | "17"
  letter    | "e"
  star      | "*"
  any_top   | "*/"
  any_one   | "?"
  backslash | `\`
}

// A piece of a path, and what the pattern has in its place if that's something else.
type Pieces = List<(Piece, Piece?)> where it.size <= 7

test "a mark covers just what a plain matcher does" (pieces: Pieces, top: Piece?, below: Piece?) {
  path = pieces.map(piece => piece.0.text).join("")
  pattern = pieces.map(piece => (piece.1 else piece.0).text).join("")
  for longer in ["", top?.text else ""] {
    for deeper in ["", "/a", below?.text else ""] {
      expect covers("{longer}{pattern}", "{path}{deeper}")
        == plainly_covers("{longer}{pattern}", "{path}{deeper}")
      expect covers("*/{pattern}", "{longer}{path}{deeper}")
        == plainly_covers("*/{pattern}", "{longer}{path}{deeper}")
    }
  }
}
