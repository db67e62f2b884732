fn covers(pattern: Str, path: Str) -> Bool { Mark { pattern, reason: "§ 147 AO" }.covers(path) }

test "a mark covers a file or a whole folder" {
  expect covers("k/rechnungen", each("k/rechnungen", "k/rechnungen/2026/1.pdf"))
  expect not covers("k/rechnungen", each("k/rechnungen-alt/1.pdf", "k", "alt/k/rechnungen"))
}

test "a star stands for any text" {
  expect covers("*/rechnungen", "kunden/17/rechnungen/1.pdf") and covers("*.xml", "k/1.xml")
  expect not covers("*.xml", "k/1.xml.txt")
}

test "case and the encoding of an umlaut don't matter" {
  expect covers("k/verträge", "K/VERTRA\u{308}GE/1.pdf")
}

test "any path is covered by a mark that spells it out" (path: Text, below: Text) {
  expect covers(path, path) and covers(path, "{path}/{below}")
}
