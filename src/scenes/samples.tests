// The backups that the tests of several subjects start from.
import io
import ../backups { make_files }
import ../main { on_disk, tool }

// The contract began as a scan, was renamed and then changed. The mail has a copy of it.
pub const three_days: List<Text> = [
  "b/day1/inbox/scan.pdf draft",
  "b/day1/k/18/letter other",
  "b/day2/k/17/contract = b/day1/inbox/scan.pdf",
  "b/day2/k/17/invoice total",
  "b/day2/k/18/letter = b/day1/k/18/letter",
  "b/day3/k/17/contract signed",
  "b/day3/k/17/invoice = b/day2/k/17/invoice",
  "b/day3/k/18/letter = b/day1/k/18/letter",
  "b/day3/mail signed",
]

pub const proposed_names: List<Text> = [
  "day1/inbox/scan.pdf",
  "day2/k/17/contract",
  "day2/k/17/invoice",
  "day3/k/17/contract",
  "day3/k/17/invoice",
]

// Approves items 1 to 4, and keeps the copy in the mail.
pub fn review_three_days() {
  for command in ["trace K k/17 --series b", "approve K --up-to 5", "decide K keep 5"] {
    expect tool(command).exit_code == 0
  }
}

// The contract is a copy of a scan, which has a draft before it and a hard link after it.
pub const copied_scan: List<Text> = [
  "b/2026-01-01/inbox/scan.pdf draft",
  "b/2026-01-02/inbox/scan.pdf signed",
  "b/2026-01-03/mail/anhang.pdf = b/2026-01-02/inbox/scan.pdf",
  "b/2026-01-04/kunden/17/vertrag.pdf signed",
]

pub const rotating: List<Text> = [
  "b/daily.1/inbox/scan.pdf mine",
  "b/daily.0/kunden/17/a.pdf = b/daily.1/inbox/scan.pdf",
  "b/daily.0/inbox/scan.pdf stranger",
]

// The nightly rotation, once a.pdf has been erased.
pub fn rotate() {
  on_disk(() => {
    io.rename("b/daily.1", "b/daily.2")
    io.rename("b/daily.0", "b/daily.1")
    make_files(["b/daily.0/inbox/scan.pdf = b/daily.1/inbox/scan.pdf"])
  })
}

pub const old_invoice = "b/day1/kunden/17/rechnungen/a.pdf"

// Files with the same size have the same contents.
pub table Stored | size: Int {
  x1             | 1
  x2             | 1
  y1             | 2
  z1             | 3
}

// Returns these files at these paths, as `make_files` takes them.
pub fn files_at(paths: [Text], files: [Stored]) -> List<Text> {
  List.filled_by(paths.size, position => {
    first = files.find(files[position]) else panic("it's one of them")
    source = if first == position { "x".repeat(files[first].size) } else { "= {paths[first]}" }
    "{paths[position]} {source}"
  })
}
