// Only snapshots that are neighbors in time have versions of a file, however they're named.
import server/scenarios
import ../main { outcome, run_all, tool, with_backups }

test "a scan from a month ago isn't taken for a version of today's" with scenarios {
  files: List<Text> = [
    "b/daily.0/kunden/17/a.pdf mine",
    "b/daily.0/inbox/scan.pdf mine",
    "b/weekly.0/other.txt other",
    "b/monthly.0/inbox/scan.pdf stranger",
  ]

  with_backups(files, () => {
    run_all(["trace K kunden/17 --series b", "decide K erase 2"])
    expect outcome("trace K --series b")
      == (0, "K: 1 proposed for erasure; 1 flagged for review; 1 approved, not yet removed")
    expect tool("report K").stdout.contains("with 3 snapshots from daily.0 to monthly.0\n")
  })
}

test "a scan from another day isn't taken for a version when the names end in a time"
    with scenarios {
  (first, second, third) = each(
    ("2026.01.01.0200", "2026.01.02.0200", "2026.02.01.0200"),
    ("2026.01.01.2030", "2026.01.02.2031", "2026.01.03.2030"),
    ("01.01.2026.0200", "02.01.2026.0200", "01.02.2026.0200"),
  )

  mine = "b/{first}/kunden/17/a.pdf"
  files: List<Text> = [
    "{mine} mine",
    "b/{first}/inbox/scan.pdf = {mine}",
    "b/{second}/kunden/17/a.pdf = {mine}",
    "b/{third}/kunden/17/a.pdf = {mine}",
    "b/{third}/inbox/scan.pdf stranger",
    "b/{third}/kunden/18/a.pdf = b/{third}/inbox/scan.pdf",
  ]

  with_backups(files, () => {
    expect outcome("trace K kunden/17 --series b")
      == (0, "K: 2 proposed for erasure; 1 flagged for review")
    expect tool("report K").stdout.contains("with 3 snapshots from {first} to {third}\n")
  })
}

test "deciding to erase a copy doesn't propose another day's scan when the names end in a time"
    with scenarios {
  files: List<Text> = [
    "b/2026.01.01.0200/kunden/17/a.pdf mine",
    "b/2026.01.01.0200/inbox/scan.pdf mine",
    "b/2026.01.02.0200/other.txt other",
    "b/2026.02.01.0200/inbox/scan.pdf stranger",
  ]

  with_backups(files, () => {
    run_all(["trace K kunden/17 --series b"])
    expect outcome("decide K erase 2")
      == (0, "K: 1 proposed for erasure; 1 approved, not yet removed")
    run_all(["trace K --series b"])
    expect outcome("approve K --up-to 3")
      == (0, "K: 1 flagged for review; 2 approved, not yet removed")
  })
}
