// A move isn't taken for an edit, even once an erasure has removed its only sign.
import file_details
import server/scenarios
import ../main {
  erase_while, explained, is_on_disk, most_operations, on_disk, outcome, outcome_without, restore,
  run_all, tool, with_backups,
}
import ./samples { rotate, rotating }

test "erasing the sign of a move doesn't turn the next scan into a version" with scenarios {
  (first, second) = each(("day1", "day2"), ("day2", "day1"))
  files: List<Text> = [
    "b/{first}/scan mine",
    "b/{second}/k = b/{first}/scan",
    "b/{second}/scan stranger",
  ]

  with_backups(files, () => {
    expect tool("trace K k --series b").exit_code == 0
    expect tool("approve K --up-to 1").exit_code == 0
    expect tool("erase K --series b").exit_code == 1
    expect tool("trace K --series b").exit_code == 0
    expect explained() == [
      "1. k: still there under another name, at a known path",
      "2. scan: proposed for erasure, a hard link of item 1",
      "3. scan: flagged for review, has the name of item 2, but may be another document",
    ]
  })
}

// The backups store a move as a copy. The signed scan became the contract, and the next customer's
// scan took its name.
const moved_scan: List<Text> = [
  "b/2026-01-01/inbox/scan.pdf draft",
  "b/2026-01-02/inbox/scan.pdf signed",
  "b/2026-01-03/kunden/17/vertrag.pdf signed",
  "b/2026-01-03/inbox/scan.pdf stranger",
]

const draft_and_stranger: List<Text> = [
  "3. inbox/scan.pdf: proposed for erasure, the version just before or after item 2",
  "4. inbox/scan.pdf: flagged for review, has the name of item 2, but may be another document",
]

test "erasing the contract first doesn't get the next customer's scan proposed" with scenarios {
  with_backups(moved_scan, () => {
    expect tool("trace K kunden/17 --series b").exit_code == 0
    expect outcome("approve K --up-to 2")
      == (0, "K: 1 flagged for review; 1 approved, not yet removed")
    expect tool("erase K --series b").exit_code == 1
    expect outcome("decide K erase 2") == (0, "K: 1 approved, not yet removed; 1 fully removed")
    expect tool("trace K --series b").exit_code == 0
    expect explained()[2..] == draft_and_stranger
    expect outcome("approve K --up-to 4")
      == (0, "K: 1 flagged for review; 2 approved, not yet removed; 1 fully removed")
    expect tool("erase K --series b").exit_code == 1
    expect outcome("report") == (0, "K: 1 flagged for review; 3 fully removed")
    expect moved_scan.filter(line => is_on_disk(line.cut(' ').0)) == [moved_scan[3]]
  })
}

test "a move still counts after a kill, a power cut or a failing disk" with scenarios {
  set_time_limit(300s)
  with_backups(moved_scan, () => {
    run_all(["trace K kunden/17 --series b", "approve K --up-to 2"])
    _ = simulate(() => tool("erase K --series b"))
    run_all(["decide K erase 2", "trace K --series b"])
    expect explained()[2..] == draft_and_stranger
  })
}

test "a move still counts if the erasure couldn't read the scans" with scenarios {
  with_backups(moved_scan, () => {
    run_all(["trace K kunden/17 --series b", "approve K --up-to 2"])
    unread = "b/2026-01-{each("02", "03")}{each("", "/inbox", "/inbox/scan.pdf")}"
    expect outcome_without(unread, "erase K --series b").0 == 1
    run_all(["decide K erase 2", "trace K --series b"])
    expect explained()[2..] == draft_and_stranger
  })
}

test "a move still counts after another request has erased its sign" with scenarios {
  with_backups(moved_scan + ["b/2026-01-04/kunden/18/brief.pdf stranger"], () => {
    run_all(["trace K kunden/17 --series b", "decide K keep 2", "approve K --up-to 2"])
    expect tool("erase K --series b").exit_code == 0
    run_all(["trace L kunden/18 --series b", "decide L erase 2"])
    expect outcome("trace L --series b")
      == (0, "L: 1 proposed for erasure; 2 flagged for review; 1 approved, not yet removed")
  })
}

test "a move still counts after the snapshots have been renamed" with scenarios {
  with_backups(rotating, () => {
    run_all(["trace K kunden/17 --series b", "decide K erase 1", "erase K --series b"])
    rotate()
    expect outcome("trace K --series b")
      == (0, "K: 1 proposed for erasure; 1 flagged for review; 1 still there under another name")
  })
}

// Half erased, k looks as if the mail had moved there.
const edited_copy: List<Text> = [
  "b/day1/k signed",
  "b/day1/mail signed",
  "b/day2/k = b/day1/k",
  "b/day2/mail amended",
]

test "an interrupted erasure doesn't make an edit look like a move" with scenarios {
  set_time_limit(300s)
  with_backups(edited_copy, () => {
    run_all(["trace K k --series b", "approve K --up-to 2"])
    _ = erase_while(each(1..=most_operations), process => process.signal(:int))
    run_all(["erase K --series b", "decide K erase 2", "trace K --series b"])
    expect explained()[2]
      == "3. mail: proposed for erasure, the version just before or after item 2"
  })
}

test "a move still counts when the snapshots are thinned and put on a new disk" with scenarios {
  files: List<Text> = ["b/day1/scan mine", "b/day2/x", "b/day3/k mine", "b/day3/scan stranger"]
  with_backups(files, () => {
    run_all(["trace K k --series b", "approve K --up-to 2", "erase K --series b"])
    modified = on_disk(() => file_details.metadata("b/day1/scan", false))?.modified
      else panic("it's only flagged")
    restore([files[3], files[0]])  // In this order, neither gets its old inode.
    on_disk(() => file_details.set_times("b/day1/scan", modified, modified))
    run_all(["decide K erase 2", "trace K --series b"])
    expect explained()[2]
      == "3. scan: flagged for review, has the name of item 2, but may be another document"
  })
}
