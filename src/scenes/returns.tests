// Items that come back in a new file, as a template does.
import io
import server/scenarios
import ../backups { at, make_files }
import ../main {
  add_to_backup, erase_until, explained, ignore_modes, is_on_disk, move_away, on_disk, outcome,
  outcome_without, restore, run_all, with_backups,
}

// The clerk starts each letter as Neu.txt, and files it once it's written.
fn letters(template: Str) -> List<Text> {
  [
    "b/d1/Neu.txt {template}",
    "b/d2/Neu.txt Dear 17",
    "b/d3/kunden/17/brief.txt = b/d2/Neu.txt",
    "b/d4/Neu.txt {template}",
    "b/d5/Neu.txt Dear 18",
    "b/d6/kunden/18/brief.txt = b/d5/Neu.txt",
  ]
}

const filed_letter: List<Text> = [
  "b/d4/kunden/17/brief.txt = b/d2/Neu.txt",
  "b/d5/kunden/17/brief.txt = b/d2/Neu.txt",
  "b/d6/kunden/17/brief.txt = b/d2/Neu.txt",
]

const letter_flagged = "K: 3 proposed for erasure; 1 flagged for review"

test "a template doesn't lead to the next customer's letter" with scenarios {
  with_backups(letters(each("", "Dear")) + filed_letter, () => {
    expect outcome("trace K kunden/17 --series b") == (0, letter_flagged)
    expect explained()[3]
      == "4. Neu.txt: flagged for review, has the name of item 2, but may be another document"
    if each(false, true) {
      move_away("b/d1")
      expect outcome("trace K --series b") == (0, letter_flagged)
    } else {
      run_all(["approve K --up-to 4"])
      expect outcome("erase K --series b") == (1, "K: 1 flagged for review; 3 fully removed")
      expect is_on_disk("b/d5/Neu.txt") and is_on_disk("b/d6/kunden/18/brief.txt")
    }
  })
}

test "a template doesn't lead to the next customer's letter if the letters are copies"
    with scenarios {
  files = letters("Dear").map(line => {
    line.replace("= b/d2/Neu.txt", "Dear 17").replace("= b/d5/Neu.txt", "Dear 18")
  })

  with_backups(files, () => {
    run_all(["trace K kunden/17 --series b"])
    expect outcome("decide K erase 2")
      == (0, "K: 1 proposed for erasure; 1 approved, not yet removed")
    run_all(["trace K --series b"])
    expect outcome("approve K --up-to 4")
      == (0, "K: 1 flagged for review; 3 approved, not yet removed")
  })
}

test "a template that comes back after its erasure doesn't lead to the next customer's letter"
    with scenarios {
  files = letters(each("", "Dear"))
  with_backups(files[..3], () => {
    run_all(["trace K kunden/17 --series b", "approve K --up-to 3", "erase K --series b"])
    add_to_backup(files[3..])
    expect outcome("repeat --series b") == (1, "K: 1 flagged for review; 3 fully removed")
  })
}

test "a form that has come back doesn't lead to the next customer's link of it" with scenarios {
  form = each("form", "")
  files: List<Text> = [
    "b/d1/Neu.txt {form}",
    "b/d1/kunden/17/agb.txt = b/d1/Neu.txt",
    "b/d2/kunden/17/agb.txt = b/d1/Neu.txt",
    "b/d3/Neu.txt {form}",
    "b/d3/kunden/18/agb.txt = b/d3/Neu.txt",
  ]

  with_backups(files, () => {
    expect outcome("trace K kunden/17 --series b")
      == (0, "K: 2 proposed for erasure; 1 flagged for review")
    expect explained()[2]
      == "3. kunden/18/agb.txt: flagged for review, shares a file with item 2, but may be another document"
  })
}

// Each step adds a snapshot, and expires the oldest of more than three.
test "a template that comes back while snapshots expire is noticed by any search that sees the gap"
    with scenarios {
  files = letters("Dear") + filed_letter
  searched_days = each([4, 5, 6], [4, 6], [5, 6])
  with_backups(files[..3], () => {
    run_all(["trace K kunden/17 --series b"])
    for day in 4..=6 {
      add_to_backup(files
        .filter(line => line.starts_with("b/d{day}/"))
        .map(line => { line.replace("= b/d2/Neu.txt", "= b/d3/kunden/17/brief.txt") }))

      on_disk(() => io.remove_tree(at("b/d{day - 3}")))
      if searched_days.has(day) { run_all(["trace K --series b"]) }
    }

    expect outcome("report K") == (0, letter_flagged)
  })
}

// The scan is a link of the customer's file, and the next day has its next version.
const edited_scan: List<Text> = [
  "b/d1/other one",
  "b/d2/scan mine",
  "b/d2/k = b/d2/scan",
  "b/d3/scan mine",
  "b/d3/k = b/d2/k",
  "b/d4/scan mine",
  "b/d4/k = b/d2/k",
]

const next_version: List<Text> = ["b/d5/scan edited", "b/d5/k = b/d4/k"]

test "a restore, an expiry or the same file's return isn't a return in a new file" with scenarios {
  with_backups(edited_scan, () => {
    expect outcome("trace K k --series b") == (0, "K: 2 proposed for erasure")
    ignore_modes()
    match each(1..=3) {
      1 => restore(edited_scan)
      2 => on_disk(() => io.remove_tree("b/d2"))
      else => on_disk(() => {
        for day in ["d3", "d4"] { io.remove(at("b/{day}/scan")) }
        make_files(["b/d4/scan = b/d2/scan"])
      })
    }

    add_to_backup(next_version)
    expect outcome("trace K --series b") == (0, "K: 3 proposed for erasure")
  })
}

test "a copy after a snapshot that can't be read isn't a return, but its links have to wait"
    with scenarios {
  with_backups(edited_scan + next_version + ["b/d4/link = b/d4/scan"], () => {
    expect outcome_without(each("b/d3", "b/d3/scan"), "trace K k --series b")
      == (1, "K: 2 proposed for erasure; 2 flagged for review; the search was incomplete")
    expect outcome("trace K --series b") == (0, "K: 4 proposed for erasure")
  })
}

test "a return that an incomplete search has seen holds for good" with scenarios {
  with_backups(letters("Dear") + ["b/d1/k = b/d1/Neu.txt"], () => {
    expect outcome_without("b/d6/kunden", "trace K k --series b").0 == 1
    move_away("b/d1")
    expect outcome("trace K --series b") == (0, "K: 2 proposed for erasure; 2 flagged for review")
  })
}

test "no decision gets an item proposed by way of one that has come back" with scenarios {
  with_backups(letters("Dear"), () => {
    run_all(["trace K kunden/17 --series b", "decide K erase 3-4"])
    expect outcome("trace K --series b")
      == (0, "K: 3 proposed for erasure; 2 approved, not yet removed")
    for command in ["decide K undecided 4", "trace K --series b"] {
      expect outcome(command)
        == (0, "K: 2 proposed for erasure; 2 flagged for review; 1 approved, not yet removed")
    }

    expect outcome("decide K keep 1").1
      == "K: 3 flagged for review; 1 approved, not yet removed; 1 kept by the reviewer"
  })
}

test "what was followed before an item came back still counts" with scenarios {
  files = letters("Dear")
  with_backups(files[..3] + ["b/d0/Neu.txt draft"], () => {
    expect outcome("trace K kunden/17 --series b") == (0, "K: 4 proposed for erasure")
    add_to_backup(files[3..])
    expect outcome("trace K --series b") == (0, "K: 4 proposed for erasure; 1 flagged for review")
  })
}

test "at a known path, an item that has come back is followed as usual" with scenarios {
  with_backups(letters("Dear"), () => {
    if each(false, true) { run_all(["trace K kunden/17 --series b"]) }
    expect outcome("trace K kunden/17 Neu.txt --series b") == (0, "K: 5 proposed for erasure")
  })
}

test "another request's erasure doesn't hide a return, even if it was killed" with scenarios {
  files = letters("Dear")
  with_backups(files[..3] + ["b/d1/l = b/d1/Neu.txt"], () => {
    run_all(["trace L kunden/17 --series b", "trace K l --series b", "decide K erase 2"])
    if each(false, true) { erase_until("b/d1/Neu.txt") } else { run_all(["erase K --series b"]) }
    add_to_backup(files[3..])
    expect outcome("trace L --series b") == (0, "L: 4 proposed for erasure; 1 flagged for review")
  })
}

test "a file is new by the order of time, which rsnapshot's names reverse" with scenarios {
  days = each(["d0", "d1", "d2", "d3"], ["daily.3", "daily.2", "daily.1", "daily.0"])
  (with_copy, without_scan, totals) = each(
    (1, 2, "K: 3 proposed for erasure"),
    (2, 1, "K: 2 proposed for erasure; 1 flagged for review"),
  )

  files: List<Text> = [
    "b/{days[0]}/scan mine",
    "b/{days[0]}/k = b/{days[0]}/scan",
    "b/{days[with_copy]}/scan mine",
    "b/{days[with_copy]}/link = b/{days[with_copy]}/scan",
    "b/{days[without_scan]}/other one",
    "b/{days[3]}/scan = b/{days[0]}/scan",
  ]

  with_backups(files, () => { expect outcome("trace K k --series b") == (0, totals) })
}
