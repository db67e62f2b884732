// What a pattern or the attribute user.retention keeps. periods.tests has the marks that end.
import system
import server/scenarios { CommandResult }
import ../backups { mark_file, mark_folder, without }
import ../main {
  backup, is_on_disk, listed_items, new_list, on_disk, outcome, outcome_without, refused, run_all,
  tool, with_backups,
}
import ./samples { Stored, files_at, proposed_names, review_three_days, three_days }

test "a mark holds until it's released" with scenarios {
  with_backups(three_days, () => {
    expect tool("retain k/*/invoice --reason HGB") == CommandResult { stderr: new_list }
    expect tool("trace K k/17 --series b").stdout.contains("3. k/17/invoice: retained\n")
    expect tool("report").stdout.starts_with("Marked for retention: k/*/invoice (HGB)\n")
    expect tool("release k") == refused("there is no mark for k")
    expect tool("release k/*/invoice") == CommandResult {}
    expect not tool("trace K --series b").stdout.contains("retained")
  })
}

test "a mistyped mark is reported" with scenarios {
  with_backups(["b/day1/k/rechnungen/1.pdf total"], () => {
    run_all(["retain */rechungen --reason AO"])
    traced = tool("trace K k --series b")
    expect (traced.exit_code, traced.stderr) == (0, "mark covers no file: */rechungen\n")
  })
}

test "each search reports just the marks that cover no file, once" with scenarios {
  with_backups(["b/day1/k one", "b/day1/l two", "b/day1/other/bill three"], () => {
    for name in ["k", "l"] {
      run_all(["trace {name} {name} --series b", "approve {name} --up-to 1"])
      run_all(["erase {name} --series b"])
    }

    for pattern in ["typo", "OTHER", "*/bill", "[0-9]"] {
      run_all(["retain {pattern} --reason AO"])
    }

    searched = tool("{each("trace k", "erase k", "repeat")} --series b")
    expect (searched.exit_code, searched.stderr)
      == (0, "mark covers no file: typo\nmark covers no file: [0-9]\n")
  })
}

test "a mark that comes after the approval still keeps the file, under each name" with scenarios {
  with_backups(three_days, () => {
    before = backup()
    review_three_days()
    expect tool("retain inbox --reason HGB").exit_code == 0
    expect outcome("erase K --series b")
      == (0, "K: 1 kept by the reviewer; 2 retained; 2 fully removed")
    expect backup() == without(before, proposed_names[2..])
  })
}

test "a mark keeps a file with an ß, or with an umlaut that isn't UTF-8" with scenarios {
  (pattern, name) = each(
    ("*/Stra?e", "Straße"),
    ("*/Verträge", system.decode_file_name(concat(["Vertr", [0xe4], "ge"]))),
  )

  with_backups(["b/day1/k/{name} total"], () => {
    before = backup()
    run_all(["retain {pattern} --reason AO", "trace K k --series b", "approve K --up-to 1"])
    expect outcome("erase K --series b") == (0, "K: 1 retained")
    expect backup() == before
  })
}

const linked_invoice: List<Text> = [
  "b/day1/kunden/17/belege/2025/r.pdf total",
  "b/day1/kunden/17/brief.pdf letter",
  "b/day2/kunden/17/r.pdf = b/day1/kunden/17/belege/2025/r.pdf",
]

test "a folder's attribute keeps the invoice below it, under each name" with scenarios {
  with_backups(linked_invoice, () => {
    on_disk(() => mark_folder("b/day1/kunden/17/belege", "AO"))
    before = backup()
    run_all(["trace K kunden/17 --series b", "decide K erase 1-3"])
    expect outcome("erase K --series b") == (0, "K: 2 retained; 1 fully removed")
    expect backup() == without(before, ["day1/kunden/17/brief.pdf"])
  })
}

test "a file's own reason comes first, and then the nearest folder's" with scenarios {
  files: List<Text> = [
    "b/day1/k/a one",
    "b/day1/k/bills/b two",
    "b/day1/k/bills/c three",
    "b/day1/k/bills/d -> b",
    "b/day1/k/e four",
    "b/day2/k/e = b/day1/k/e",
  ]

  with_backups(files, () => {
    on_disk(() => {
      for folder in ["b/day1", "b/day1/k/bills", "b/day2/k"] { mark_folder(folder, folder) }
      mark_file("b/day1/k/bills/c", "own")
    })

    lines = tool("trace K k --series b").stdout.lines()
    expect lines.filter_map(line => line.strip_prefix("   marked for retention: "))
      == ["b/day1", "b/day1/k/bills", "own", "b/day1/k/bills", "b/day2/k"]
  })
}

// The series' own folder is above the snapshots' tops, so it only counts when it's a tree.
table Shelf | path: Str {
  series    | "b"
  day1      | "b/day1"
  customer  | "b/day1/k"
  bills     | "b/day1/k/bills"
  year      | "b/day1/k/bills/2025"
  next_day  | "b/day2/k/bills"
  archive   | "b/day2/archive"
}

type Shelves = List<Shelf> where 1 <= it.size <= 2

const shelved: List<Text> = [
  "b/day1/k/bills/2025/a",
  "b/day1/k/bills/b",
  "b/day1/k/bills.old/c",
  "b/day2/k/bills/d",
  "b/day2/archive/e",
  "b/day2/f",
]

// Returns every name of the files that have one below these folders.
fn names_kept_by(marked: [Shelf], files: [Stored; 6]) -> List<Text> {
  positions = List.filled_by(shelved.size, position => position)
  below = positions.filter(it => marked.any(shelf => shelved[it].starts_with("{shelf.path}/")))
  positions.filter(it => below.any(other => files[other] == files[it])).map(it => copy shelved[it])
}

fn shelved_on_disk() -> List<Text> { shelved.filter(path => is_on_disk(path)) }

test "just the files below marked folders outlast an erasure, under all of their names" (
  files: [Stored; 6],
  marked: Shelves,
  is_tree: Bool,
) with scenarios {
  set_time_limit(120s)
  with_backups(files_at(shelved, files), () => {
    (known, area) = if is_tree { ("day1 day2", "--tree b") } else { ("k archive f", "--series b") }
    run_all(["trace K {known} {area}", "approve K --up-to 6"])
    for shelf in marked { on_disk(() => mark_folder(shelf.path, "AO")) }
    kept = names_kept_by(marked.filter(shelf => is_tree or shelf is not :series), files)
    expect tool("erase K {area}").exit_code == 0
    expect shelved_on_disk() == kept
    expect listed_items().count(item => item.1 == "retained") == kept.size
  })
}

test "a marked folder keeps its files under all of their names, though a part can't be read" (
  files: [Stored; 6],
) with scenarios {
  set_time_limit(120s)
  with_backups(files_at(shelved, files), () => {
    run_all(["trace K k archive f --series b", "approve K --up-to 6"])
    on_disk(() => mark_folder(Shelf.bills.path, "AO"))
    expect outcome_without(Shelf.year.path, "erase K --series b").0 == 1
    expect shelved_on_disk() == names_kept_by([:bills], files)
  })
}
