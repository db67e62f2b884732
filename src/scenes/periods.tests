// Retention that has a last day: which mark counts, what happens when it ends, and what's due.
import server/scenarios { CommandResult, read_file }
import ../backups { mark_file, mark_folder, set_modified, without }
import ../main {
  backup, due, ignore_modes, is_on_disk, move_away, new_list, on_disk, outcome, outcome_without,
  refused, refused_as_unread, restore, retention_lines, run_all, set_clock, tool, with_backups,
  with_backups_in_2027,
}
import ./samples { old_invoice, review_three_days, three_days }

test "a mark is listed with its period, and giving it again replaces all of it" with scenarios {
  with_backups(three_days, () => {
    for (options, shown) in [
      ("--reason AO --until 2032-12-31", "(AO), until 2032-12-31"),
      ("--reason HGB --years 100", "(HGB), for 100 years"),
      ("--reason AO --years 1", "(AO), for 1 year"),
      ("--reason AO --until 2020-02-29", "(AO), until 2020-02-29"),
      ("--reason AO", "(AO)"),
    ] {
      run_all(["retain k {options}"])
      expect tool("report").stdout == "Marked for retention: k {shown}\n"
    }
  })
}

test "a bad period is refused, and changes nothing" with scenarios {
  with_backups(three_days, () => {
    if each(false, true) { run_all(["retain k --reason AO"]) }
    saved = read_file("list/list.json")
    for period in [
      "--until 2032-12-31 --years 8",
      "--until 2021-02-29",
      "--until 2032-1-1",
      "--until 31.12.2032",
      "--until 2032-12-31T00:00:00Z",
      "--years 0",
      "--years 101",
      "--years -1",
      "--years 1.5",
    ] {
      expect tool("retain k --reason HGB {period}").exit_code == 2
      expect read_file("list/list.json") == saved
    }
  })
}

// Which mark counts

test "a folder far above another name can outlast a pattern and a nearer folder" with scenarios {
  with_backups(["{old_invoice} total", "b/day1/recht/alt/a.pdf = {old_invoice}"], () => {
    on_disk(() => {
      set_modified(old_invoice, "2015-06-01T12:00:00Z")
      mark_folder("b/day1/recht", "Klage until 2040-06-30")
      mark_folder("b/day1/recht/alt", "HGB until 2020-12-31")
    })

    run_all(["retain */rechnungen --reason AO --years 8"])
    expect outcome("trace K kunden/17 --series b") == (0, "K: 2 retained")
    expect retention_lines() == List.filled(2, "marked for retention until 2040-06-30: Klage")
  })
}

// The places where one file can be marked, in the order in which they win a tie.
table Holder     | path: Str {
  first_pattern  | "other"
  second_pattern | "k/bills"
  own            | "b/day1/k/bills/a"
  near_folder    | "b/day2/other"
  far_folder     | "b/day1/k"
  top_folder     | "b/day1"
}

table End  | last_day: Str {
  soon     | "2040-06-30"
  next_day | "2040-07-01"
  late     | "2999-01-01"
  endless  | ""
}

test "the report gives the mark that ends last" (ends: [End?; 6]) with scenarios {
  set_time_limit(120s)
  with_backups(["b/day1/k/bills/a total", "b/day2/other/a = b/day1/k/bills/a"], () => {
    var expected = List<Text>(), latest = -1
    for position, holder in Holder.all {
      end = ends[position] else continue
      until = if end is :endless { "" } else { " until {end.last_day}" }
      match holder {
        :first_pattern | :second_pattern => run_all([
          "retain {holder.path} --reason {holder.name}{until.replace("until", "--until")}",
        ])
        :own => on_disk(() => mark_file(holder.path, "{holder.name}{until}"))
        else => on_disk(() => mark_folder(holder.path, "{holder.name}{until}"))
      }

      if Int(end) > latest {
        latest = Int(end)
        expected = List.filled(2, "marked for retention{until}: {holder.name}")
      }
    }

    run_all(["trace K k --series b"])
    expect retention_lines() == expected
  })
}

test "an item has the latest last day of its files" with scenarios {
  with_backups(["b/day1/k total", "b/day2/k total", "b/day3/k total"], () => {
    for day in 1..=3 {
      on_disk(() => set_modified("b/day{day}/k", "2015-06-01T12:00:00Z"))
    }

    on_disk(() => set_modified("b/day{each(1..=3)}/k", "2025-06-01T12:00:00Z"))
    run_all(["retain k --reason AO --years 8", "trace K k --series b"])
    expect retention_lines() == ["marked for retention until 2033-12-31: AO"]
  })
}

// When a period ends

test "an attribute that's past its last day keeps nothing, unless that's no date" with scenarios {
  with_backups_in_2027(["b/day1/kunden/17/a.pdf one", "b/day1/kunden/17/b.pdf two"], () => {
    on_disk(() => {
      mark_file("b/day1/kunden/17/a.pdf", "AO until 2020-12-31")
      mark_file("b/day1/kunden/17/b.pdf", "AO until 2020-02-30")
    })

    before = backup()
    run_all(["trace K kunden/17 --series b", "decide K erase 1-2"])
    expect outcome("erase K --series b") == (0, "K: 1 retained; 1 fully removed")
    expect backup() == without(before, ["day1/kunden/17/a.pdf"])
    lines: List<Text> = [
      "retention ended on 2020-12-31: AO",
      "marked for retention: AO until 2020-02-30",
    ]
    expect retention_lines() == lines

    // The line outlasts a restore that loses the attribute.
    restore(["b/day1/kunden/17/a.pdf one"])
    expect outcome("repeat --series b") == (0, "K: 1 retained; 1 fully removed")
    expect retention_lines() == lines
  })
}

test "a file is kept until midnight in UTC+1, and then has to be approved again" with scenarios {
  with_backups_in_2027(["b/day1/k one", "b/day1/copy one", "b/day1/kept one"], () => {
    before = backup()
    run_all(["retain * --reason AO --until 2027-06-30", "trace K k --series b"])
    run_all(["decide K erase 1-2", "decide K keep 3"])
    set_clock("2027-06-30T22:59:00Z")
    expect outcome("erase K --series b") == (0, "K: 1 kept by the reviewer; 2 retained")

    set_clock("2027-06-30T23:00:00Z")
    run_all(["approve K --up-to 3"])  // No search has ended the retention yet.
    expect tool("repeat --series b") == CommandResult {
      exit_code: 1,
      stdout: "K: 1 proposed for erasure; 1 flagged for review; 1 kept by the reviewer\n",
    }

    expect backup() == before
    expect retention_lines() == List.filled(3, "retention ended on 2027-06-30: AO")
    expect tool("approve K --up-to 3") == refused_as_unread("item 1 (k)")
    run_all(["trace K --series b", "approve K --up-to 3", "erase K --series b"])
    expect backup() == without(before, ["day1/k"])
  })
}

test "a mark that came after the approval takes it back, unless it had already ended"
    with scenarios {
  (last_day, status) = each(("2027-01-06", "fully removed"), ("2027-01-07", "proposed for erasure"))
  with_backups_in_2027(["b/day1/k one"], () => {
    run_all([
      "trace K k --series b",
      "approve K --up-to 1",
      "retain k --reason AO --until {last_day}",
    ])
    set_clock("2027-02-01T12:00:00Z")
    expect outcome("erase K --series b").1 == "K: 1 {status}"
  })
}

test "an incomplete search ends no retention by date" with scenarios {
  with_backups_in_2027(["b/day1/kunden/17/a.pdf one", "b/day1/other/b other"], () => {
    run_all(["retain kunden --reason AO --until 2999-12-31", "trace K kunden/17 --series b"])
    run_all(["retain kunden --reason AO --until 2020-12-31", "decide K erase 1"])
    expect outcome_without("b/day1/other", "{each("trace", "erase")} K --series b")
      == (1, "K: 1 retained; the search was incomplete")
    expect outcome("trace K --series b") == (0, "K: 1 proposed for erasure")
  })
}

test "a repeat ends no retention by date if it meets a gap in a later request" with scenarios {
  with_backups_in_2027(["b/day1/k one", "b/day1/l other"], () => {
    run_all(["retain k --reason AO --until 2027-06-30"])
    for name in ["k", "l"] {
      run_all(["trace {name} {name} --series b", "erase {name} --series b"])
    }

    set_clock("2027-07-01T12:00:00Z")
    expect outcome_without("b/day1/l", "repeat --series b").0 == 1
    expect outcome("report k") == (0, "k: 1 retained; the search was incomplete")
  })
}

test "an item that isn't found goes by the last day on record" with scenarios {
  with_backups_in_2027(["b/day1/k one", "b/day2/other two"], () => {
    run_all(["retain k --reason AO --until 2027-06-30", "trace K k --series b", "decide K erase 1"])
    move_away("b/day1")
    ignore_modes(false)
    run_all(["retain k --reason AO --until 2020-12-31"])
    expect outcome("trace K --series b") == (0, "K: 1 retained")
    set_clock("2027-07-01T12:00:00Z")
    expect outcome_without("b/day2", "trace K --series b")
      == (1, "K: 1 retained; the search was incomplete")
    expect outcome("trace K --series b") == (0, "K: 1 proposed for erasure")
    expect retention_lines() == ["retention ended on 2027-06-30: AO"]
  })
}

test "a gap in a marked folder holds files back only through its last day" with scenarios {
  (last_day, is_kept) = each(("2027-01-06", false), ("2027-01-07", true))
  with_backups_in_2027(["b/day1/k one", "b/day1/bills/2025/a = b/day1/k"], () => {
    run_all(["trace K k --series b", "approve K --up-to 1"])
    on_disk(() => mark_folder("b/day1/bills", "AO until {last_day}"))
    expect outcome_without("b/day1/bills/2025", "erase K --series b").0 == 1
    expect is_on_disk("b/day1/k") == is_kept
  })
}

// What's due

test "one request is followed to the end of its period" with scenarios {
  files: List<Text> = [
    "b/2026-01-01/kunden/17/brief.pdf letter",
    "b/2026-01-01/kunden/17/rechnungen/a.pdf invoice",
    "b/2026-01-01/rechnungen/a.pdf invoice",
  ]

  with_backups_in_2027(files, () => {
    expect tool("retain */rechnungen --reason AO --until 2999-12-31")
      == CommandResult { stderr: new_list }
    expect tool("trace K kunden/17 --series b").exit_code == 0
    expect tool("decide K erase 1-2")
      == CommandResult { stdout: "K: 1 approved, not yet removed; 2 retained\n" }
    expect tool("due --on 3000-01-01") == due([
      "2999-12-31 K 2. kunden/17/rechnungen/a.pdf: retained",
      "2999-12-31 K 3. rechnungen/a.pdf: retained",
    ])

    expect tool("retain */rechnungen --reason AO --until 2020-12-31") == CommandResult {}
    expect tool("due") == CommandResult {}  // It goes by the last search.
    erased = tool("erase K --series b")
    expect (erased.exit_code, erased.stderr) == (1, "")  // The mark still covers its files.
    expect tool("due") == due([
      "2020-12-31 K 2. kunden/17/rechnungen/a.pdf: proposed for erasure",
      "2020-12-31 K 3. rechnungen/a.pdf: flagged for review",
    ])

    expect tool("report") == CommandResult {
      stdout: "Marked for retention: */rechnungen (AO), until 2020-12-31\nK: 1 proposed for erasure; 1 flagged for review; 1 fully removed\n",
    }
  })
}

test "each invoice is due some years after its own year" with scenarios {
  new_invoice = "b/day1/kunden/17/rechnungen/b.pdf"
  with_backups_in_2027(["{old_invoice} one", "{new_invoice} two"], () => {
    on_disk(() => {
      set_modified(old_invoice, "2015-06-01T12:00:00Z")
      set_modified(new_invoice, "2024-12-31T23:30:00Z")
    })

    run_all(["retain */rechnungen --reason AO --years 8"])
    expect outcome("trace K kunden/17 --series b") == (0, "K: 1 proposed for erasure; 1 retained")
    expect retention_lines()
      == ["retention ended on 2023-12-31: AO", "marked for retention until 2033-12-31: AO"]
    first = "2023-12-31 K 1. kunden/17/rechnungen/a.pdf: proposed for erasure"
    expect tool("due --on 2033-12-31") == due([first])
    expect tool("due --on 2034-01-01")
      == due([first, "2033-12-31 K 2. kunden/17/rechnungen/b.pdf: retained"])

    run_all(["approve K --up-to 2"])
    expect outcome("erase K --series b") == (0, "K: 1 retained; 1 fully removed")
    expect tool("due") == CommandResult {}
  })
}

test "what's due goes by last day, request and number, from midnight in UTC+1" with scenarios {
  files = ["a", "b", "c", "endless", "kept", "unmarked"].map(name => "b/day1/k/{name} {name}")
  with_backups_in_2027(files, () => {
    run_all(["retain k/? --reason AO --until 2027-06-30", "retain k/endless --reason AO"])
    run_all([
      "retain k/kept --reason AO --until 2020-12-31",
      "retain k/b --reason AO --until 2027-07-01",
    ])
    run_all(["trace L k --series b", "decide L keep 5", "trace K k/a k/b --series b"])
    saved = read_file("list/list.json")
    set_clock("2027-06-30T22:59:00Z")
    expect tool("due") == CommandResult {}

    set_clock("2027-06-30T23:00:00Z")
    first: List<Text> = [
      "2027-06-30 L 1. k/a: retained",
      "2027-06-30 L 3. k/c: retained",
      "2027-06-30 K 1. k/a: retained",
    ]

    expect tool("due") == due(first)
    expect tool("due --on 2027-07-02")
      == due(first + ["2027-07-01 L 2. k/b: retained", "2027-07-01 K 2. k/b: retained"])
    expect read_file("list/list.json") == saved

    run_all(["trace K --series b", "approve K --up-to 2"])
    expect outcome("due") == (1, "2027-06-30 K 1. k/a: approved, not yet removed")
  })
}

test "due refuses a missing list and a bad date, and no other command takes a day" with scenarios {
  with_backups(three_days, () => {
    expect tool("due")
      == refused("--list names no standing list. The first `trace` or `retain` starts one")
    expect not is_on_disk("list")
    review_three_days()
    for day in ["2027-02-29", "2027-1-7", "tomorrow"] {
      expect tool("due --on {day}").exit_code == 2
    }

    for command in ["report", "erase K --series b", "repeat --series b", "trace K --series b"] {
      expect tool("{command} --on 2040-01-01").exit_code == 2
    }
  })
}
