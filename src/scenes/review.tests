// Deciding and approving, and what the next search then follows.
import server/scenarios { CommandResult, check_concurrent, read_file }
import ../main {
  explained, is_on_disk, outcome, refused, refused_as_unread, run_all, tool, with_backups,
}
import ./samples { copied_scan, three_days }

test "a review approves what's proposed, and decides the rest by number" with scenarios {
  with_backups(three_days, () => {
    expect tool("trace K k/17 --series b").exit_code == 0
    expect tool("decide K keep 3-6") == refused("the request has no item 6")
    expect tool("decide K keep 0") == refused("the request has no item 0")
    expect tool("decide K keep 3-2").exit_code == 2
    expect tool("approve K --up-to 6") == refused("the request has no item 6")
    expect outcome("approve K --up-to 5")
      == (0, "K: 1 flagged for review; 4 approved, not yet removed")
    expect outcome("decide K keep 1 4-5")
      == (0, "K: 2 approved, not yet removed; 3 kept by the reviewer")
  })
}

test "two reviewers at once lose no decision or mark" with scenarios {
  with_backups(three_days, () => {
    expect tool("trace K k/17 --series b").exit_code == 0
    check_concurrent(
      "--list list {each("decide K keep 1", "retain mail --reason HGB")}",
      "--list list approve K --up-to 5",
      reads: ["--list list report"],
    )
  })
}

// What a decision leads to

fn with_copied_scan_traced(scene: fn()) {
  with_backups(copied_scan, () => {
    expect outcome("trace K kunden/17 --series b")
      == (0, "K: 1 proposed for erasure; 2 flagged for review")
    scene()
  })
}

test "a flagged hard link is followed from an item that's to be erased" with scenarios {
  with_copied_scan_traced(() => {
    expect outcome("decide K erase 3")
      == (0, "K: 1 proposed for erasure; 1 flagged for review; 1 approved, not yet removed")
    expect outcome("trace K --series b")
      == (0, "K: 3 proposed for erasure; 1 approved, not yet removed")
    expect explained() == [
      "1. kunden/17/vertrag.pdf: proposed for erasure, at a known path",
      "2. inbox/scan.pdf: proposed for erasure, a hard link of item 3",
      "3. mail/anhang.pdf: approved, not yet removed, only its contents match item 1",
      "4. inbox/scan.pdf: proposed for erasure, the version just before or after item 2",
    ]

    expect tool(each("approve K --up-to 4", "decide K erase 1-4")).exit_code == 0
    expect outcome("erase K --series b") == (0, "K: 4 fully removed")
    expect explained()[1..3] == [
      "2. inbox/scan.pdf: fully removed, a hard link of item 3",
      "3. mail/anhang.pdf: fully removed, only its contents match item 1",
    ]
  })
}

test "a flagged hard link is followed from a known path that's added later" with scenarios {
  with_copied_scan_traced(() => {
    expect outcome("trace K mail/anhang.pdf --series b") == (0, "K: 4 proposed for erasure")
  })
}

test "taking a decision back flags what rested on it" with scenarios {
  with_copied_scan_traced(() => {
    for command in ["decide K erase 3", "trace K --series b"] {
      expect tool(command).exit_code == 0
    }

    for command in ["decide K undecided 3", "trace K --series b"] {
      expect outcome(command) == (0, "K: 1 proposed for erasure; 3 flagged for review")
      expect explained()[1]
        == "2. inbox/scan.pdf: flagged for review, only its contents match item 1"
    }

    expect outcome("approve K --up-to 4")
      == (0, "K: 3 flagged for review; 1 approved, not yet removed")
  })
}

test "a kept hard link isn't followed" with scenarios {
  with_copied_scan_traced(() => {
    for command in ["decide K keep 2", "decide K erase 3"] { expect tool(command).exit_code == 0 }
    expect outcome("trace K --series b")
      == (0, "K: 1 proposed for erasure; 1 approved, not yet removed; 1 kept by the reviewer")
  })
}

test "a hard link still counts once it has been erased" with scenarios {
  with_copied_scan_traced(() => {
    expect tool("decide K erase 3").exit_code == 0
    summary = "K: 3 proposed for erasure; 1 still there under another name"
    expect outcome("erase K --series b") == (1, summary)
    expect outcome("trace K --series b") == (0, summary)
  })
}

test "a version that was flagged for its name is followed" with scenarios {
  files: List<Text> = [
    "b/2026-01-01/mail/a.txt first",
    "b/2026-01-02/mail/a.txt second",
    "b/2026-01-03/other.txt unrelated",
    "b/2026-01-04/mail/a.txt signed",
    "b/2026-01-04/kunden/17/v.txt signed",
  ]

  with_backups(files, () => {
    expect tool("trace K kunden/17 --series b").exit_code == 0
    expect tool("decide K erase 2").stdout
      == "K: 1 proposed for erasure; 1 approved, not yet removed\n"
    expect tool("trace K --series b").exit_code == 0
    expect tool("decide K erase 4").stdout
      == "K: 1 proposed for erasure; 1 flagged for review; 2 approved, not yet removed\n"
    expect tool("trace K --series b").exit_code == 0
    expect explained()[2]
      == "3. mail/a.txt: proposed for erasure, the version just before or after item 4"
    expect tool("approve K --up-to 4").stdout == "K: 4 approved, not yet removed\n"
    expect tool("erase K --series b").exit_code == 0
    expect tool("report").stdout == "K: 4 fully removed\n"
    expect files.filter(line => is_on_disk(line.cut(' ').0)) == [files[2]]
  })
}

// Items that were proposed unseen

// Item 4 is flagged, until a search follows it as a version of item 3.
fn with_reply_flagged(scene: fn()) {
  files: List<Text> = [
    "b/2026-01-01/mail/a.pdf offer",
    "b/2026-01-02/mail/a.pdf reply",
    "b/2026-01-03/kunden/17/a.pdf offer",
    "b/2026-01-03/kunden/17/b.pdf reply",
  ]

  with_backups(files, () => {
    expect tool("trace K kunden/17 --series b").exit_code == 0
    expect tool("erase K --series b").exit_code == 1
    expect outcome("decide K erase 3")
      == (0, "K: 2 proposed for erasure; 1 flagged for review; 1 approved, not yet removed")
    scene()
  })
}

test "an item that a repeat has proposed isn't approved until its report is printed"
    with scenarios {
  with_reply_flagged(() => {
    expect tool("retain */rechungen --reason AO") == CommandResult {}
    expect tool("repeat --series b") == CommandResult {
      exit_code: 1,
      stdout: "K: 3 proposed for erasure; 1 fully removed\n",
      stderr: "mark covers no file: */rechungen\n",
    }

    saved = read_file("list/list.json")
    expect tool("approve K --up-to 4") == refused_as_unread("item 4 (mail/a.pdf)")
    expect read_file("list/list.json") == saved
    traced = tool("trace K --series b")
    expect (traced.exit_code, traced.stderr) == (0, "mark covers no file: */rechungen\n")
    expect tool("approve K --up-to 4")
      == CommandResult { stdout: "K: 3 approved, not yet removed; 1 fully removed\n" }
  })
}

test "approve refuses an unread item until a search prints its report, or it's decided"
    with scenarios {
  (commands, exit_code) = each(
    ("report K", 2),
    ("repeat --series b", 2),
    ("trace L mail --series b", 2),
    ("trace K mistyped --series b", 2),
    ("decide K keep 4,decide K undecided 4", 2),
    ("erase K --series b", 0),
    ("decide K erase 4", 0),
    ("decide K keep 4", 0),
    ("decide K undecided 3", 0),  // Item 4 is then flagged again.
  )

  with_reply_flagged(() => {
    run_all(["repeat --series b", "approve K --up-to 3"])
    for command in commands.split(',') { _ = tool(command) }
    expect tool("approve K --up-to 4").exit_code == exit_code
  })
}

test "an item that was last read as retained isn't approved unseen" with scenarios {
  with_backups(["b/day1/k/a one", "b/day1/k/b two"], () => {
    run_all(["retain k --reason AO", "trace K k --series b", "erase K --series b"])
    run_all(["release k", "repeat --series b"])
    expect tool("approve K --up-to 2") == refused_as_unread("item 1 (k/a), item 2 (k/b)")
  })
}

test "whatever cuts a search short, no item is approved that its report didn't show"
    with scenarios {
  run_as_written()  // Other tests try these commands with damaged input.
  set_time_limit(300s)
  with_reply_flagged(() => {
    if each(false, true) { run_all(["repeat --series b"]) }
    command = each("trace K", "erase K", "repeat")
    printed = simulate(() => tool("{command} --series b")).stdout
    _ = tool("approve K --up-to 4")
    if explained()[3].starts_with("4. mail/a.pdf: approved") {
      expect printed.contains("4. mail/a.pdf: proposed for erasure")
    }
  })
}
