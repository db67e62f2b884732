// What the commands print, and the command lines and lists that are refused.
import server/scenarios { CommandResult, read_file, run_command, write_file }
import ../main {
  backup, headings, new_list, outcome, refused, tool, with_backups, with_backups_in_2027,
}
import ./samples { three_days }

test "a trace lists the files for review, and the report repeats it" with scenarios {
  with_backups(three_days, () => {
    traced = tool("trace K k/17/ --series b")
    expect traced.exit_code == 0
    expect traced.stdout.contains("Searched: /here/b, with 3 snapshots from day1 to day3\n")
    expect headings(traced.stdout) == [
      "1. k/17/contract: proposed for erasure",
      "2. k/17/contract: proposed for erasure",
      "3. k/17/invoice: proposed for erasure",
      "4. inbox/scan.pdf: proposed for erasure",
      "5. mail: flagged for review",
    ]

    expect traced.stderr == new_list
    expect tool("report K") == CommandResult { stdout: traced.stdout }
    expect outcome("trace K --series b") == (0, "K: 4 proposed for erasure; 1 flagged for review")
    expect tool("report").stdout == "K: 4 proposed for erasure; 1 flagged for review\n"
  })
}

test "a tree is marked, traced and reviewed, and a repeat skips it, with no file removed"
    with scenarios {
  files: List<Text> = [
    "b/kunden/17/brief.pdf letter",
    "b/kunden/17/rechnungen/a.pdf invoice",
    "b/mail/anhang.pdf letter",
  ]

  with_backups_in_2027(files, () => {
    before = backup()
    expect tool("retain */rechnungen --reason HGB --years 10") == CommandResult { stderr: new_list }
    expect tool("trace K kunden/71 --tree b")
      == refused("no file was found at or below kunden/71 in any snapshot")
    expect tool("trace K kunden/17 --tree b").exit_code == 0
    totals = "K: 1 proposed for erasure; 1 kept by the reviewer; 1 retained\n"
    for (command, stdout) in [
      ("decide K keep 1 3", "K: 2 kept by the reviewer; 1 retained\n"),
      ("decide K undecided 1", totals[..]),
      ("repeat --tree b", "K: skipped, since it has never been erased\n"),
      ("release */rechnungen", ""),
      ("report", totals[..]),
    ] {
      expect tool(command) == CommandResult { stdout }
    }

    expect backup() == before
  })
}

test "mistakes on the command line are refused" with scenarios {
  with_backups(three_days, () => {
    expect tool("report")
      == refused("--list names no standing list. The first `trace` or `retain` starts one")
    expect tool("retain x --reason HGB").exit_code == 0
    expect tool("trace K k/1 --series b")
      == refused("no file was found at or below k/1 in any snapshot")
    expect tool("trace K --series b") == refused("a new request needs at least one known path")
    expect tool("report K") == refused("the standing list has no request named K")
    expect tool("trace K ../x --series b").stderr.contains("has to be a path below")
    expect tool("trace K k").stderr.contains("name the folders to search")
    expect tool("trace K k --series b --series b").stderr.contains("would be searched twice")
    expect run_command("--list b/list trace K k --series b").stderr.contains("has to be outside")
  })
}

test "a damaged list is refused and left as it is" with scenarios {
  with_backups(three_days, () => {
    expect tool("trace K k/17 --series b").exit_code == 0
    saved = read_file("list/list.json") else panic("it was saved")
    damaged = each(
      saved.first_bytes(99),
      saved.replace(`"hard_link":0`, `"hard_link":3`),
      saved.replace(`"items":[0,3]`, `"items":[0,5]`),
    )
    write_file("list/list.json", damaged)
    expect tool("trace K k/17 --series b").stderr.contains("the standing list is damaged")
    expect read_file("list/list.json") == damaged
  })
}
