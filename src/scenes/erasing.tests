// What `erase` removes, and what `repeat` does after a restore.
import server/scenarios { CommandResult }
import ../backups { without }
import ../main { backup, outcome, restore, run_all, tool, with_backups }
import ./samples { proposed_names, review_three_days, three_days }

test "only what's approved is removed, and all else is as it was" with scenarios {
  with_backups(three_days, () => {
    before = backup()
    expect tool("trace K k/17 --series b").exit_code == 0
    expect outcome("erase K --series b") == (1, "K: 4 proposed for erasure; 1 flagged for review")
    expect backup() == before

    expect tool("approve K --up-to 5").exit_code == 0
    expect outcome("erase K --series b") == (1, "K: 1 flagged for review; 4 fully removed")
    expect backup() == without(before, proposed_names)

    expect tool("decide K erase 5").exit_code == 0
    expect outcome("erase K --series b") == (0, "K: 5 fully removed")
    expect backup() == without(before, proposed_names + ["day3/mail"])
  })
}

test "a symbolic link is removed itself, and what it leads to stays" with scenarios {
  with_backups(
    ["b/day1/other/a one", "b/day1/k/link -> ../other", "b/day2/k -> ../day1/other"],
    () => {
      before = backup()
      expect tool("trace K k --series b").exit_code == 0
        and tool("approve K --up-to 2").exit_code == 0
      expect outcome("erase K --series b") == (0, "K: 2 fully removed")
      expect backup() == without(before, ["day1/k/link", "day2/k"])
    },
  )
}

test "after a restore, the same files are erased again and the same are kept" with scenarios {
  with_backups(three_days, () => {
    review_three_days()
    expect tool("trace L k/18 --series b").exit_code == 0
      and tool("approve L --up-to 1").exit_code == 0
    expect tool("erase K --series b").exit_code == 0

    restore(three_days)
    before = backup()
    expect tool("repeat --series b") == CommandResult {
      stdout: "K: 1 kept by the reviewer; 4 fully removed\nL: skipped, since it has never been erased\n",
    }

    expect backup() == without(before, proposed_names)
  })
}

test "a repeat needs no hard links, and leaves anything new for review" with scenarios {
  with_backups(three_days, () => {
    review_three_days()
    expect tool("erase K --series b").exit_code == 0

    restore([
      "b/live/inbox/scan.pdf stranger",
      "b/live/k/17/contract signed",
      "b/live/k/17/invoice total",
      "b/live/k/17/new order",
      "b/live/moved total",
    ])

    before = backup()
    expect outcome("repeat --series b")
      == (
        1,
        "K: 1 proposed for erasure; 2 flagged for review; 1 kept by the reviewer; 4 fully removed",
      )
    expect backup() == without(before, ["live/k/17/contract", "live/k/17/invoice"])
  })
}

test "a repeat in a single tree honors a new mark, and two requests for one file" with scenarios {
  with_backups(three_days, () => {
    review_three_days()
    run_all(["trace L mail --series b", "decide L erase 1-2"])
    run_all(["erase L --series b", "erase K --series b"])
    restore(three_days)
    before = backup()
    expect tool("retain k/17/invoice --reason HGB").exit_code == 0
    expect tool("repeat --tree b/day3").stderr == ""
    expect backup() == without(before, ["day3/k/17/contract", "day3/mail"])
  })
}
