// Standing lists that earlier releases wrote.
import io
import server/scenarios { CommandResult, write_file }
import ../backups { mark_file }
import ../main {
  explained, on_disk, outcome, retention_lines, run_all, tool, with_backups, with_backups_in_2027,
}
import ./samples { copied_scan, rotate, rotating }

fn put_list(saved: [u8]) {
  on_disk(() => io.make_folders("list"))
  write_file("list/list.json", saved)
}

// The release before ties wrote this for `copied_scan`, after `decide K erase 3` and `erase K`.
const list_without_ties: [u8] = embed "golden/list-without-ties.json"

test "an older list is put right at its next search, though the link is gone" with scenarios {
  with_backups(copied_scan.filter(line => not line.contains("anhang")), () => {
    put_list(list_without_ties)
    expect outcome("report K")
      == (0, "K: 1 proposed for erasure; 1 flagged for review; 1 still there under another name")
    expect tool("trace K --series b").exit_code == 0
    expect explained()[1] == "2. inbox/scan.pdf: proposed for erasure, a hard link of item 3"
    expect explained()[3]
      == "4. inbox/scan.pdf: proposed for erasure, the version just before or after item 2"
  })
}

// The release that kept moves by request and snapshot wrote this for `rotating`, after
// `decide K erase 1` and `erase K`.
const list_with_a_move: [u8] = embed "golden/list-with-a-move.json"

test "an older list's move counts for every request, and under new names" with scenarios {
  with_backups([rotating[0], rotating[2], "b/weekly.0/kunden/18/b.pdf mine"], () => {
    put_list(list_with_a_move)
    if each(false, true) { rotate() }
    expect tool("trace K --series b").exit_code == 0
    expect explained()[2]
      == "3. inbox/scan.pdf: flagged for review, has the name of item 2, but may be another document"
    run_all(["trace L kunden/18 --series b", "decide L erase 2"])
    expect outcome("trace L --series b")
      == (0, "L: 1 proposed for erasure; 1 flagged for review; 1 approved, not yet removed")
  })
}

// The release before periods wrote this, after `retain k/a`, `trace K k` and `approve K`.
const list_without_periods: [u8] = embed "golden/list-without-periods.json"

test "an older list's marks have no end, and a search gives an attribute its last day"
    with scenarios {
  with_backups_in_2027(["b/day1/k/a one", "b/day1/k/b two"], () => {
    on_disk(() => mark_file("b/day1/k/b", "HGB until 2020-12-31"))
    put_list(list_without_periods)
    expect tool("report").stdout == "Marked for retention: k/a (AO)\nK: 2 retained\n"
    expect tool("due --on 9999-12-31") == CommandResult {}
    expect outcome("erase K --series b") == (1, "K: 1 proposed for erasure; 1 retained")
    expect retention_lines() == ["marked for retention: AO", "retention ended on 2020-12-31: HGB"]
  })
}
