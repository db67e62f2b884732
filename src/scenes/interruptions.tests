// An erasure that's killed or stopped, or that meets a change while it runs.
import io
import server/scenarios { main_host, run_command, start_command }
import ../backups { make_files, without }
import ../main {
  backup, erase_until, erase_while, headings, ignore_modes, is_on_disk, most_operations, move_away,
  on_disk, outcome, run_all, saved_request, tool, with_backups,
}

// One file in two snapshots, and another that also has a name outside.
const two_days: List<Text> = [
  "b/day1/k/a one",
  "b/day1/k/b shared",
  "b/day1/k/bill total",
  "b/day2/k/a = b/day1/k/a",
  "b/day2/other two",
  "export = b/day1/k/b",
]

const two_days_erased = "K: 1 retained; 1 still named outside the searched folders; 1 fully removed"

// Calls `scene` with the backup as it should be in the end.
fn with_two_days_approved(scene: fn([Text])) {
  with_backups(two_days, () => {
    for command in ["retain k/bill --reason HGB", "trace K k --series b", "approve K --up-to 3"] {
      expect tool(command).exit_code == 0
    }

    scene(without(backup(), ["day1/k/a", "day1/k/b", "day2/k/a"]))
  })
}

// If the last erasure removed k/a but couldn't save that, the next can't tell where it went.
fn expect_erasure_finishes() {
  is_gone = not is_on_disk("b/day1/k/a") and not is_on_disk("b/day2/k/a")

  // This runs no command, since a simulation may cut the power after one and so undo the last save.
  is_unsaved = is_gone and saved_request().items[0].whereabouts.presence is not none
  status = if is_unsaved { "no longer found" } else { "fully removed" }
  expect outcome("erase K --series b") == (3, two_days_erased.replace("fully removed", status))
}

test "after a kill, a power cut or a failing disk, erasing again finishes the job" with scenarios {
  set_time_limit(300s)
  with_two_days_approved(expected => {
    _ = simulate(() => tool("erase K --series b"))
    report = tool("report K").stdout
    if report.contains("k/a: fully removed") {
      expect not is_on_disk("b/day1/k/a") and not is_on_disk("b/day2/k/a")
    }

    expect not report.contains("k/b: fully removed")
    expect_erasure_finishes()
    main_host().power_loss()
    main_host().start()
    expect backup() == expected
  })
}

test "Ctrl-C leaves no folder unlocked" with scenarios {
  set_time_limit(300s)
  with_two_days_approved(expected => {
    _ = erase_while(each(1..=most_operations), process => process.signal(:int))
    expect without(backup(), ["day1/k/a", "day1/k/b", "day2/k/a"]) == expected
    expect_erasure_finishes()
  })
}

test "a link that's made during the erasure is noticed" with scenarios {
  set_time_limit(300s)
  with_two_days_approved(_ => {
    _ = erase_while(each(1..=most_operations), _ => {
      if is_on_disk("b/day2/k/a") { on_disk(() => make_files(["late = b/day2/k/a"])) }
    })

    // The link has to be remembered even if the snapshot then expires.
    if each(false, true) {
      ignore_modes()
      on_disk(() => io.remove_tree("b/day2"))
    }

    expect tool("erase K --series b").stdout.contains("k/a: fully removed")
      == not is_on_disk("late")
  })
}

test "a snapshot that's moved away during the erasure keeps its file from being called removed"
    with scenarios {
  set_time_limit(300s)
  with_two_days_approved(_ => {
    _ = erase_while(each(1..=most_operations), _ => move_away("b/day2"))

    expect tool("erase K --series b").stdout.contains("k/a: fully removed")
      == not is_on_disk("archive/k/a")
  })
}

test "a snapshot that's moved after a killed erasure has its files no longer found" with scenarios {
  with_backups(["b/day1/kunden/17/a one", "b/day2/kunden/17/b two"], () => {
    run_all(["trace K kunden/17 --series b", "approve K --up-to 2"])
    erase_until("b/day1/kunden/17/a")
    move_away("b/day2")
    erased = tool("erase K --series b")
    expect erased.exit_code == 0 and is_on_disk("archive/kunden/17/b")
    expect headings(erased.stdout)[1] == "2. kunden/17/b: no longer found"
    expect not erased.stdout.contains("removed")
  })
}

test "wherever an erasure is killed, a file that's then moved away isn't called removed"
    with scenarios {
  run_as_written()  // Other tests try these commands with damaged input.
  set_time_limit(300s)
  with_backups(["b/day1/k/a one", "b/day2/k/a one", "b/day2/k/b two"], () => {
    run_all(["trace K k --series b", "approve K --up-to 2"])
    _ = erase_while(each(1..=most_operations), process => process.signal(:kill)) else return
    move_away("b/day2")
    shown = headings(tool("erase K --series b").stdout)
    if is_on_disk("archive/k/a") { expect shown[0] == "1. k/a: no longer found" }
    if is_on_disk("archive/k/b") { expect shown[1] == "2. k/b: no longer found" }
  })
}

test "two erasures at once, from one list or two, leave each folder as it was" with scenarios {
  set_time_limit(300s)
  with_two_days_approved(expected => {
    for command in ["trace L k/a --series b", "approve L --up-to 1"] {
      expect run_command("--list second {command}").exit_code == 0
    }

    other = each("--list list erase K --series b", "--list second erase L --series b")
    _ = erase_while(each(1..=most_operations), _ => { _ = start_command(other).wait_for_exit(10s) })
    scenarios.wait(1m)
    expect backup() == expected
  })
}

test "a mark that's made during an erasure isn't lost" with scenarios {
  run_as_written()  // Other tests try these commands with damaged input.
  set_time_limit(300s)
  with_two_days_approved(_ => {
    _ = erase_while(each(1..=most_operations), _ => {
      _ = start_command("--list list retain other --reason AO").wait_for_exit(10s)
    }) else return

    scenarios.wait(1m)
    expect tool("report").stdout.lines()[1..]
      == ["Marked for retention: other (AO)", two_days_erased]
  })
}
