// What the report says of an erased item, and above all when it's "fully removed".
import file_details
import io
import server/scenarios
import ../backups { at, give_away, make_files, set_modified }
import ../main {
  Listed, headings, ignore_modes, is_on_disk, listed_items, move_away, on_disk, outcome, restore,
  run_all, tool, with_backups,
}
import ./samples { Stored, files_at, review_three_days, three_days }

test "a file with a name outside isn't called fully removed until that's gone too" with scenarios {
  with_backups(three_days, () => {
    review_three_days()
    on_disk(() => make_files(["export/bill = b/day2/k/17/invoice"]))
    for _ in 0..2 {
      expect outcome("erase K --series b")
        == (
          3,
          "K: 1 kept by the reviewer; 1 still named outside the searched folders; 3 fully removed",
        )
    }

    expect tool("trace K --series b --tree export").stdout.contains("6. bill: flagged for review")
    expect tool("decide K erase 6").exit_code == 0
    expect outcome("erase K --series b --tree export")
      == (0, "K: 1 kept by the reviewer; 5 fully removed")
  })
}

test "a search of a series doesn't confirm that a name beside its snapshots is gone"
    with scenarios {
  with_backups(["b/day1/k one", "b/stray = b/day1/k"], () => {
    run_all(["trace K k --series b", "approve K --up-to 1"])
    expect tool("erase K --series b").exit_code == 3
    run_all(["trace K --tree b", "decide K erase 2"])
    expect outcome("erase K --series b") == (1, "K: 2 not confirmed gone")
    expect tool("report K").stdout.contains("last seen in a search of /here/b, as a single tree\n")
    expect outcome("erase K --tree b") == (0, "K: 2 fully removed")
  })
}

test "a file that's kept under one name isn't called fully removed under another" with scenarios {
  with_backups(three_days, () => {
    review_three_days()
    expect tool("decide K keep 4").exit_code == 0
    expect headings(tool("erase K --series b").stdout)[0]
      == "1. k/17/contract: still there under another name"
  })
}

test "another name doesn't hide a copy in a series that wasn't searched" with scenarios {
  with_backups(["b/day1/k one", "b/day1/z = b/day1/k", "m/jan/k one"], () => {
    run_all(["trace K k --series b --series m", "decide K keep 2", "approve K --up-to 2"])
    if each(false, true) { on_disk(() => make_files(["export = b/day1/k"])) }
    expect outcome("erase K --series b") == (1, "K: 1 kept by the reviewer; 1 not confirmed gone")
    expect tool("report K").stdout.contains("last seen in a search of /here/m\n")
  })
}

test "a file that outlasted its erasure and was moved away isn't called removed" with scenarios {
  with_backups(["b/day1/k one", "b/day2/other two"], () => {
    run_all(["trace K k --series b", "approve K --up-to 1"])
    if each(false, true) {
      run_all(["erase K --series b"])
      restore(["b/day1/k one", "b/day2/other two"])
      expect outcome("trace K --series b") == (0, "K: 1 approved, not yet removed")
    } else {
      on_disk(() => give_away("b/day1"))
      expect outcome("erase K --series b") == (1, "K: 1 approved, not yet removed")
    }

    move_away("b/day1")
    expect outcome("erase K --series b") == (0, "K: 1 no longer found")
    expect tool("report K").stdout.contains("in none of the searched snapshots\n")
  })
}

test "a new backup doesn't stand in for a copy that was moved away" with scenarios {
  with_backups(["b/day1/k one", "b/day2/k one"], () => {
    run_all(["trace K k --series b", "approve K --up-to 1"])
    move_away("b/day2")
    on_disk(() => make_files(["b/{each("day2", "day3")}/k one"]))
    expect outcome("erase K --series b") == (0, "K: 1 no longer found")
    report = tool("report K").stdout
    expect report.contains("removed from the searched folders at ")
    expect report.count(" went missing, and may still exist elsewhere\n") == 1
  })
}

test "a file that's restored before its erasure is still called fully removed" with scenarios {
  with_backups(three_days, () => {
    review_three_days()
    if each(false, true) {
      restore(["b/day1/other two"])
      expect outcome("erase K --series b") == (0, "K: 1 kept by the reviewer; 4 no longer found")
    }

    restore(three_days)
    expect outcome("erase K --series b") == (0, "K: 1 kept by the reviewer; 4 fully removed")
  })
}

// test/identity.py has the cases for a disk that keeps birth times.
test "on a disk that keeps no birth times, a touched file confirms nothing" with scenarios {
  with_backups(["b/d1/k one", "live/k = b/d1/k"], () => {
    run_all(["trace K k --series b", "approve K --up-to 1"])
    expect tool("erase K --series b").exit_code == 3
    on_disk(() => set_modified("live/k", "2015-06-01T12:00:00Z"))
    expect outcome("erase K --series b --tree live")
      == (3, "K: 1 still named outside the searched folders")
  })
}

// Drawn searches

// Erasures that each search other folders, and remove all that they find for the request.
table Scope | options: Str            | tops: Str {
  series    | "--series b"            | "b/day1 b/day2"
  whole     | "--tree b"              | "b"
  one_day   | "--tree b/day2"         | "b/day2"
  monthly   | "--series m"            | "m/jan"
  both      | "--series b --series m" | "b/day1 b/day2 m/jan"
  mixed     | "--tree b --series m"   | "b m/jan"
}

type Scopes = List<Scope> where 3 <= it.size <= 6

const scattered: List<Text> = [
  "b/day1/k", "b/day2/k", "b/day2/scan", "b/stray", "b/lost+found/7", "m/jan/k",
]

// Returns the inodes of the files that a search of this scope finds for an item.
fn Scope.files_of(self, item: Listed) -> List<Int> {
  @tops.words().filter_map(top => {
    metadata = try on_disk(() => file_details.metadata(at("{top}/{item.0}"), false))
    if metadata.size == item.1 { metadata.inode } else { none }
  })
}

fn has_a_name(inode: Int) -> Bool {
  on_disk(() => io
    .walk(".", _ => true)
    .any(entry => { file_details.metadata(entry.path, false)?.inode == inode }))
}

test "whichever folders are searched, no file that has a name is called gone" (
  files: [Stored; 5],
  scopes: Scopes,
) with scenarios {
  set_time_limit(120s)
  with_backups(files_at(scattered, [Stored.x1] + files[..]), () => {
    run_all(["trace K k --series b"])
    var found = Map.of(listed_items(), ((item, _)) => (item, Scope.series.files_of(item)))
    for scope in scopes {
      run_all(["decide K erase 1-{found.size}", "trace K {scope.options}"])
      for (item, _) in listed_items() { found.get_or_insert(item, []).append(scope.files_of(item)) }
      expect tool("erase K {scope.options}").stderr == ""
      for (item, status) in listed_items() {
        if status is "fully removed" | "no longer found" {
          expect not (found.get(item) else []).any(inode => has_a_name(inode))
        }
      }
    }
  })
}

// Drawn moves and expiries

// Each of three snapshots has k/0 and k/1. A snapshot that's moved twice is back in the series.
type Event = erase(item: u8) | move(Day) | expire(Day)
type Day = Int where 0 <= it <= 2
type Events = List<Event> where 4 <= it.size <= 8

fn name_at(position: Int) -> Text { "day{position / 2}/k/{position % 2}" }

fn files_left(files: [Stored; 6]) -> Set<Stored> {
  var left = Set<Stored>()
  for position, file in files {
    if is_on_disk("b/{name_at(position)}") or is_on_disk(name_at(position)) { left.add(file) }
  }

  left
}

test "an item is fully removed just if erasures took the last name of each of its files" (
  files: [Stored; 6],
  events: Events,
) with scenarios {
  set_time_limit(120s)
  paths = List.filled_by(6, position => "b/{name_at(position)}")
  with_backups(files_at(paths, files) + ["b/day3/other"], () => {
    run_all(["trace K k --series b"])
    ignore_modes()
    var files_of = Map<Listed, Set<Stored>>(), erased = Set<Stored>(), has_expired = false
    for position, file in files {
      files_of.get_or_insert(("k/{position % 2}", file.size), Set()).add(file)
    }

    for event in events + [Event.erase(0)] {
      match event {
        :erase(item) => {
          before = files_left(files)
          run_all(["decide K erase {Int(item) % files_of.size + 1}"])
          (exit_code, summary) = outcome("erase K --series b")
          is_open = summary.contains("proposed")
          expect exit_code == if is_open { 1 } else if summary.contains("outside") { 3 } else { 0 }
          erased.add_all(before.difference(files_left(files)))
        }
        :move(day) => if is_on_disk("day{day}") {
          move_away("day{day}", "b/day{day}")
        } else if is_on_disk("b/day{day}") {
          move_away("b/day{day}", "day{day}")
        }
        :expire(day) => {
          on_disk(() => io.remove_tree(at("b/day{day}")))
          has_expired = true
        }
      }

      for (item, status) in listed_items() {
        is_erased = erased.has_all(files_of.get(item) else panic("no other item is traced"))
        if status == "fully removed" { expect is_erased }
        if is_erased and not has_expired { expect status == "fully removed" }
      }
    }
  })
}
