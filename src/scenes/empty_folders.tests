// --remove-empty-folders: what goes, what user.retention keeps, and what an interruption leaves.
import file_details
import io
import server/scenarios { CommandResult, main_host, run_command, start_command }
import ../backups { at, give_away, make_files, mark_folder, without }
import ../main {
  add_to_backup, backup, headings, ignore_modes, is_on_disk, most_operations, on_disk, outcome,
  restore, run_all, run_while, saved_request, tool, with_backups, with_backups_in_2027,
}

const with_folders = "--remove-empty-folders"
const erase_with_folders = "erase K --series b {with_folders}"

// Returns the exit code and the last two lines of a command with --remove-empty-folders.
fn swept(arguments: Str) -> (Int, Text) {
  result = tool("{arguments} {with_folders}")
  (result.exit_code, result.stdout.lines().last_items(2).join("\n"))
}

fn names_in_backup() -> List<Text> { backup().map(line => copy line.cut(' ').0) }

test "one request is followed until its folders are gone" with scenarios {
  photo = "b/d1/kunden/Meier/fotos/2025/b.jpg photo"
  files: List<Text> = [
    "b/d1/kunden/Meier/briefe/a.pdf letter",
    photo,
    "b/d1/inbox/scan.pdf letter",
    "b/d2/kunden/Meier/briefe/a.pdf letter",
    "b/d2/kunden/Meier/notiz.txt note",
    "b/d2/kunden/Meier2/x.pdf a stranger",
  ]

  with_backups(files, () => {
    before = backup()
    expect tool("trace K kunden/Meier --series b").exit_code == 0
    expect tool("decide K erase 1-2 4")
      == CommandResult { stdout: "K: 1 proposed for erasure; 3 approved, not yet removed\n" }
    expect outcome("erase K --series b") == (1, "K: 1 proposed for erasure; 3 fully removed")
    expect tool("repeat --series b {with_folders}") == CommandResult {
      exit_code: 1,
      stdout: "K: 1 proposed for erasure; 3 fully removed\n5 empty folders removed\n",
    }

    expect tool("approve K --up-to 4")
      == CommandResult { stdout: "K: 1 approved, not yet removed; 3 fully removed\n" }
    expect tool("repeat --series b {with_folders}")
      == CommandResult { stdout: "K: 4 fully removed\n1 empty folder removed\n" }
    left: List<Text> = [
      "d1", "d1/inbox", "d1/kunden", "d2", "d2/kunden", "d2/kunden/Meier2",
      "d2/kunden/Meier2/x.pdf",
    ]
    expect names_in_backup() == left
    expect backup().all(line => before.has(line))
    expect not tool("report K").stdout.contains("empty folder")

    on_disk(() => {
      file_details.chmod("b/d1/kunden", 0o755)
      make_files([photo])
    })

    expect tool("repeat --series b {with_folders}")
      == CommandResult { stdout: "K: 4 fully removed\n3 empty folders removed\n" }
    expect names_in_backup() == left
  })
}

test "a folder that was already empty goes too, and a neighbor with a longer name stays"
    with scenarios {
  files: List<Text> = ["b/d/kunden/17/briefe/a.pdf one", "b/d/kunden/17/alt/", "b/d/kunden/170/"]
  with_backups(files, () => {
    run_all(["trace K kunden/17 --series b", "approve K --up-to 1"])
    expect swept("erase K --series b") == (0, "K: 1 fully removed\n3 empty folders removed")
    expect names_in_backup() == ["d", "d/kunden", "d/kunden/170"]
    expect swept("repeat --series b") == (0, "K: 1 fully removed\n0 empty folders removed")
  })
}

test "a symbolic link keeps its folder, and the empty folder that it leads to stays"
    with scenarios {
  files: List<Text> = [
    "b/kunden/17/briefe/a.pdf one",
    "b/kunden/17/verweis/leer -> ../../../../outside",
    "outside/",
  ]

  with_backups(files, () => {
    before = backup()
    run_all(["trace K kunden/17 --tree b", "decide K erase 1", "decide K keep 2"])
    expect swept("erase K --tree b")
      == (0, "K: 1 kept by the reviewer; 1 fully removed\n1 empty folder removed")
    expect backup() == without(before, ["kunden/17/briefe", "kunden/17/briefe/a.pdf"])
    expect is_on_disk("outside")
  })
}

test "only erase and repeat take --remove-empty-folders, and the list doesn't remember it"
    with scenarios {
  with_backups(["b/day1/k/a one"], () => {
    run_all(["trace K k --series b", "approve K --up-to 1"])
    for command in [
      "trace K --series b",
      "report",
      "decide K keep 1",
      "approve K --up-to 1",
      "retain k --reason AO",
      "release k",
      "due",
    ] {
      refusal = tool("{command} {with_folders}")
      expect refusal.exit_code == 2 and refusal.stderr.contains(with_folders)
    }

    expect tool("erase K {with_folders}").stderr.contains("name the folders to search")
    expect swept("erase K --series b") == (0, "K: 1 fully removed\n1 empty folder removed")
    restore(["b/day1/k/a one"])
    expect tool("repeat --series b") == CommandResult { stdout: "K: 1 fully removed\n" }
    expect names_in_backup() == ["day1", "day1/k"]
  })
}

test "an empty folder that can't be removed is named, and the run goes on" with scenarios {
  files: List<Text> = ["b/day1/k/a/x/", "b/day1/k/a/y/", "b/day1/k/b/", "b/day2/k/file one"]
  with_backups(files + ["export = b/day2/k/file"], () => {
    on_disk(() => give_away("b/day1/k/a"))
    before = backup()
    run_all(["trace K k --series b", "approve K --up-to 1"])
    expect tool("erase K --series b").exit_code == 3
    expect tool("repeat --series b {with_folders}") == CommandResult {
      exit_code: 1,
      stdout: "K: 1 still named outside the searched folders\n2 empty folders removed\n",
      stderr: ["x", "y"]
        .map(name => "folder not removed: /here/b/day1/k/a/{name}: access is denied\n")
        .join(""),
    }

    expect backup() == without(before, ["day1/k/b", "day2/k", "day2/k/file"])
  })
}

test "a folder that can't be unlocked changes no exit code while nothing in it is empty"
    with scenarios {
  with_backups(["b/day1/k/bills/a one", "b/day2/k/b two", "export = b/day2/k/b"], () => {
    on_disk(() => give_away("b/day1/k"))
    run_all(["retain k/bills --reason AO", "trace K k --series b", "approve K --up-to 2"])
    expect swept("erase K --series b")
      == (3, "K: 1 retained; 1 still named outside the searched folders\n1 empty folder removed")
  })
}

test "a folder that can't be read stays, and an incomplete search still removes the others"
    with scenarios {
  with_backups(["b/day1/k/closed/", "b/day1/k/open/a one"], () => {
    run_all(["trace K k --series b", "approve K --up-to 1"])
    on_disk(() => file_details.chmod("b/day1/k/closed", 0))
    erased = tool("erase K --series b {with_folders}")
    gap = "/here/b/day1/k/closed: access is denied\n"
    expect erased.stderr == "not searched: {gap}not searched for empty folders: {gap}"
    expect erased.exit_code == 1 and erased.stdout.ends_with("\n1 empty folder removed\n")
    on_disk(() => file_details.chmod("b/day1/k/closed", 0o555))
    expect names_in_backup() == ["day1", "day1/k", "day1/k/closed"]
  })
}

// Drawn trees, for three requests. Each place has one of these, unless it's below a file or a link.
type Filling = nothing | folder | file | link

const places: List<Text> = [
  "b/series/day1/k/17/a",
  "b/series/day1/k/17/a/deep/er",
  "b/series/day1/k/17/b",
  "b/series/day1/k/170/a",
  "b/series/day1/k/18/a",
  "b/series/day1/x/k/17",
  "b/series/day2/k",
  "b/series/day2/k/17",
  "b/series/day2/k/17/a/deep",
  "b/series/day2/k/18",
  "b/tree/k/17/b",
  "b/tree/k/18/a",
]

// Each request has a file in day0, so that its known paths are accepted.
fn drawn_tree(fillings: [Filling; 12]) -> List<Text> {
  var lines: List<Text> = [
    "b/series/day0/k/17/a/first one",
    "b/series/day0/k/18/first two",
    "b/tree/",
  ]
  var ends = List<Text>()
  for position, place in places {
    if ends.any(end => place.starts_with("{end}/")) { continue }
    match fillings[position] {
      :nothing => {}
      :folder => lines.push("{place}/")
      :file => lines.push("{place} {position % 3}")
      :link => lines.push("{place} -> {"../".repeat(place.count("/") - 1)}series/day1/x")
    }

    if fillings[position] is :file | :link { ends.push(place) }
  }

  lines
}

// Returns the names below `top`, each with whether it's a folder.
fn names_below(top: Str) -> List<(Text, Bool)> {
  on_disk(() => io.walk(at(top), _ => true).map(entry => {
    (copy entry.name, file_details.metadata(entry.path, false)?.kind == :folder)
  }))
}

// A folder goes if it's at or below a known path, and holds nothing but folders.
fn folders_to_go(left: [(Text, Bool)], known: [Text]) -> List<Text> {
  left.filter_map(((name, is_folder)) => {
    parts = name.split('/').list()
    in_snapshot = parts[min(if parts[0] == "tree" { 1 } else { 2 }, parts.size)..].join("/")
    is_known = known.any(path => "{in_snapshot}/".starts_with("{path}/"))
    holds_more = left.any(other => other.0.starts_with("{name}/") and not other.1)
    if is_folder and is_known and not holds_more { copy name } else { none }
  })
}

// b is erased with the option, and its twin c without.
test "--remove-empty-folders takes just those of the run's requests, and changes nothing else" (
  fillings: [Filling; 12],
  approved: u8,
  is_repeat: Bool,
  is_l_standing: Bool,
) with scenarios {
  set_time_limit(120s)
  files = drawn_tree(fillings)
  with_backups(files + files.map(line => "c{line[1..]}"), () => {
    var results = List<CommandResult>(), reports = List<List<Text>>()
    before = backup()
    for (top, option) in [("b", " {with_folders}"), ("c", "")] {
      (list, areas) = ("--list {top}-list", "--series {top}/series --tree {top}/tree")
      traced = run_command("{list} trace K k/17 k/17/a {areas}")
      for command in [
        "approve K --up-to {Int(approved) % headings(traced.stdout).size + 1}",
        "trace L k/18 {areas}",
        "approve L --up-to 1",
        "{if is_l_standing { "erase" } else { "trace" }} L {areas}",
        "erase K --tree {top}/tree",
      ] {
        expect run_command("{list} {command}").exit_code < 2
      }

      results.push(
        run_command("{list} {if is_repeat { "repeat" } else { "erase K" }} {areas}{option}")
      )
      reports.push(
        ["K", "L"].flat_map(name => headings(run_command("{list} report {name}").stdout))
      )
    }

    left = names_below("c")
    gone =
      folders_to_go(left, if is_repeat and is_l_standing { ["k/17", "k/18"] } else { ["k/17"] })
    expect names_below("b") == left.filter(name => not gone.has(name.0))
    expect backup().all(line => before.has(line))
    expect reports[0] == reports[1]
    expect (results[0].exit_code, results[0].stderr) == (results[1].exit_code, "")
    expect results[0].stdout.lines().last_items(2)
      == [results[1].stdout.lines().last() else "", "{gone.size.with_noun("empty folder")} removed"]
  })
}

// Folders that are marked for retention

fn kept_line(folder: Str) -> Text { "empty folder kept for retention: /here/{folder}" }

test "a pattern keeps the folders above its files, but not an empty one" with scenarios {
  with_backups(["b/day1/k/bills/2025/a one", "b/day1/k/bills/2026/", "b/day1/k/court/"], () => {
    on_disk(() => mark_folder("b/day1/k/court", "Klage"))
    before = backup()
    run_all(["retain k/bills --reason AO", "trace K k --series b", "approve K --up-to 1"])
    expect swept("erase K --series b") == (0, "K: 1 retained\n1 empty folder removed")
    expect backup() == without(before, ["day1/k/bills/2026"])
  })
}

test "an empty folder stays while user.retention holds on it or above it" with scenarios {
  customer = "b/d1/kunden/17"
  inside = ["a.pdf one", "akte/belege/", "alt/", "rechnungen/"]
  with_backups_in_2027(inside.map(line => "{customer}/{line}"), () => {
    on_disk(() => {
      mark_folder("{customer}/akte", "Klage")
      mark_folder("{customer}/alt", "AO until 2020-12-31")
    })

    before = backup()
    run_all(["retain */rechnungen --reason AO", "trace K kunden/17 --series b"])
    run_all(["approve K --up-to 1"])
    erased = tool(erase_with_folders)
    expect erased.stdout.ends_with("K: 1 fully removed\n2 empty folders removed\n")
    expect (erased.exit_code, erased.stderr)
      == (0, "mark covers no file: */rechnungen\n{kept_line("{customer}/akte/belege")}\n")
    expect backup()
      == without(before, ["a.pdf", "alt", "rechnungen"].map(name => "d1/kunden/17/{name}"))
  })
}

test "a file that's restored to an empty folder with user.retention is retained" with scenarios {
  with_backups(["b/d1/k/a one", "b/d1/k/akte/"], () => {
    on_disk(() => mark_folder("b/d1/k/akte", "Klage"))
    run_all(["trace K k --series b", "approve K --up-to 1", erase_with_folders])
    add_to_backup(["b/d1/k/akte/b restored"])
    expect outcome("repeat --series b") == (0, "K: 1 retained; 1 fully removed")
  })
}

test "a kept folder changes no exit code, even where it couldn't have been removed" with scenarios {
  with_backups(["b/day1/k/a/held/", "b/day1/k/file one"], () => {
    on_disk(() => {
      mark_folder("b/day1/k/a/held", "Klage")
      give_away("b/day1/k/a")
    })

    run_all(["trace K k --series b", "approve K --up-to 1"])
    expect swept("erase K --series b") == (0, "K: 1 fully removed\n0 empty folders removed")
  })
}

// Folders that hold no file. The first is above the snapshots' tops, unless it's searched as a
// tree.
const bare_folders: List<Text> = [
  "b", "b/d1", "b/d1/k", "b/d1/k/17", "b/d1/k/17/a", "b/d1/k/17/a/deep", "b/d1/k/17/ab",
  "b/d2/k/17",
]

table Attribute | value: Str            | holds: Bool {
  endless       | "Klage"               | true
  last_day      | "AO until 2027-01-07" | true
  ended         | "AO until 2027-01-06" | false
}

type BareFolder = Int where 0 <= it < 8
type Attributes = List<(BareFolder, Attribute)> where 1 <= it.size <= 3

fn is_in(folder: Str, top: Str) -> Bool { "{folder}/".starts_with("{top}/") }

test "just the folders under an attribute that holds, and those above them, outlast an erasure" (
  drawn: Attributes,
  is_tree: Bool,
) with scenarios {
  set_time_limit(120s)
  files: List<Text> = ["b/d1/k/17/file one", "b/d2/k/17/file one"]
  with_backups_in_2027(bare_folders.map(path => "{path}/") + files, () => {
    (known, area) = if is_tree { ("d1/k/17 d2/k/17", "--tree b") } else { ("k/17", "--series b") }
    run_all(["trace K {known} {area}", "approve K --up-to {known.words().count()}"])
    run_all(["erase K {area}"])
    attributes = Map.of(drawn, ((position, attribute)) => (copy bare_folders[position], attribute))
    for path, attribute in attributes { on_disk(() => mark_folder(path, attribute.value)) }

    candidates = bare_folders[3..]
    held = candidates.filter(folder => attributes.any((path, attribute) => {
      attribute.holds and is_in(folder, path) and (is_tree or path != "b")
    }))

    gone = candidates.filter(folder => not held.any(other => is_in(other, folder)))
    empty = held.filter(folder => held.count(other => is_in(other, folder)) == 1)
    before = backup()
    repeated = tool("repeat {area} {with_folders}")
    expect backup() == without(before, gone.map(folder => copy folder[2..]))
    expect repeated.exit_code == 0
    expect repeated.stdout.ends_with("\n{gone.size.with_noun("empty folder")} removed\n")
    expect repeated.stderr.lines().map(line => copy line).sorted()
      == empty.map(folder => kept_line(folder)).sorted()
  })
}

test "an empty folder stays if it gets user.retention before its parent is unlocked"
    with scenarios {
  run_as_written()  // Other tests try these commands with damaged input.
  set_time_limit(300s)
  with_backups(["b/day1/k/file one", "b/day1/k/a/"], () => {
    run_all(["trace K k --series b"])
    marked = each("b/day1", "b/day1/k/a")
    (_, is_in_time) = run_while(erase_with_folders, each(1..=most_operations), _ => {
      if is_on_disk("list/unlocked.json") or not is_on_disk("b/day1/k/a") { return false }
      on_disk(() => mark_folder(marked, "Klage"))
      true
    }) else return

    if is_in_time { expect is_on_disk("b/day1/k/a") }
  })
}

// Interruptions

const customers_names: List<Text> = ["day1/k", "day1/k/a", "day1/k/a/file"]

// Calls `scene` with the backup as it should be in the end.
fn with_one_file_approved(scene: fn([Text])) {
  with_backups(["b/day1/k/a/file one", "b/day1/other/"], () => {
    run_all(["trace K k --series b", "approve K --up-to 1"])
    scene(without(backup(), customers_names))
  })
}

fn customers_names_left() -> Size { customers_names.count(path => is_on_disk("b/{path}")) }

test "after Ctrl-C, nothing goes but what's in the folder at hand" with scenarios {
  run_as_written()  // Other tests try these commands with damaged input.
  set_time_limit(300s)
  with_one_file_approved(expected => {
    (exit_code, left_then) = run_while(erase_with_folders, each(1..=most_operations), process => {
      left = customers_names_left()
      process.signal(:int)
      left
    }) else return

    expect without(backup(), customers_names) == expected and not is_on_disk("list/unlocked.json")
    expect customers_names_left() >= left_then - 1
    if left_then == 3 { expect is_on_disk("b/day1/k/a") }
    if exit_code == 0 { expect customers_names_left() == 0 }
    expect tool(erase_with_folders).exit_code == 0 and backup() == expected
  })
}

test "after a kill, a power cut or a failing disk, erasing again takes the folders too"
    with scenarios {
  set_time_limit(300s)
  with_one_file_approved(expected => {
    erased = simulate(() => tool(erase_with_folders))
    if erased.exit_code == 0 { expect customers_names_left() == 0 }

    // The file's removal is on record before any folder goes.
    if not is_on_disk("b/day1/k/a") { expect saved_request().items[0].removed_at() is not none }
    expect tool(erase_with_folders).exit_code == 0
    main_host().power_loss()
    main_host().start()
    expect backup() == expected
  })
}

test "a file or a link that's put in a folder's way during the erasure stays" with scenarios {
  run_as_written()  // Other tests try these commands with damaged input.
  set_time_limit(300s)
  with_backups(["b/day1/k/file one", "b/day1/k/a/", "b/day1/other/empty/"], () => {
    run_all(["trace K k --series b"])
    late = each("b/day1/k/a/late new", "b/day1/k/a new", "b/day1/k/a -> ../other")
    path = late.cut(' ').0
    _ = run_while(erase_with_folders, each(1..=most_operations), _ => on_disk(() => {
      ignore_modes()
      if path == "b/day1/k/a" { io.remove("b/day1/k/a") }
      make_files([late])
    })) else return

    expect on_disk(() => file_details.metadata(at(path), false)) is some(seen)
      and seen.kind is not :folder
    expect is_on_disk("b/day1/other/empty")
  })
}

test "two erasures at once, from two lists, remove the folders and restore the rest"
    with scenarios {
  run_as_written()  // Other tests try these commands with damaged input.
  set_time_limit(300s)
  with_one_file_approved(expected => {
    expect run_command("--list second trace L k --series b").exit_code == 0
    run_all(["erase K --series b"])
    (exit_code, _) = run_while(erase_with_folders, each(1..=most_operations), _ => {
      _ = start_command("--list second erase L --series b {with_folders}").wait_for_exit(10s)
    }) else return

    // A folder that vanishes under a search is a gap in it, but one that goes later is no error.
    is_complete = saved_request().last_search is some(search) and search.gaps.is_empty()
    expect exit_code == if is_complete { 0 } else { 1 }
    scenarios.wait(1m)
    expect backup() == expected
  })
}
