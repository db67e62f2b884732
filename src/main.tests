// Helpers that run the real main on a simulated machine. The tests that use them are in scenes/,
// with a file for each subject.
import file_details
import sim
import time
import server/scenarios { CommandResult, main_host, run_command, start_command }
import ./backups { at, make_files, picture, seal, without }
import ./standing_list
import ./scenes/samples { Stored, files_at }

// Setting the scene

pub fn on_disk<R>(f: fn() -> R fails io.Error) -> R {
  main_host().run_function(() => f() catch e { panic("{e}") })
}

pub fn with_backups(files: List<Text>, scene: fn()) {
  scenarios.run(main, autostart: false, () => {
    on_disk(() => {
      make_files(files)
      seal("b")
    })

    scene()
  })
}

pub fn set_clock(timestamp: Str) {
  scenarios.move_clock((time.parse(timestamp) else panic("it's in RFC 3339")) - Clock.now())
}

pub fn with_backups_in_2027(files: List<Text>, scene: fn()) {
  with_backups(files, () => {
    set_clock("2027-01-07T12:00:00Z")
    scene()
  })
}

// Running the tool

pub fn tool(arguments: Str) -> CommandResult { run_command("--list list {arguments}") }

// Returns the exit code and the report's last line.
pub fn outcome(arguments: Str) -> (Int, Text) {
  result = tool(arguments)
  (result.exit_code, result.stdout.lines().last() else result.stderr)
}

// Runs a command while `path` can't be read.
pub fn outcome_without(path: Str, arguments: Str) -> (Int, Text) {
  on_disk(() => file_details.chmod(at(path), 0))
  result = outcome(arguments)
  on_disk(() => file_details.chmod(at(path), 0o555))
  result
}

pub fn run_all(commands: List<Text>) {
  for command in commands { expect tool(command).exit_code < 2 }
}

pub const new_list = "started a new standing list, with no earlier requests or marks\n"

pub fn refused(message: Str) -> CommandResult {
  CommandResult { exit_code: 2, stderr: "erase-snapshots: {message}\n" }
}

pub fn refused_as_unread(items: Str) -> CommandResult {
  refused(
    "nothing was approved. Run `trace` and read what has been proposed since the last report: {items}"
  )
}

pub fn due(lines: List<Text>) -> CommandResult {
  CommandResult { exit_code: 1, stdout: "{lines.join("\n")}\n" }
}

// Interrupting it

pub const most_operations = 200

// Erases, and calls `meanwhile` just before one of the erasure's file operations. Returns none if
// the erasure ended before that one.
pub fn erase_while(operation: Int, meanwhile: concurrent fn(scenarios.HostProcess)) -> Int? {
  (try run_while("erase K --series b", operation, meanwhile)).0
}

// The same for any command, with `meanwhile`'s result beside the exit code.
pub fn run_while<R: Owned>(
  arguments: Str,
  operation: Int,
  meanwhile: concurrent fn(scenarios.HostProcess) -> R,
) -> (Int, R)? {
  process = start_command("--list list {arguments}")
  (exit_code, met) = sim.pause_at_file_operation(
    operation,
    1m,
    () => process.wait_for_exit(1h),
    _ => meanwhile(process),
  )
  if operation == most_operations { expect met is none }  // So no operation was left out.
  (try exit_code, try met)
}

// Kills an erasure once it has removed the name `last`.
pub fn erase_until(last: Str) {
  process = start_command("--list list erase K --series b")
  while is_on_disk(last) and process.exit_code() is none { scenarios.wait(1ms) }
  process.signal(:kill)
  _ = process.wait_for_exit(1m)
}

// Reading a report

pub fn headings(report: Str) -> List<Text> {
  report.lines().filter(line => line.get(0) is some('1'..='9')).map(line => copy line)
}

// Returns the lines of each item in K's report.
pub fn report_entries() -> List<List<Text>> {
  parts = tool("report K").stdout.split_text("\n\n").list()
  parts[1..parts.size - 1].map(part => part.lines().map(line => copy line.trim()))
}

// Returns each item's heading in the report, with the line that says how it was found.
pub fn explained() -> List<Text> { report_entries().map(lines => "{lines[0]}, {lines[1]}") }

// An item's path and size.
pub type Listed = (Text, Int)

// Returns the report's items, each with its status.
pub fn listed_items() -> List<(Listed, Text)> {
  report_entries().map(lines => {
    [_, path, ..] = lines[0].words().list() else panic("an item has a heading")
    size = lines[2].cut(' ').0.to_int() else panic("its third line has its size")
    ((copy path.trim_suffix(":"), size), copy lines[0].cut_text(": ").1 else "")
  })
}

// Returns the report's lines about retention.
pub fn retention_lines() -> List<Text> {
  tool("report K").stdout
    .lines()
    .filter(line => line.contains("retention"))
    .map(line => copy line.trim())
}

// Looking at the disk

pub fn backup() -> List<Text> { on_disk(() => picture("b")) }

pub fn is_on_disk(path: Str) -> Bool { on_disk(() => io.exists(at(path))) }

pub fn saved_request() -> requests.Request {
  on_disk(() => standing_list.load("list") catch e { panic("{e}") }).requests[0]
}

// Changing the backups

// Lets the test change read-only folders, as root could. That holds for the tool too.
pub fn ignore_modes(is_on: Bool = true) {
  main_host().edit_disk(disk => { disk.ignores_modes = is_on })
}

pub fn add_to_backup(files: List<Text>) {
  ignore_modes()
  on_disk(() => make_files(files))
}

pub fn move_away(path: Str, to: Str = "archive") {
  ignore_modes()
  on_disk(() => io.rename(at(path), at(to)))
}

// Replaces the backups with new files, as a restore from tape does.
pub fn restore(files: List<Text>) {
  on_disk(() => {
    for entry in io.walk("b", _ => true) {
      if entry.stat.kind is :folder { file_details.chmod(entry.path, 0o755) }
    }

    io.remove_tree("b")
    make_files(files)
    seal("b")
  })
}

// Tests

// Whole commands in any order, on drawn backups. The model knows nothing of tracing. It only knows
// what the officer has read and said, and so which names have to be gone.
table Spot | path: Str {
  letter   | "k/letter"
  bill     | "k/bill"
  mail     | "mail/letter"
  top      | "scan"
}

type Act =
  | trace
  | approve(up_to: u8)
  | decide(item: u8, Decision)
  | retain(Spot)
  | retain_until(Spot, days_ahead: DaysAhead)
  | next_day
  | release
  | erase
  | repeat
  | restore

type DaysAhead = Int where -1 <= it <= 1
type Acts = List<Act> where 6 <= it.size <= 12
data Name { path: Text, spot: Spot, file: Stored }

fn Name.item(self) -> Listed { (@spot.path, @file.size) }

// The model's days are those of January 2027.
const no_end = 99

data Officer {
  all: List<Name>,
  left: List<Name>,
  exported: Stored,                // This file has a name outside.
  marked: List<(Spot, Int)> = [],  // each with its last day
  today: Int = 7,
  searched_on: Int = 7,
  last_days: Map<Listed, Int> = Map(),  // as of the last search
  erased: Set<Listed> = Set(),
  approved: Set<Listed> = Set(),
  retained: Set<Listed> = Set(),  // as of the last search
  has_erased: Bool = false,
  unread: Set<Listed> = Set(),  // what a repeat has proposed since a search printed the report
}

fn Officer.new(days: [[Stored?; 4]; 3], exported: Stored) -> Officer {
  var all: List<Name> = [Name { path: "day0/k/letter", spot: :letter, file: :x1 }]
  for day, files in days {
    for at, spot in Spot.all {
      if files[at] is some(file) {
        all.push(Name { path: "day{day + 1}/{spot.path}", spot, file })
      }
    }
  }

  Officer { all, left: all, exported }
}

// Returns the backups and the name outside, as `make_files` takes them.
fn Officer.files(self) -> List<Text> {
  lines = files_at(@all.map(name => "b/{name.path}"), @all.map(name => name.file))
  first = @all.first_where(name => name.file == @exported) else return lines
  lines + ["export = b/{first.path}"]
}

fn Officer.search(edit self) {
  for item in Set.of(@left.map(name => name.item())) {
    files = @left.filter(name => name.item() == item).map(name => name.file)
    spots = @left.filter(name => files.has(name.file)).map(name => name.spot)
    found = @marked.filter(mark => spots.has(mark.0)).map(mark => mark.1).max()
    if found is some(last_day) {
      @last_days[item] = last_day
    } else if @retained.has(item) or not @erased.has(item) {
      _ = @last_days.swap_remove(item)
    }

    if found is some(last_day) and @today <= last_day {
      @retained.add(item)
    } else if @retained.swap_remove(item) or (found is some(day) and @searched_on <= day) {
      _ = @approved.swap_remove(item)
    }
  }

  @searched_on = @today
}

fn Officer.erase(edit self) {
  @search()
  going = @approved.difference(@retained)
  @erased.extend(@left.map(name => name.item()).filter(item => going.has(item)))
  @left.retain(name => not going.has(name.item()))
}

fn Officer.retain(edit self, spot: Spot, last_day: Int) {
  until = if last_day == no_end { "" } else { " --until 2027-01-{last_day.zero_pad(2)}" }
  run_all(["retain {spot.path} --reason HGB{until}"])
  @marked.retain(mark => mark.0 != spot)
  @marked.push((spot, last_day))
}

// Returns true if the item is traced and undecided, which a report doesn't say of a retained one.
fn is_open_to_approval(listed: Listed) -> Bool {
  request = saved_request()
  position = request.items.find_where(item => (item.path, item.contents.size) == listed)
    else panic("it's in the report")
  request.items[position].decision is :undecided and request.traced()[position] is not none
}

fn Officer.act(edit self, act: Act, shown: [(Listed, Text)]) {
  unused = @marked.map(mark => mark.0).filter(spot => not @left.any(name => name.spot == spot))
  warnings = unused.map(spot => "mark covers no file: {spot.path}\n").join("")
  if act is :trace | :erase { @unread = Set() }
  match act {
    :trace => {
      traced = tool("trace K --series b")
      expect (traced.exit_code, traced.stderr) == (0, warnings)
      @search()
    }
    :approve(up_to) => {
      read = shown[..shown.size - Int(up_to) % shown.size]
      is_refused = read.any(((item, _)) => @unread.has(item) and is_open_to_approval(item))
      expect tool("approve K --up-to {read.size}").exit_code == if is_refused { 2 } else { 0 }
      if is_refused { return }
      for (item, status) in read {
        if status == "proposed for erasure" { @approved.add(item) }
      }
    }
    :decide(item, decision) => {
      position = Int(item) % shown.size
      run_all(["decide K {decision.name} {position + 1}"])
      _ = @approved.swap_remove(shown[position].0)
      if decision is :erase { @approved.add(shown[position].0) }
    }
    :retain(spot) => @retain(spot, no_end)
    :retain_until(spot, days_ahead) => @retain(spot, @today + days_ahead)
    :next_day => {
      scenarios.move_clock(24h)
      @today += 1
    }
    :release => if @marked.pop() is some((spot, _)) { run_all(["release {spot.path}"]) }
    :erase => {
      expect tool("erase K --series b").stderr == warnings
      @has_erased = true
      @erase()
    }
    :repeat => {
      expect tool("repeat --series b").stderr == warnings
      if @has_erased { @erase() }
      for position, (item, status) in listed_items()[..shown.size] {
        if status == "proposed for erasure" and shown[position].1 != status { @unread.add(item) }
      }
    }
    :restore => {
      on_disk(() => io.remove("export"))
      restore(@files())
      @left = @all
    }
  }
}

fn Officer.check_report(self, shown: [(Listed, Text)]) {
  for (item, status) in shown {
    files = @all.filter(name => name.item() == item).map(name => name.file)
    if status == "fully removed" {
      expect not files.has(@exported) and not @left.any(name => files.has(name.file))
    }

    if status != "kept by the reviewer" { expect (status == "retained") == @retained.has(item) }
  }
}

fn Officer.check_due(self, shown: [(Listed, Text)]) {
  var lines = List<Text>()
  for day in 1..@today {
    for position, (item, status) in shown {
      if @last_days.get(item) == day
          and status is "retained" | "proposed for erasure" | "flagged for review"
            | "approved, not yet removed" {
        lines.push("2027-01-{day.zero_pad(2)} K {position + 1}. {item.0}: {status}")
      }
    }
  }

  expect tool("due") == if lines.is_empty() { CommandResult {} } else { due(lines) }
}

test "in any order of commands, just the approved names go, and the report is true" (
  days: [[Stored?; 4]; 3],
  exported: Stored,
  acts: Acts,
) with scenarios {
  set_time_limit(120s)
  check_acts(Officer.new(days, exported), acts)
}

// Drawn acts seldom retain an item and then wait, so these begin that way.
test "while a period ends, just the approved names go, and the report is true" (
  days: [[Stored?; 4]; 3],
  spot: Spot,
  acts: Acts,
) with scenarios {
  set_time_limit(120s)
  start: List<Act> = [:retain_until(spot, 0), :erase, :next_day]
  check_acts(Officer.new(days, :z1), start + acts)
}

fn check_acts(take officer: Officer, acts: [Act]) {
  with_backups_in_2027(officer.files(), () => {
    run_all(["trace K k --series b"])
    officer.search()
    var whole = backup(), shown = listed_items()
    for act in [Act.approve(0)] + acts + [Act.erase] {
      officer.act(act, shown)
      if act is :restore { whole = backup() }
      gone = officer.all.filter(name => not officer.left.has(name))
      expect backup() == without(whole, gone.map(name => name.path))
      shown = listed_items()
      if act is :trace | :erase { officer.check_report(shown) }
      if act is :trace | :erase | :next_day { officer.check_due(shown) }
    }
  })
}
