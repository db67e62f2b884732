// Whole commands in any order, on drawn backups. The model knows nothing of tracing. It only knows
// what the officer has read and said, and so which names have to be gone.
import io
import server/scenarios { CommandResult }
import ../backups { without }
import ../main {
  Listed, backup, due, listed_items, on_disk, restore, run_all, saved_request, tool,
  with_backups_in_2027,
}
import ../requests { Decision }
import ./samples { Stored, files_at }

table Spot | path: Str {
  letter   | "k/letter"
  bill     | "k/bill"
  mail     | "mail/letter"
  top      | "scan"
}

type Act =
  | trace
  | approve(up_to: u8)
  | decide(item: u8, Decision)
  | retain(Spot)
  | retain_until(Spot, days_ahead: DaysAhead)
  | next_day
  | release
  | erase
  | repeat
  | restore

type DaysAhead = Int where -1 <= it <= 1
type Acts = List<Act> where 6 <= it.size <= 12
data Name { path: Text, spot: Spot, file: Stored }

fn Name.item(self) -> Listed { (@spot.path, @file.size) }

// The model's days are those of January 2027.
const no_end = 99

data Officer {
  all: List<Name>,
  left: List<Name>,
  exported: Stored,                // This file has a name outside.
  marked: List<(Spot, Int)> = [],  // each with its last day
  today: Int = 7,
  searched_on: Int = 7,
  last_days: Map<Listed, Int> = Map(),  // as of the last search
  erased: Set<Listed> = Set(),
  approved: Set<Listed> = Set(),
  retained: Set<Listed> = Set(),  // as of the last search
  has_erased: Bool = false,
  unread: Set<Listed> = Set(),  // what a repeat has proposed since a search printed the report
}

fn Officer.new(days: [[Stored?; 4]; 3], exported: Stored) -> Officer {
  var all: List<Name> = [Name { path: "day0/k/letter", spot: :letter, file: :x1 }]
  for day, files in days {
    for at, spot in Spot.all {
      if files[at] is some(file) {
        all.push(Name { path: "day{day + 1}/{spot.path}", spot, file })
      }
    }
  }

  Officer { all, left: all, exported }
}

// Returns the backups and the name outside, as `make_files` takes them.
fn Officer.files(self) -> List<Text> {
  lines = files_at(@all.map(name => "b/{name.path}"), @all.map(name => name.file))
  first = @all.first_where(name => name.file == @exported) else return lines
  lines + ["export = b/{first.path}"]
}

fn Officer.search(edit self) {
  for item in Set.of(@left.map(name => name.item())) {
    files = @left.filter(name => name.item() == item).map(name => name.file)
    spots = @left.filter(name => files.has(name.file)).map(name => name.spot)
    found = @marked.filter(mark => spots.has(mark.0)).map(mark => mark.1).max()
    if found is some(last_day) {
      @last_days[item] = last_day
    } else if @retained.has(item) or not @erased.has(item) {
      _ = @last_days.swap_remove(item)
    }

    if found is some(last_day) and @today <= last_day {
      @retained.add(item)
    } else if @retained.swap_remove(item) or (found is some(day) and @searched_on <= day) {
      _ = @approved.swap_remove(item)
    }
  }

  @searched_on = @today
}

fn Officer.erase(edit self) {
  @search()
  going = @approved.difference(@retained)
  @erased.extend(@left.map(name => name.item()).filter(item => going.has(item)))
  @left.retain(name => not going.has(name.item()))
}

fn Officer.retain(edit self, spot: Spot, last_day: Int) {
  until = if last_day == no_end { "" } else { " --until 2027-01-{last_day.zero_pad(2)}" }
  run_all(["retain {spot.path} --reason HGB{until}"])
  @marked.retain(mark => mark.0 != spot)
  @marked.push((spot, last_day))
}

// Returns true if the item is traced and undecided, which a report doesn't say of a retained one.
fn is_open_to_approval(listed: Listed) -> Bool {
  request = saved_request()
  position = request.items.find_where(item => (item.path, item.contents.size) == listed)
    else panic("it's in the report")
  request.items[position].decision is :undecided and request.traced()[position] is not none
}

fn Officer.act(edit self, act: Act, shown: [(Listed, Text)]) {
  unused = @marked.map(mark => mark.0).filter(spot => not @left.any(name => name.spot == spot))
  warnings = unused.map(spot => "mark covers no file: {spot.path}\n").join("")
  if act is :trace | :erase { @unread = Set() }
  match act {
    :trace => {
      traced = tool("trace K --series b")
      expect (traced.exit_code, traced.stderr) == (0, warnings)
      @search()
    }
    :approve(up_to) => {
      read = shown[..shown.size - Int(up_to) % shown.size]
      is_refused = read.any(((item, _)) => @unread.has(item) and is_open_to_approval(item))
      expect tool("approve K --up-to {read.size}").exit_code == if is_refused { 2 } else { 0 }
      if is_refused { return }
      for (item, status) in read {
        if status == "proposed for erasure" { @approved.add(item) }
      }
    }
    :decide(item, decision) => {
      position = Int(item) % shown.size
      run_all(["decide K {decision.name} {position + 1}"])
      _ = @approved.swap_remove(shown[position].0)
      if decision is :erase { @approved.add(shown[position].0) }
    }
    :retain(spot) => @retain(spot, no_end)
    :retain_until(spot, days_ahead) => @retain(spot, @today + days_ahead)
    :next_day => {
      scenarios.move_clock(24h)
      @today += 1
    }
    :release => if @marked.pop() is some((spot, _)) { run_all(["release {spot.path}"]) }
    :erase => {
      expect tool("erase K --series b").stderr == warnings
      @has_erased = true
      @erase()
    }
    :repeat => {
      expect tool("repeat --series b").stderr == warnings
      if @has_erased { @erase() }
      for position, (item, status) in listed_items()[..shown.size] {
        if status == "proposed for erasure" and shown[position].1 != status { @unread.add(item) }
      }
    }
    :restore => {
      on_disk(() => io.remove("export"))
      restore(@files())
      @left = @all
    }
  }
}

fn Officer.check_report(self, shown: [(Listed, Text)]) {
  for (item, status) in shown {
    files = @all.filter(name => name.item() == item).map(name => name.file)
    if status == "fully removed" {
      expect not files.has(@exported) and not @left.any(name => files.has(name.file))
    }

    if status != "kept by the reviewer" { expect (status == "retained") == @retained.has(item) }
  }
}

fn Officer.check_due(self, shown: [(Listed, Text)]) {
  var lines = List<Text>()
  for day in 1..@today {
    for position, (item, status) in shown {
      if @last_days.get(item) == day
          and status is "retained" | "proposed for erasure" | "flagged for review"
            | "approved, not yet removed" {
        lines.push("2027-01-{day.zero_pad(2)} K {position + 1}. {item.0}: {status}")
      }
    }
  }

  expect tool("due") == if lines.is_empty() { CommandResult {} } else { due(lines) }
}

test "in any order of commands, just the approved names go, and the report is true" (
  days: [[Stored?; 4]; 3],
  exported: Stored,
  acts: Acts,
) with scenarios {
  set_time_limit(120s)
  check_acts(Officer.new(days, exported), acts)
}

// Drawn acts seldom retain an item and then wait, so these begin that way.
test "while a period ends, just the approved names go, and the report is true" (
  days: [[Stored?; 4]; 3],
  spot: Spot,
  acts: Acts,
) with scenarios {
  set_time_limit(120s)
  start: List<Act> = [:retain_until(spot, 0), :erase, :next_day]
  check_acts(Officer.new(days, :z1), start + acts)
}

fn check_acts(take officer: Officer, acts: [Act]) {
  with_backups_in_2027(officer.files(), () => {
    run_all(["trace K k --series b"])
    officer.search()
    var whole = backup(), shown = listed_items()
    for act in [Act.approve(0)] + acts + [Act.erase] {
      officer.act(act, shown)
      if act is :restore { whole = backup() }
      gone = officer.all.filter(name => not officer.left.has(name))
      expect backup() == without(whole, gone.map(name => name.path))
      shown = listed_items()
      if act is :trace | :erase { officer.check_report(shown) }
      if act is :trace | :erase | :next_day { officer.check_due(shown) }
    }
  })
}
