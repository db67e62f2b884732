// Helpers that run the real main on a simulated machine. The tests that use them are in scenes/,
// with a file for each subject.
import file_details
import sim
import time
import server/scenarios { CommandResult, main_host, run_command, start_command }
import ./backups { at, make_files, picture, seal }
import ./standing_list

// Setting the scene

pub fn on_disk<R>(f: fn() -> R fails io.Error) -> R {
  main_host().run_function(() => f() catch e { panic("{e}") })
}

pub fn with_backups(files: List<Text>, scene: fn()) {
  scenarios.run(main, autostart: false, () => {
    on_disk(() => {
      make_files(files)
      seal("b")
    })

    scene()
  })
}

pub fn set_clock(timestamp: Str) {
  scenarios.move_clock((time.parse(timestamp) else panic("it's in RFC 3339")) - Clock.now())
}

pub fn with_backups_in_2027(files: List<Text>, scene: fn()) {
  with_backups(files, () => {
    set_clock("2027-01-07T12:00:00Z")
    scene()
  })
}

// Running the tool

pub fn tool(arguments: Str) -> CommandResult { run_command("--list list {arguments}") }

// Returns the exit code and the report's last line.
pub fn outcome(arguments: Str) -> (Int, Text) {
  result = tool(arguments)
  (result.exit_code, result.stdout.lines().last() else result.stderr)
}

// Runs a command while `path` can't be read.
pub fn outcome_without(path: Str, arguments: Str) -> (Int, Text) {
  on_disk(() => file_details.chmod(at(path), 0))
  result = outcome(arguments)
  on_disk(() => file_details.chmod(at(path), 0o555))
  result
}

// Runs commands that may leave work open, but mustn't be refused.
pub fn run_all(commands: List<Text>) {
  for command in commands { expect tool(command).exit_code < 2 }
}

pub const new_list = "started a new standing list, with no earlier requests or marks\n"

pub fn refused(message: Str) -> CommandResult {
  CommandResult { exit_code: 2, stderr: "erase-snapshots: {message}\n" }
}

pub fn refused_as_unread(items: Str) -> CommandResult {
  refused(
    "nothing was approved. Run `trace` and read what has been proposed since the last report: {items}"
  )
}

// What `due` answers when these items are due.
pub fn due(lines: List<Text>) -> CommandResult {
  CommandResult { exit_code: 1, stdout: "{lines.join("\n")}\n" }
}

// Interrupting it

pub const most_operations = 200

// Erases, and calls `meanwhile` just before one of the erasure's file operations. Returns none if
// the erasure ended before that one.
pub fn erase_while(operation: Int, meanwhile: concurrent fn(scenarios.HostProcess)) -> Int? {
  (try run_while("erase K --series b", operation, meanwhile)).0
}

// The same for any command, with `meanwhile`'s result beside the exit code.
pub fn run_while<R: Owned>(
  arguments: Str,
  operation: Int,
  meanwhile: concurrent fn(scenarios.HostProcess) -> R,
) -> (Int, R)? {
  process = start_command("--list list {arguments}")
  (exit_code, met) = sim.pause_at_file_operation(
    operation,
    1m,
    () => process.wait_for_exit(1h),
    _ => meanwhile(process),
  )
  if operation == most_operations { expect met is none }  // So no operation was left out.
  (try exit_code, try met)
}

// Kills an erasure once it has removed the name `last`.
pub fn erase_until(last: Str) {
  process = start_command("--list list erase K --series b")
  while is_on_disk(last) and process.exit_code() is none { scenarios.wait(1ms) }
  process.signal(:kill)
  _ = process.wait_for_exit(1m)
}

// Reading a report

pub fn headings(report: Str) -> List<Text> {
  report.lines().filter(line => line.get(0) is some('1'..='9')).map(line => copy line)
}

// Returns the lines of each item in K's report.
fn report_entries() -> List<List<Text>> {
  parts = tool("report K").stdout.split_text("\n\n").list()
  parts[1..parts.size - 1].map(part => part.lines().map(line => copy line.trim()))
}

// Returns each item's heading in the report, with the line that says how it was found.
pub fn explained() -> List<Text> { report_entries().map(lines => "{lines[0]}, {lines[1]}") }

// An item's path and size.
pub type Listed = (Text, Int)

// Returns the report's items, each with its status.
pub fn listed_items() -> List<(Listed, Text)> {
  report_entries().map(lines => {
    [_, path, ..] = lines[0].words().list() else panic("an item has a heading")
    size = lines[2].cut(' ').0.to_int() else panic("its third line has its size")
    ((copy path.trim_suffix(":"), size), copy lines[0].cut_text(": ").1 else "")
  })
}

// Returns the report's lines about retention.
pub fn retention_lines() -> List<Text> {
  tool("report K").stdout
    .lines()
    .filter(line => line.contains("retention"))
    .map(line => copy line.trim())
}

// Looking at the disk

pub fn backup() -> List<Text> { on_disk(() => picture("b")) }

pub fn is_on_disk(path: Str) -> Bool { on_disk(() => io.exists(at(path))) }

pub fn saved_request() -> requests.Request {
  on_disk(() => standing_list.load("list") catch e { panic("{e}") }).requests[0]
}

// Changing the backups

// Lets the test change read-only folders, as root could. That holds for the tool too.
pub fn ignore_modes(is_on: Bool = true) {
  main_host().edit_disk(disk => { disk.ignores_modes = is_on })
}

pub fn add_to_backup(files: List<Text>) {
  ignore_modes()
  on_disk(() => make_files(files))
}

pub fn move_away(path: Str, to: Str = "archive") {
  ignore_modes()
  on_disk(() => io.rename(at(path), at(to)))
}

// Replaces the backups with new files, as a restore from tape does.
pub fn restore(files: List<Text>) {
  on_disk(() => {
    for entry in io.walk("b", _ => true) {
      if entry.stat.kind is :folder { file_details.chmod(entry.path, 0o755) }
    }

    io.remove_tree("b")
    make_files(files)
    seal("b")
  })
}
