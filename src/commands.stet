// The commands that search or report. `list_folder` holds the standing list.
import io
import time { Date }
import ./areas { Area }
import ./calendar
import ./findings { Findings }
import ./names
import ./report
import ./requests { Request }
import ./retention { Marks }
import ./standing_list { StandingList }
import ./status

pub table Outcome | exit_code: u8 {
  done            | 0
  work_is_open    | 1
  names_outside   | 3  // All is done that can be, but a file has a name outside the searched folders.
}

pub type Refusal = nothing_at(Text) | no_known_path

pub Refusal is Shown {
  fn text(self) -> LogLine {
    match self {
      :nothing_at(path) => "no file was found at or below {path} in any snapshot"
      :no_known_path => "a new request needs at least one known path"
    }
  }
}

pub fn trace(list_folder: Path, name: Str, typed_paths: [Text], areas: [Area]) -> Outcome {
  claim before standing_list.save(_, saved) {
    every standing_list.load returned loaded { standing_list.approves_nothing(loaded, saved) }
  }

  paths = typed_paths.map(typed => names.parse(typed))
  if not paths.is_empty() { standing_list.create_if_missing(list_folder) }
  _lock = standing_list.lock(list_folder)
  var list = standing_list.load(list_folder)
  if not list.requests.any(request => request.name == name) {
    if paths.is_empty() { fail Refusal.no_known_path }
    list.requests.push(Request.new(name))
  }

  at = list.position_of(name)
  var findings = Findings.gather(areas, list)
  for path in paths {
    // A mistyped path would otherwise pass for a customer with no files.
    if findings.evidence.paths_within(path).is_empty()
        and not list.requests[at].known_paths.has(path) {
      for gap in findings.gaps { io.print_error("not searched: {gap}") }
      fail Refusal.nothing_at(path)
    }

    list.requests[at].add_known_path(path)
  }

  marks = Marks.new(list.marks)
  findings.warn_of_unused(marks)
  findings.apply_to(edit list, (found, updated) => found.update(edit updated.requests[at], marks))

  standing_list.save(list_folder, list)
  print_for_review(list_folder, edit list, at)
  if status.is_search_complete(list.requests[at]) { :done } else { :work_is_open }
}

// Prints the report on the request at `at`, after a search has been saved. Its items only count as
// read once that has succeeded.
pub fn print_for_review(list_folder: Path, edit list: StandingList, at: Size) {
  claim before standing_list.save(_, saved) {
    io.write_stdout returned _ and standing_list.approves_nothing(old list, saved)
  }

  io.write_stdout(report.full(list.requests[at]))
  if list.requests[at].unread.is_empty() { return }
  list.requests[at].unread = Set()
  standing_list.save(list_folder, list)
}

pub fn show_report(list_folder: Path, name: Text?) {
  list = standing_list.load(list_folder)
  if name is some(given) {
    return io.write_stdout(report.full(list.requests[list.position_of(given)]))
  }

  io.write_stdout(report.overview(list.requests, list.marks))
}

// `day` is today unless it's given.
pub fn show_due(list_folder: Path, day: Date?) -> Outcome {
  claim never uses files except [standing_list.load]

  list = standing_list.load(list_folder)
  due = status.due_on(day else calendar.day_of(Clock.now()), list.requests)
  io.write_stdout(report.due(list.requests, due))
  if due.is_empty() { :done } else { :work_is_open }
}
