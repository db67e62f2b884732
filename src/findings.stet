// One search of the backups, which any number of requests can then be brought up to date with.
import io
import time { Date }
import ./areas { Area }
import ./calendar
import ./catalog { Catalog }
import ./evidence { Evidence }
import ./moves { Detector, Memory }
import ./names { show }
import ./plan { Target }
import ./requests { Request, SearchNote }
import ./retention { Marks }
import ./returns { Past }
import ./search
import ./standing_list { StandingList }
import ./status
import ./survey
import ./tracing
import ./whereabouts { Coverage }

pub data Findings {
  areas: [Area],
  catalog: Catalog,
  evidence: Evidence,
  detector: Detector,
  past: Past,
  gaps: List<Text>,
  at: Moment,
}

pub fn Findings.gather(areas: [Area], list: StandingList) -> Findings {
  from areas

  at = Clock.now()
  search.Scan { catalog, gaps } = take search.scan(areas)
  var evidence = Evidence.new(catalog)
  look_for_changed(list.requests, areas, catalog, edit evidence)
  detector = Detector.new(list.memory, list.requests)
  past = Past.new(list.requests, catalog, areas.map(area => area.real_path))
  Findings { areas, catalog, evidence, detector, past, gaps, at }
}

// A file on record may have another size or time by now. Only a birth time tells it from a later
// file with its inode, and a scan opens no file to ask for that.
fn look_for_changed(requests: [Request], areas: [Area], catalog: Catalog, edit evidence: Evidence) {
  var missed = Set<(Int, Int)>()
  for request in requests {
    for item in request.items {
      for id in item.whereabouts.on_record() {
        if id.created is not none and catalog.position_of(id.file_id()) is none {
          missed.add((id.device, id.inode))
        }
      }
    }
  }

  for position, file in catalog.files {
    if missed.has((file.id.device, file.id.inode))
        and search.look_up_birth_time(areas, catalog, position) is some(created) {
      evidence.add_changed(position, file.id, created)
    }
  }
}

// A run that passes midnight goes by the day on which its search began.
pub fn Findings.today(self) -> Date { calendar.day_of(@at) }

// Files are read as they're needed, so this may still turn false.
fn Findings.is_complete(self) -> Bool { @gaps.is_empty() }

// Has `work` bring the list up to date. If it meets the search's first gap, it may have followed
// versions as only a complete search may, so it's undone and run again.
pub fn Findings.apply_to<T: Owned>(
  edit self,
  edit list: StandingList,
  work: fn(edit Findings, edit StandingList) -> T,
) -> T {
  if @is_complete() {
    before = copy list
    result = work(edit self, edit list)
    if @is_complete() { return result }
    list = before
  }

  work(edit self, edit list)
}

// Adds what's new to the request's items, and records where each of them is.
pub fn Findings.update(edit self, edit request: Request, marks: Marks) {
  claim requests.approves_nothing((old request).items, request.items)
  claim identical(@catalog, old @catalog) and @evidence.keeps_readings(old @evidence)
  claim every item in request.items {
    survey.is_retention_current(item, @catalog, @evidence, marks.all, @today())
      and survey.is_accounted_for(item, @catalog, @evidence)
  }

  claim request.last_search is some(note) and note.gaps == @gaps

  before = status.statuses(request)
  is_complete = @is_complete()
  tracing.trace(
    edit request,
    @catalog,
    is_complete,
    @past,
    edit @detector,
    edit @evidence,
    file => search.examine(@areas, @catalog, file, edit @gaps),
  )

  survey.survey(edit request, @catalog, @evidence, marks, @coverage(), @today())
  areas = List.filled_by(@areas.size, series => @describe_area(series))
  request.last_search = SearchNote { at: @at, areas, gaps: @gaps }

  now = status.statuses(request)
  for at, was in before {
    if now[at] is :proposed and was is not :proposed { request.unread.add(at) }
  }
}

// Adds to `memory` the moves that removing these names could hide.
pub fn Findings.remember_moves(edit self, edit memory: Memory, targets: [Target]) {
  claim identical(@catalog, old @catalog) and @evidence.keeps_readings(old @evidence)

  is_complete = @is_complete()
  var seen = @detector.observe(
    targets,
    @catalog,
    is_complete,
    edit @evidence,
    file => search.examine(@areas, @catalog, file, edit @gaps),
  )

  if not @is_complete() {
    for target in targets { seen.suspect(target, @catalog, @evidence) }
  }

  memory.add(seen)
}

// A mistyped mark keeps nothing, and nothing else would show that.
pub fn Findings.warn_of_unused(self, marks: Marks) {
  for mark in marks.unused_in(@evidence.sorted_paths) {
    io.print_error("mark covers no file: {show(mark.pattern)}")
  }
}

fn Findings.coverage(self) -> Coverage {
  Coverage {
    areas: @areas.map(area => area.real_path),
    trees: @areas.filter_map(area => if area.layout is :tree { area.real_path } else { none }),
    is_complete: @is_complete(),
  }
}

fn Findings.describe_area(self, series: Size) -> Text {
  path = show(@areas[series].real_path)
  snapshots = @catalog.snapshots.filter(snapshot => snapshot.series == series)
  if @areas[series].layout is :tree { return "{path}, as a single tree" }
  match snapshots {
    [] => "{path}, with no snapshots"
    [only] => "{path}, with the snapshot {show(only.name)}"
    [first, .., last] =>
      "{path}, with {snapshots.size} snapshots from {show(first.name)} to {show(last.name)}"
  }
}
