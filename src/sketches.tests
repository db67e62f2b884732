// Builds catalogs for tests from sketches of snapshots.
//
// A snapshot is sketched as "a=x1 b=x1 c=x2 d=y1". Each word is a path and a file, and a file's
// letter stands for its contents. So a and b are hard links, c is a copy, and d is something else.
// A snapshot that's just "|" starts another series.
import time { Date }
import ./catalog { Catalog, Entry, FileId, Snapshot }
import ./evidence { Evidence, Reading }
import ./moves { Detector, Memory }
import ./plan { Target }
import ./requests { Contents, Request }
import ./retention { Hold, Mark, Marks }
import ./returns { Past }
import ./standing_list { StandingList }
import ./survey
import ./tracing
import ./whereabouts { Coverage }

pub const today = Date { year: 2027, month: 1, day: 7 }

// Files with the letter e are empty. All others have the same size. Each has a time of its own.
pub fn file_id(file: Str) -> FileId {
  inode = Int(file[0]) * 1000 + (file[1..].to_int() else panic("a file is a letter and a number"))
  size = if file[0] == 'e' { 0 } else { 5 }
  FileId { device: 1, inode, size, modified_seconds: inode, modified_nanos: 0 }
}

// Each file in `outside` has a further name that's in no snapshot.
pub fn sketch(snapshots: List<Text>, outside: List<Text> = [], device: Int = 1) -> Catalog {
  var links = Map<Text, Int>()
  for file in outside { links.increment(file) }
  for snapshot in snapshots {
    for word in snapshot.words() {
      if word.cut('=') is (_, some(file)) { links.increment(file) }
    }
  }

  var catalog = Catalog.new(), series = 0
  for at, snapshot in snapshots {
    if snapshot == "|" {
      series += 1
      continue
    }

    entries = snapshot.words().map(word => {
      (path, some(file)) = word.cut('=') else panic("a word is PATH=FILE")
      id = FileId { ..file_id(file), device }
      Entry { path, id, kind: :regular, links: links.get(file) else 0 }
    })

    catalog.add_snapshot(Snapshot { series, name: "day{at + 1}" }, entries)
  }

  catalog
}

// Reads a sketched file. Those with the number 9 have the retention attribute.
pub fn read_sketched(catalog: Catalog, file: Size) -> Reading? {
  id = catalog.files[file].id
  letter = u8(id.inode / 1000)
  retention: Hold? = if id.inode % 1000 == 9 { Hold { reason: "attribute" } } else { none }
  Reading { contents: Contents { size: id.size, digest: "{Char(letter)}" }, retention }
}

// Returns what the search has read.
pub fn trace_with(
  edit request: Request,
  catalog: Catalog,
  take detector: Detector,
  has_gap: Bool = false,
  listed: [Request] = [],
) -> Evidence {
  var evidence = Evidence.new(catalog)
  tracing.trace(
    edit request,
    catalog,
    not has_gap,
    past_for(listed, catalog),
    edit detector,
    edit evidence,
    file => read_sketched(catalog, file),
  )
  evidence
}

pub fn past_for(requests: [Request], catalog: Catalog) -> Past {
  Past.new(requests, catalog, catalog.snapshots.map(_ => "/b"))
}

pub fn before_any_erasure() -> Detector { Detector.new(Memory.new(), []) }

pub fn trace_again(edit request: Request, catalog: Catalog) {
  _ = trace_with(edit request, catalog, before_any_erasure())
}

pub fn traced_from(known_path: Str, catalog: Catalog) -> Request {
  var request = Request.new("K-17")
  request.add_known_path(known_path)
  trace_again(edit request, catalog)
  request
}

// Traces and surveys, as a complete search of one area does.
pub fn search_again(
  edit request: Request,
  catalog: Catalog,
  marked: Str = "nothing",
  area: Str = "/b",
) {
  evidence = trace_with(edit request, catalog, before_any_erasure())
  marks = Marks.new([Mark { pattern: marked, reason: "mark" }])
  survey.survey(
    edit request,
    catalog,
    evidence,
    marks,
    Coverage { areas: [area], is_complete: true },
    today,
  )
}

pub fn trace_listed(edit list: StandingList, at: Size, catalog: Catalog) {
  detector = Detector.new(list.memory, list.requests)
  _ = trace_with(edit list.requests[at], catalog, detector, listed: copy list.requests)
}

// Does to the list what `erase` does before it removes anything. Returns the names to remove.
pub fn begin_erasure(
  edit list: StandingList,
  at: Size,
  catalog: Catalog,
  has_gap: Bool = false,
) -> List<Target> {
  var detector = Detector.new(list.memory, list.requests), targets = List<Target>()
  listed = copy list.requests
  edit request = list.requests[at]
  var evidence = trace_with(edit request, catalog, detector, has_gap, listed)
  coverage = Coverage { areas: ["/b"], is_complete: not has_gap }
  survey.survey(edit request, catalog, evidence, Marks.new([]), coverage, today)
  for item in 0..request.items.size {
    of_item =
      plan.targets_of(request.items[item], catalog, evidence, proof_only([]), proof_only(today))
    if not of_item.is_empty() { request.begin_removal(item, Clock.now()) }
    targets.append(of_item)
  }

  var seen = detector.observe(
    targets,
    catalog,
    not has_gap,
    edit evidence,
    file => read_sketched(catalog, file),
  )
  if has_gap {
    for target in targets { seen.suspect(target, catalog, evidence) }
  }

  list.memory.add(seen)
  targets
}
