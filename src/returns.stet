// Notices that an item has come back: it returns in a new file, after a snapshot of that series
// without it, or after its erasure. One name with one contents may then be two documents, as when
// each letter starts from a template.
import ./catalog { Catalog, Run, Snapshot }
import ./identity { Identity, Sight }
import ./names
import ./requests { Contents, Item, Request }

// It's `possible` if none of the snapshots that seem to be without the item could be read there.
pub type Verdict = unseen | possible | seen

// What earlier searches and erasures have left on record, in any request. It serves one catalog.
pub type Past {
  areas: List<Text>,  // the full path of each searched folder
  returned: Set<(Text, Contents)> = Set(),
  erased: Map<(Text, Contents), List<List<Identity>>> = Map(),  // the files on each eraser's record
}

pub fn Past.new(requests: [Request], catalog: Catalog, take areas: List<Text>) -> Past {
  var past = Past { areas }
  for request in requests {
    for item in request.items {
      if catalog.runs_at(item.path).is_empty() { continue }
      if item.seen_return is not none {
        past.returned.add((item.path, item.contents))
      } else if item.erased_at is not none {
        past.erased.get_or_insert((item.path, item.contents), []).push(item.whereabouts.on_record())
      }
    }
  }

  past
}

// Neighboring snapshots that all have the item, and its files in them from the oldest on.
data Stay { first: Size, last: Size, files: List<Size> }

// `runs` are those that have the item, in order.
pub fn Past.judge(self, item: Item, runs: [Run], sight: Sight) -> Verdict {
  if @returned.has((item.path, item.contents)) { return :seen }
  catalog = sight.catalog
  erased = (@erased.get((item.path, item.contents)) else []).map(
    record => Set.of(record.filter_map(id => sight.position_of(id)))
  )

  var verdict = Verdict.unseen
  for in_series in runs.chunks_by(run => catalog.snapshots[run.first].series) {
    stays = stays_in(in_series, catalog)
    var earlier = Set<Size>()
    for at, stay in stays {
      file = stay.files[0]
      if erased.any(files => not files.has(file)) { return :seen }

      // If the file is new, these are the snapshots since the item was last there.
      (start, end) = if at == 0 and not sight.files_of(item).has(file) {
        (@first_after_expired(item, stay.first, catalog), stay.first)
      } else if at > 0 and not earlier.has(file) {
        (min(stays[at - 1].last, stay.last) + 1, max(stays[at - 1].first, stay.first))
      } else {
        (0, 0)
      }

      for snapshot in start..end {
        if not may_have(item, snapshot, sight) { return :seen }
        verdict = :possible
      }

      earlier.extend(stay.files)
    }
  }

  verdict
}

// Returns the stays in one series, from the oldest on.
fn stays_in(runs: [Run], catalog: Catalog) -> List<Stay> {
  var stays = List<Stay>()
  for at, run in runs {
    if at == 0 or not catalog.are_neighbors(runs[at - 1], run) {
      stays.push(Stay { first: run.first, last: run.last, files: [] })
    }

    edit stay = stays[stays.size - 1]
    stay.last = run.last
    stay.files.push(run.file)
  }

  if runs.last() is some(run) and names.is_rotated(catalog.snapshots[run.last].name) {
    stays.reverse()
    for edit stay in stays { stay.files.reverse() }
  }

  stays
}

// If an earlier search last found the item in a snapshot that has expired since, this returns the
// first that's after it in the series of `later`, and otherwise `later`. A name that's still in use
// tells nothing, since a rotation may have given it to another snapshot.
fn Past.first_after_expired(self, item: Item, later: Size, catalog: Catalog) -> Size {
  series = catalog.snapshots[later].series
  var first = later
  for path in item.whereabouts.last_snapshots() {
    (area, name) = names.split(path)
    if area != @areas[series] or catalog.snapshots.has(Snapshot { series, name }) { continue }
    while catalog.is_before(first - 1, later)
        and names.comes_before(name, catalog.snapshots[first - 1].name) {
      first -= 1
    }
  }

  first
}

// Returns true if the search couldn't tell whether this snapshot has the item.
fn may_have(item: Item, snapshot: Size, sight: Sight) -> Bool {
  sight.catalog.may_have_missed(snapshot, item.path)
    or sight.catalog.runs_at(item.path).any(run => {
      run.first <= snapshot <= run.last
        and sight.catalog.files[run.file].id.size == item.contents.size
        and sight.evidence.known(run.file) is none
    })
}
