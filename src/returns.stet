// Notices that an item has come back: it returns in a new file, after a snapshot of that series
// without it, or after its erasure. One name with one contents may then be two documents, as when
// each letter starts from a template.
import ./catalog { Catalog, Run, Snapshot }
import ./evidence { Evidence }
import ./identity { Identity, Sight }
import ./names
import ./register { Register }
import ./requests { Contents, Item, Request }
import ./trail { Tie }

// It's `possible` if none of the snapshots that seem to be without the item could be read there.
pub type Verdict = unseen | possible | seen

// Returns true if the item has come back, or if only a gap in the search leaves that open.
pub fn may_be_back(item: Item, verdict: Verdict) -> Bool {
  claim result or not item.has_come_back()

  item.has_come_back() or (verdict is :possible and item.clue is not :known_path)
}

// Serves one search for one request. It's made before that search follows anything.
pub type Lookout {
  past: read Past,
  followed_ties: List<List<Size>>,  // for each item, its ties that earlier searches followed
}

// `ties_of` has the positions of each item's ties.
pub fn Lookout.new(past: Past, ties: [Tie], ties_of: [List<Size>]) -> Lookout {
  from past

  Lookout {
    past,
    followed_ties: ties_of.map(of_item => of_item.filter(tie => ties[tie].is_followed)),
  }
}

// Records the item's return, if this search shows one. `positions` are from `Register.runs_of`.
pub fn Lookout.record_return(
  self,
  edit register: Register,
  at: Size,
  positions: [Size],
  evidence: Evidence,
) -> Verdict {
  claim register.keeps_record(old register)

  catalog = register.catalog
  runs = catalog.runs_at(register.request.items[at].path)
  sight = Sight { catalog, evidence }
  verdict = @past.judge(register.request.items[at], positions.map(each => runs[each]), sight)
  if verdict is :seen {
    register.mark_returned(at, Set.of(@followed_ties.get(at) else []))
  }

  verdict
}

// What earlier searches and erasures have left on record, in any request. It serves one catalog.
pub type Past {
  areas: List<Text>,  // the full path of each searched folder
  returned: Set<(Text, Contents)> = Set(),
  erased: Map<(Text, Contents), List<List<Identity>>> = Map(),  // the files on each eraser's record
}

pub fn Past.new(requests: [Request], catalog: Catalog, take areas: List<Text>) -> Past {
  var past = Past { areas }
  for request in requests {
    for item in request.items {
      if catalog.runs_at(item.path).is_empty() { continue }
      if item.seen_return is not none {
        past.returned.add((item.path, item.contents))
      } else if item.erased_at is not none {
        past.erased.get_or_insert((item.path, item.contents), []).push(item.whereabouts.on_record())
      }
    }
  }

  past
}

// Neighboring snapshots that all have the item, and its files in them from the oldest on.
data Stay { first: Size, last: Size, files: List<Size> }

// Snapshots that seem to be without the item, from `start` up to but not including `end`.
data Absence { start: Size, end: Size }

// `runs` are those that have the item, in order.
fn Past.judge(self, item: Item, runs: [Run], sight: Sight) -> Verdict {
  if @returned.has((item.path, item.contents)) { return :seen }
  catalog = sight.catalog
  known_to_erasers = @files_known_to_erasers(item, sight)
  var verdict = Verdict.unseen
  for in_series in runs.chunks_by(run => catalog.snapshots[run.first].series) {
    stays = stays_in(in_series, catalog)
    if is_back_after_erasure(stays, known_to_erasers) { return :seen }

    var absences = absences_between(stays)
    if @absence_before(stays[0], item, sight) is some(absence) { absences.push(absence) }
    for absence in absences {
      for snapshot in absence.start..absence.end {
        if not may_have(item, snapshot, sight) { return :seen }
        verdict = :possible
      }
    }
  }

  verdict
}

// For each request that has erased the item, returns the files in sight that it has on record.
fn Past.files_known_to_erasers(self, item: Item, sight: Sight) -> List<Set<Size>> {
  records = @erased.get((item.path, item.contents)) else []
  records.map(record => Set.of(record.filter_map(id => sight.position_of(id))))
}

// The first kind of return: a stay begins with a file that an erasure didn't know.
fn is_back_after_erasure(stays: [Stay], known_to_erasers: [Set<Size>]) -> Bool {
  known_to_erasers.any(files => stays.any(stay => not files.has(stay.files[0])))
}

// The second kind: a stay begins with a file that no older stay had. Returns the snapshots between
// each such stay and the one before it.
fn absences_between(stays: [Stay]) -> List<Absence> {
  var absences = List<Absence>(), older_files = Set<Size>()
  for at in 1..stays.size {
    older = stays[at - 1]
    stay = stays[at]
    older_files.extend(older.files)
    if older_files.has(stay.files[0]) { continue }

    // With rsnapshot's names, the older stay has the higher positions.
    absences.push(Absence {
      start: min(older.last, stay.last) + 1,
      end: max(older.first, stay.first),
    })
  }

  absences
}

// The third kind: the oldest stay begins with a file that isn't on the item's record, and the stay
// before it has expired. Returns the snapshots since then.
fn Past.absence_before(self, oldest: Stay, item: Item, sight: Sight) -> Absence? {
  if sight.files_of(item).has(oldest.files[0]) { return none }
  start = @first_after_expired(item, oldest.first, sight.catalog)
  if start < oldest.first { Absence { start, end: oldest.first } } else { none }
}

// Returns the stays in one series, from the oldest on.
fn stays_in(runs: [Run], catalog: Catalog) -> List<Stay> {
  var stays = List<Stay>()
  for at, run in runs {
    if at == 0 or not catalog.are_neighbors(runs[at - 1], run) {
      stays.push(Stay { first: run.first, last: run.last, files: [] })
    }

    edit stay = stays[stays.size - 1]
    stay.last = run.last
    stay.files.push(run.file)
  }

  if runs.last() is some(run) and names.is_rotated(catalog.snapshots[run.last].name) {
    stays.reverse()
    for edit stay in stays { stay.files.reverse() }
  }

  stays
}

// If an earlier search last found the item in a snapshot that has expired since, this returns the
// first that's after it in the series of `later`, and otherwise `later`. A name that's still in use
// tells nothing, since a rotation may have given it to another snapshot.
fn Past.first_after_expired(self, item: Item, later: Size, catalog: Catalog) -> Size {
  series = catalog.snapshots[later].series
  var first = later
  for path in item.whereabouts.last_snapshots() {
    (area, name) = names.split(path)
    if area != @areas[series] or catalog.snapshots.has(Snapshot { series, name }) { continue }
    while catalog.is_before(first - 1, later)
        and names.comes_before(name, catalog.snapshots[first - 1].name) {
      first -= 1
    }
  }

  first
}

// Returns true if the search couldn't tell whether this snapshot has the item.
fn may_have(item: Item, snapshot: Size, sight: Sight) -> Bool {
  sight.catalog.may_have_missed(snapshot, item.path)
    or sight.catalog.runs_at(item.path).any(run => {
      run.first <= snapshot <= run.last
        and sight.catalog.files[run.file].id.size == item.contents.size
        and sight.evidence.known(run.file) is none
    })
}
