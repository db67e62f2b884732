// Tells a move from an edit, where a name has other contents than in the snapshot before.
//
// The only sign of a move is the document's other name, which an erasure may remove. So each
// erasure first remembers the moves around the files that it's about to remove.
//
// The list keeps a move in two shapes, and both are still written. In either, a document moved to
// or from `other_path` just as the contents at `path` were replaced.
// - A `Move` is what a search saw while it traced one request, and is kept with that request. It
//   counts even if its sign goes without an erasure, but only at the snapshot that it names.
// - A `SeenMove` is what an erasure saw, and is kept in the list's `Memory`. It counts for every
//   request, and names no snapshot, since those get renamed.
import json { Json }
import ./catalog { Catalog, FileId, Run }
import ./evidence { Evidence, Reading }
import ./plan { Target }
import ./requests { Contents, Request }

// Two contents that follow each other at one name.
pub data Replacement { path: Text, before: Contents, after: Contents }

// A replacement in the snapshot that has this name.
pub data Change { path: Text, snapshot: Text, before: Contents, after: Contents }

fn Change.replacement(self) -> Replacement {
  Replacement { path: @path, before: @before, after: @after }
}

pub data Move { change: Change, other_path: Text }
data SeenMove { replacement: Replacement, other_path: Text }

// An erased name whose contents were edited under some name. While it's only partly erased, or
// partly restored, it seems to come and go, but that doesn't make the edit a move.
data Bystander { path: Text, contents: Contents }

// Contents whose erased name may have been the sign of a move that the erasure couldn't see. A
// replacement that has them on this side counts as a move, unless it was seen to be an edit.
data Suspect { side: Side, contents: Contents }
type Side = before | after

// A file at a name that gets other neighbors if snapshots expire, where a copy would have shown a
// move. A replacement that has it on this side counts as one, unless it was seen to be an edit.
data Parting { side: Side, path: Text, file: FileId }

// A restore gives a file another inode, so a parting is matched as rsync would, by size and time.
data Stamp { side: Side, path: Text, size: Int, seconds: Int }

fn Stamp.new(side: Side, path: Str, file: FileId) -> Stamp {
  Stamp { side, path, size: file.size, seconds: file.modified_seconds }
}

// What the backups showed before erasures changed them. It holds for every request.
pub type Memory {
  moves: Set<SeenMove> = Set(),
  edits: Set<Replacement> = Set(),
  bystanders: Set<Bystander> = Set(),
  suspects: Set<Suspect> = Set(),
  partings: Set<Parting> = Set(),
}

pub Memory is Json

pub fn Memory.new() -> Memory { Memory {} }

// Takes in what another erasure has seen. An edit that it didn't see is no proof against its
// suspects, since the search that saw that edit may have missed their names.
pub fn Memory.add(edit self, seen: Memory) {
  @edits.retain(replacement => not seen.has_suspect(replacement))
  @edits.add_all(seen.edits)
  @bystanders.add_all(seen.bystanders)
  @moves.add_all(seen.moves)
  @suspects.add_all(seen.suspects)
  @partings.add_all(seen.partings)
}

fn Memory.has_suspect(self, replacement: Replacement) -> Bool {
  @suspects.has(Suspect { side: :before, contents: replacement.before })
    or @suspects.has(Suspect { side: :after, contents: replacement.after })
}

// Call this for each name that's erased after an incomplete search. Where it appears or disappears,
// it may have moved from or to a name that wasn't read.
pub fn Memory.suspect(edit self, name: Target, catalog: Catalog, evidence: Evidence) {
  contents = contents_of(name, evidence)
  for (side, snapshot) in [(Side.before, name.snapshot), (Side.after, name.snapshot + 1)] {
    if catalog.is_before(snapshot - 1, snapshot) and not catalog.stays_into(name.path, snapshot) {
      @suspects.add(Suspect { side, contents })
    }
  }
}

// Serves one search, and so one catalog.
pub type Detector {
  memory: Memory,
  remembered: Map<Replacement, List<Text>> = Map(),  // the other paths of each move
  parted: Set<Stamp> = Set(),
  erased_contents: Set<Contents> = Set(),

  // A group is a file with its copies, and goes by the position of the one that was asked about
  // first. Copies count because rsync stores a file that was moved as a new one.
  group_of: Map<Size, Size> = Map(),
  paths_at: Map<(Size, Edge), List<Text>> = Map(),  // where a group's runs have an edge
}

// One end of a run, with the position of its snapshot.
type Edge = first(Size) | last(Size)

pub fn Detector.new(memory: Memory, requests: [Request]) -> Detector {
  var detector = Detector { memory }, erased = Set<(Text, Contents)>()
  for move in memory.moves { detector.add(move.replacement, move.other_path) }
  for each in memory.partings { detector.parted.add(Stamp(each.side, each.path, each.file)) }
  for request in requests {
    for item in request.items {
      if item.erased_at is none { continue }
      erased.add((item.path, item.contents))
      detector.erased_contents.add(item.contents)
    }
  }

  // Once its sign has been erased, a request's own move counts as a SeenMove does. That matters if
  // the erasure didn't record it, as none did before the list had a Memory.
  for request in requests {
    for move in request.moves {
      if [move.change.before, move.change.after].any(
        contents => erased.has((move.other_path, contents))
      ) {
        detector.add(move.change.replacement(), move.other_path)
      }
    }
  }

  detector
}

fn Detector.add(edit self, replacement: Replacement, other_path: Str) {
  @remembered.get_or_insert(replacement, []).push_unique(other_path)
}

// What two runs with other contents at one path are to each other.
pub type Succession =
  | apart  // They aren't in neighboring snapshots.
  // This search sees that the earlier file moved away, or that the later one moved in.
  | moved(Move)
  | recalled_move  // The sign of that has gone, or may have.
  | versions

// Both files have to have been read. `earlier_moves` has the other path of each move that the
// request's earlier searches saw.
pub fn Detector.judge(
  edit self,
  catalog: Catalog,
  path: Str,
  earlier: Run,
  later: Run,
  earlier_moves: Map<Change, Text>,
  edit evidence: Evidence,
  examine: fn(Size) -> Reading?,
) -> Succession {
  claim evidence.keeps_readings(old evidence)

  if not catalog.are_neighbors(earlier, later) { return :apart }
  before = evidence.known(earlier.file)?.contents else panic("the caller has read both files")
  after = evidence.known(later.file)?.contents else panic("the caller has read both files")
  change = Change { path, snapshot: catalog.snapshots[later.first].name, before, after }
  replacement = change.replacement()
  if @sign_of_move(catalog, replacement, earlier, later, edit evidence, examine)
      is some(other_path) {
    return :moved(Move { change, other_path })
  }

  if earlier_moves.get(change) is some(other_path)
      and not catalog.stays_into(other_path, later.first) {
    return :recalled_move
  }

  if @recalls(catalog, replacement, earlier, later) { :recalled_move } else { :versions }
}

// The two runs are the neighbors that make this replacement. Returns a path that the earlier file
// moved to just then, or that the later one came from.
fn Detector.sign_of_move(
  edit self,
  catalog: Catalog,
  replacement: Replacement,
  earlier: Run,
  later: Run,
  edit evidence: Evidence,
  examine: fn(Size) -> Reading?,
) -> Text? {
  claim evidence.keeps_readings(old evidence)

  is_known_edit = @memory.edits.has(replacement)
  for (file, contents, edge) in [
    (earlier.file, replacement.before, Edge.first(later.first)),
    (later.file, replacement.after, Edge.last(earlier.last)),
  ] {
    group = @group(catalog, file, edit evidence, examine)
    for path in @paths_at.get((group, edge)) else [] {
      if not (is_known_edit and @memory.bystanders.has(Bystander { path, contents })) {
        return path
      }
    }
  }

  none
}

fn Detector.group(
  edit self,
  catalog: Catalog,
  file: Size,
  edit evidence: Evidence,
  examine: fn(Size) -> Reading?,
) -> Size {
  claim evidence.keeps_readings(old evidence)

  if @group_of.get(file) is some(group) { return group }
  copies = evidence.copies_of(file, examine)
  paths = paths_of(copies, catalog)
  if paths.size == 1 { return file }  // It has never moved.

  for each in copies { @group_of[each] = file }
  for path in paths {
    for run in catalog.runs_at(path).filter(run => copies.has(run.file)) {
      @paths_at.get_or_insert((file, :first(run.first)), []).push(path)
      @paths_at.get_or_insert((file, :last(run.last)), []).push(path)
    }
  }

  file
}

fn paths_of(files: Set<Size>, catalog: Catalog) -> Set<Text> {
  var paths = Set<Text>()
  for file in files { paths.extend(catalog.files[file].paths) }
  paths
}

// Returns true if an erasure may have hidden that these two runs are a move.
fn Detector.recalls(
  self,
  catalog: Catalog,
  replacement: Replacement,
  earlier: Run,
  later: Run,
) -> Bool {
  other_paths = @remembered.get(replacement) else []
  if other_paths.any(path => not catalog.stays_into(path, later.first)) { return true }
  if @memory.edits.has(replacement) { return false }
  path = replacement.path
  @memory.has_suspect(replacement)
    or @is_parted(Stamp(:before, path, catalog.files[earlier.file].id), replacement.before)
    or @is_parted(Stamp(:after, path, catalog.files[later.file].id), replacement.after)
}

fn Detector.is_parted(self, stamp: Stamp, contents: Contents) -> Bool {
  @parted.has(stamp) and @erased_contents.has(contents)
}

// Returns every move and edit of these files and their copies, whoever those belong to.
pub fn Detector.observe(
  edit self,
  targets: [Target],
  catalog: Catalog,
  is_complete: Bool,
  edit evidence: Evidence,
  examine: fn(Size) -> Reading?,
) -> Memory {
  claim evidence.keeps_readings(old evidence)

  var seen = Memory {}, done = Set<Size>()
  var edited = Map<Contents, Set<Size>>()  // the snapshots that have them on one side of an edit
  for target in targets {
    if done.has(target.file) { continue }
    copies = evidence.copies_of(target.file, examine)
    done.add_all(copies)
    paths = paths_of(copies, catalog)
    if paths.size == 1 { continue }
    seen.add_partings(copies, paths, catalog)
    for path in paths {
      runs = catalog.runs_at(path)
      for at in 1..runs.size {
        if copies.has(runs[at - 1].file) != copies.has(runs[at].file) {
          @observe_pair(
            edit seen,
            edit edited,
            path,
            runs[at - 1],
            runs[at],
            catalog,
            edit evidence,
            examine,
          )
        }
      }
    }
  }

  for target in targets {
    contents = contents_of(target, evidence)
    snapshots = edited.get(contents) else continue

    // A name that an incomplete search didn't see beside an edit may yet show it to be a move.
    runs = catalog.runs_at(target.path)
    if is_complete
        or snapshots.all(
          at => runs.any(run => run.file == target.file and run.first <= at <= run.last)
        ) {
      seen.bystanders.add(Bystander { path: target.path, contents })
    }
  }

  seen
}

fn contents_of(target: Target, evidence: Evidence) -> Contents {
  evidence.known(target.file)?.contents else panic("a target has been read")
}

fn Memory.add_partings(edit self, copies: Set<Size>, paths: Set<Text>, catalog: Catalog) {
  var stretches = Set<(Size, Size)>()
  for path in paths {
    for run in catalog.runs_at(path) {
      if copies.has(run.file) { stretches.add((run.first, run.last)) }
    }
  }

  for path in paths {
    runs = catalog.runs_at(path)
    others = runs.filter(run => not copies.has(run.file))
    for run in runs.filter(each => copies.has(each.file)) {
      file = catalog.files[run.file].id
      if others.any(other => catalog.is_before(run.last, other.first))
          and stretches.any(
            ((first, last)) => catalog.is_before(run.first, first) and run.last < last
          ) {
        @partings.add(Parting { side: :before, path, file })
      }

      if others.any(other => catalog.is_before(other.last, run.first))
          and stretches.any(
            ((first, last)) => catalog.is_before(last, run.last) and first < run.first
          ) {
        @partings.add(Parting { side: :after, path, file })
      }
    }
  }
}

fn Detector.observe_pair(
  edit self,
  edit seen: Memory,
  edit edited: Map<Contents, Set<Size>>,
  path: Str,
  earlier: Run,
  later: Run,
  catalog: Catalog,
  edit evidence: Evidence,
  examine: fn(Size) -> Reading?,
) {
  claim evidence.keeps_readings(old evidence)

  if not catalog.are_neighbors(earlier, later) { return }
  before = evidence.reading(earlier.file, examine)?.contents else return
  after = evidence.reading(later.file, examine)?.contents else return
  replacement = Replacement { path, before, after }
  if @sign_of_move(catalog, replacement, earlier, later, edit evidence, examine)
      is some(other_path) {
    seen.moves.add(SeenMove { replacement, other_path })
  } else if not @recalls(catalog, replacement, earlier, later) {
    seen.edits.add(replacement)
    edited.get_or_insert(before, Set()).add(earlier.last)
    edited.get_or_insert(after, Set()).add(later.first)
  }
}
