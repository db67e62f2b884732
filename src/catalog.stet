// What a search has seen: which file had which name in which snapshots.
//
// Most names lead to the same file in hundreds of snapshots, so the catalog keeps one run for each
// such stretch. Its size follows the number of distinct files, and not the number of names.
import json { Json }
import time { Date }
import ./names
import ./retention { FolderMark, Hold, is_in_force }

// One file, whatever its names. During one run, the size and time tell it from a later file that
// reuses its inode.
pub data FileId { device: Int, inode: Int, size: Int, modified_seconds: Int, modified_nanos: Int }
pub FileId is Json

// `special` is a pipe, a socket or a device, which has no contents.
pub type Kind = regular | symlink | special

// One name in one snapshot. `path` starts at the snapshot's top.
pub data Entry { path: Text, id: FileId, kind: Kind, links: Size, folder_mark: FolderMark? = none }

// `series` is a position among the searched folders. `name` is empty if that's a single tree.
pub data Snapshot { series: Size, name: Text }

pub data File {
  id: FileId,
  kind: Kind,
  links: Size,            // the link count, which counts its names anywhere on the disk
  names_found: Size = 0,  // its names in the searched folders
  paths: List<Text> = [],
  has_new_link: Bool = false,       // whether its link count has risen since the scan
  folder_mark: FolderMark? = none,  // the longest above any of its names
}

// A stretch of neighboring snapshots in one series, in which one path leads to one file.
pub data Run { file: Size, first: Size, last: Size }

pub type Catalog {
  pub readonly snapshots: List<Snapshot> = [],
  pub readonly files: List<File> = [],
  pub readonly runs: Map<Text, List<Run>> = Map(),  // by path, in the order of the snapshots
  pub hold_on_gaps: Hold? = none,  // the longest on a folder in which something couldn't be listed
  positions: Map<FileId, Size> = Map(),
  unlisted: Map<Size, List<Text>> = Map(),  // the paths that couldn't be listed, by snapshot
  // the snapshots and paths of names that have gone since the scan
  gone: Set<(Size, Text)> = Set(),
}
  // A file lists every path that it was seen at, so a mark on any of them is noticed.
  claim every path, runs in @runs {
    every run in runs { run.file < @files.size and @files[run.file].paths.has(path) }
  }

  claim every id, at in @positions { at < @files.size and @files[at].id == id }
  claim every at, file in @files { @positions.get(file.id) == at }

pub fn Catalog.new() -> Catalog { Catalog {} }

// Adds a snapshot that comes after those that have been added. `unlisted` has the paths in it that
// couldn't be listed, where its top is the empty one.
pub fn Catalog.add_snapshot(
  edit self,
  take snapshot: Snapshot,
  entries: [Entry],
  unlisted: [Text] = [],
) {
  now = @snapshots.size
  @unlisted[now] = unlisted
  follows = @snapshots.last()?.series == snapshot.series
  @snapshots.push(snapshot)

  for entry in entries {
    position = @positions.get_or_insert(entry.id, @files.size)
    if position == @files.size {
      @files.push(File { id: entry.id, kind: entry.kind, links: entry.links })
    }

    edit file = @files[position]
    edit runs = @runs.get_or_insert(entry.path, [])
    file.links = max(file.links, entry.links)  // A backup may add links during the search.
    file.names_found += 1
    if entry.folder_mark is some(mark) { file.add_mark(mark) }
    if follows and runs.last() is some(run) and run.file == position and run.last == now - 1 {
      runs[runs.size - 1].last = now
      continue
    }

    if file.names_found == 1 or runs.all(run => run.file != position) {
      file.paths.push(entry.path)
    }

    runs.push(Run { file: position, first: now, last: now })
  }
}

fn File.add_mark(edit self, mark: FolderMark) {
  if mark.outranks(@folder_mark) { @folder_mark = mark }
}

pub fn Catalog.runs_at(self, path: Str) -> [Run] { @runs.get(path) else [] }

pub fn Catalog.position_of(self, id: FileId) -> Size? {
  claim never panics
  claim if result is some(at) { at < @files.size and @files[at].id == id }

  @positions.get(id)
}

// Returns true if `later` begins in the very next snapshot after `earlier` ends.
pub fn Catalog.are_neighbors(self, earlier: Run, later: Run) -> Bool {
  later.first == earlier.last + 1
    and @snapshots[earlier.last].series == @snapshots[later.first].series
}

// Returns true if these are the positions of two snapshots in one series, in this order.
pub fn Catalog.is_before(self, earlier: Int, later: Int) -> Bool {
  0 <= earlier < later < @snapshots.size and @snapshots[earlier].series == @snapshots[later].series
}

// Returns true if `path` leads to one file in this snapshot and in the one before. Then nothing
// moved to it or from it, though a search that missed one of the two names may have thought so.
pub fn Catalog.stays_into(self, path: Str, snapshot: Size) -> Bool {
  @runs_at(path).any(run => run.first < snapshot <= run.last)
}

pub fn Catalog.may_have_missed(self, snapshot: Size, path: Str) -> Bool {
  (@unlisted.get(snapshot) else []).any(top => top.is_empty() or names.is_within(path, top))
}

pub fn Catalog.is_gone(self, snapshot: Size, path: Str) -> Bool { @gone.has((snapshot, path)) }

// Returns true if the search saw that `path` leads to this file in this snapshot, and it's not
// gone.
pub spec fn Catalog.has_name(self, snapshot: Size, path: Str, file: Size) -> Bool {
  not @is_gone(snapshot, path)
    and any run in @runs_at(path) { run.file == file and run.first <= snapshot <= run.last }
}

// Returns true if each position stands for the same snapshot or file in both catalogs.
pub spec fn Catalog.has_same_files(self, other: Catalog) -> Bool {
  @snapshots == other.snapshots
    and @files.size == other.files.size
    and every at, file in @files { file.id == other.files[at].id }
}

pub fn Catalog.record_new_link(edit self, file: Size, links: Size) {
  @files[file].links = max(@files[file].links, links)
  @files[file].has_new_link = true
}

pub fn Catalog.record_new_mark(edit self, file: Size, mark: FolderMark) {
  @files[file].add_mark(mark)
}

// A name that wasn't found could be in the part of a marked folder that couldn't be listed.
pub fn Catalog.may_be_in_marked_folder(self, position: Size, today: Date) -> Bool {
  file = @files[position]
  is_in_force(file.folder_mark?.hold, today)
    or (is_in_force(@hold_on_gaps, today) and file.links > file.names_found)
}

// What became of a name that was to be removed. `removed` has the link count just afterward.
pub type Departure = removed(links_left: Size) | already_missing

pub fn Catalog.record(edit self, snapshot: Size, path: Str, file: Size, departure: Departure) {
  @gone.add((snapshot, path))
  @files[file].lose_name(departure)
}

fn File.lose_name(edit self, departure: Departure) {
  require @names_found > 0

  // Only a link count of zero makes up for a name that wasn't found.
  claim departure is :removed(0) or @links - @names_found >= old @links - old @names_found
  claim if @links == 0 and old @links > 0 { departure is :removed(0) }
  claim if departure is :removed(links_left) { @links >= links_left }

  @names_found -= 1
  match departure {
    :removed(0) => @links = 0

    // A lower count means that someone else has removed names, and those may have been found ones.
    :removed(links_left) => @links = max(links_left, @links - 1)

    // It may have been moved and not removed, so it now counts as a name outside.
    :already_missing => {}
  }
}
