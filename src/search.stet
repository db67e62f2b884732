// Reads the backups. Nothing here changes them, or follows a symbolic link.
import codec
import cores
import file_details
import file_trees
import io
import sha256
import system
import unix
import ./areas { Area }
import ./attributes { Level }
import ./catalog { Catalog, Entry, FileId, Kind, Snapshot }
import ./evidence { Reading }
import ./failures
import ./inodes
import ./names
import ./requests { Contents }
import ./retention { FolderMark, Hold, longer }

// `gaps` has a message for each thing that couldn't be read.
pub data Scan { catalog: Catalog, gaps: List<Text> }

// Names in such a folder would be counted twice, which would hide as many outside names.
pub data ReachedTwice { folder: Text }

pub ReachedTwice is Shown {
  fn text(self) -> LogLine {
    "{@folder} would be searched twice. Do the searched folders overlap?"
  }
}

data FolderSeen { path: Text, device: Int, inode: Int }

data Listing {
  snapshot: Snapshot,
  entries: List<Entry> = [],
  folders: List<FolderSeen> = [],
  marked: Map<Text, FolderMark> = Map(),  // each folder that's under a mark, its own or another's
  gaps: List<Text> = [],
  unlisted: List<Text> = [],  // the path of each gap
  hold_on_gaps: Hold? = none,
}

data Progress { scan: Scan, folders: Set<(Int, Int)> = Set() }

// Lists every snapshot, several at a time.
pub fn scan(areas: [Area]) -> Scan {
  listed = areas.map(area => area.snapshots())
  var snapshots = List<Snapshot>()
  for series, each in listed {
    for (name, _) in each { snapshots.push(Snapshot { series, name }) }
  }

  var progress = cores.fold(
    snapshots,
    :in_order,
    Progress { scan: Scan { catalog: Catalog.new(), gaps: [] } },
    snapshot => list_snapshot(areas[snapshot.series], snapshot),
    (edit so_far, take listing) => so_far.add(listing),
  )

  for at, area in areas {
    if area.snapshots() != listed[at] {
      progress.scan.gaps.push(
        "{names.show(area.real_path)}: its snapshots changed during the search"
      )
    }
  }

  take progress.scan
}

fn Progress.add(edit self, listing: Listing) {
  for folder in listing.folders {
    if not @folders.add((folder.device, folder.inode)) { fail ReachedTwice { folder: folder.path } }
  }

  @scan.catalog.add_snapshot(listing.snapshot, listing.entries, listing.unlisted)
  @scan.gaps.extend(listing.gaps)
  @scan.catalog.hold_on_gaps = longer(@scan.catalog.hold_on_gaps, listing.hold_on_gaps)
}

fn list_snapshot(area: Area, snapshot: Snapshot) -> Listing {
  var listing = Listing { snapshot }
  top = area.full_path(snapshot.name)
  area.with_folder(snapshot.name, folder => listing.walk(top, folder)) catch e {
    listing.add_gap(top, "", e)
  }

  listing
}

fn Listing.walk(edit self, top: Str, folder: io.Folder) {
  @add(top, "", file_details.metadata_of(folder))
  var levels: List<Level> = [Level.at_top(folder)]  // from the top down to the folder at hand
  @note_mark("", levels[0])
  file_trees.walk_in(folder, entry => {
    if entry.event is :leaving(..) { return :enter }
    path = system.decode_file_name(entry.relative_path)
    metadata = {
      if entry.event is :found(:folder) {
        depth = path.count("/")
        levels.truncate(depth + 1)
        level = levels[depth].below(folder, names.split(path).1)
        @note_mark(path, level)
        levels.push(level)
      }

      metadata_of_entry(entry)
    } catch e {
      @add_gap(top, path, e)
      return :skip
    }

    if metadata is some(found) { @add(top, path, found) }
    :enter
  })
}

fn Listing.note_mark(edit self, path: Str, level: Level) {
  if level.mark is some(mark) { @marked[path] = mark }
}

// Returns the mark on the folder that holds `path`.
fn Listing.mark_above(self, path: Str) -> FolderMark? {
  if @marked.is_empty() { return none }
  @marked.get(path[..path.find_last('/') else 0])
}

fn Listing.add_gap(edit self, top: Str, path: Str, failure: io.Error) {
  @gaps.push(failures.problem(names.join(top, path), failure))
  @unlisted.push(path)

  // It only has a mark of its own if it's a folder, and that could be opened.
  hold = @marked.get(path)?.hold else @mark_above(path)?.hold
  @hold_on_gaps = longer(@hold_on_gaps, hold)
}

fn metadata_of_entry(entry: file_trees.WalkEntry) -> unix.Metadata? {
  if entry.event is :failed(reason) { fail file_trees.error_at(entry, reason) }
  file_trees.metadata_of(entry)
}

fn Listing.add(edit self, top: Str, take path: Text, metadata: unix.Metadata) {
  if metadata.kind is :folder {
    @folders.push(FolderSeen {
      path: names.join(top, path),
      device: metadata.device,
      inode: metadata.inode,
    })

    return
  }

  kind: Kind = match metadata.kind {
    :file => :regular
    :link => :symlink
    else => :special
  }

  folder_mark = @mark_above(path)
  @entries.push(Entry {
    path,
    id: inodes.id_of(metadata),
    kind,
    links: metadata.links,
    folder_mark,
  })
}

// Reads the catalog's file at `position`. If that fails, it adds to `gaps` and returns none.
pub fn examine(areas: [Area], catalog: Catalog, position: Size, edit gaps: List<Text>) -> Reading? {
  claim gaps.size == (old gaps).size + if result is none { 1 } else { 0 }

  file = catalog.files[position]
  (series, below) = first_name_of(catalog, position)
  area = areas[series]
  read_file(area.folder, below, file.kind, file.id) catch e {
    gaps.push(failures.problem(area.full_path(below), e))
    none
  }
}

// Returns the birth time of the catalog's file at `position`, without reading the file. It may be
// anyone's, so it's no gap if it can't be opened.
pub fn look_up_birth_time(areas: [Area], catalog: Catalog, position: Size) -> Int? {
  seen = catalog.files[position]
  if seen.kind is not :regular { return none }
  (series, below) = first_name_of(catalog, position)
  {
    file = areas[series].folder.open(below)
    if inodes.id_of(file_details.metadata_of(file)) == seen.id {
      inodes.birth_time(file.handle)
    } else {
      none
    }
  } catch _ {
    none
  }
}

// Returns the position of a searched folder, and a path to the file from there.
fn first_name_of(catalog: Catalog, position: Size) -> (Size, Text) {
  path = catalog.files[position].paths[0]
  run = catalog.runs_at(path).first_where(each => each.file == position)
    else panic("a file has a run at each of its paths")
  snapshot = catalog.snapshots[run.first]
  (snapshot.series, names.join(snapshot.name, path))
}

fn read_file(top: io.Folder, path: Str, kind: Kind, id: FileId) -> Reading {
  var hash = sha256.Sha256.new(), retention: Hold? = none, created: Int? = none
  metadata = if kind is :regular {
    file = top.open(path)
    file.read_with(chunk => hash.add(chunk))
    retention = attributes.retention_of(file)
    created = inodes.birth_time(file.handle) catch reason { fail file.error(reason) }
    some(file_details.metadata_of(file))
  } else {
    if kind is :symlink { hash.add(file_details.link_target_in(top, path)) }
    file_details.metadata_in(top, path)
  }

  if metadata.map(inodes.id_of) != id { fail top.error(path, :changed) }

  // The prefix keeps a link from matching a regular file that holds the link's target.
  prefix = if kind is :regular { "" } else { "{kind.name}:" }
  Reading {
    contents: Contents { size: id.size, digest: "{prefix}{codec.hex(hash.digest())}" },
    retention,
    created,
  }
}

// Returns the folders that a snapshot now has at or below `top`, in the order of their names. One
// that can't be listed is left out, and added to `gaps`.
pub fn folders_within(area: Area, snapshot: Str, top: Str, edit gaps: List<Text>) -> List<Text> {
  claim every path in result { names.is_at_or_below(path, top) }

  var found = List<Text>(), pending: List<Text> = [top]
  while pending.pop() is some(path) {
    below = names.join(snapshot, path)
    entries = area.folder.list(below) catch e {
      if not failures.is_absent(e) { gaps.push(failures.problem(area.full_path(below), e)) }
      continue
    }

    for _, entry in reverse entries {
      if entry.stat.kind is :folder { pending.push("{path}/{entry.name}") }
    }

    found.push(path)
  }

  found
}
