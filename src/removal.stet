// The only code that removes anything from a backup.
import file_details
import io
import time { Date }
import ./areas { Area }
import ./attributes
import ./catalog { Catalog, Departure, File }
import ./failures
import ./inodes
import ./names
import ./plan { Batch, Siblings }
import ./retention { Hold }
import ./unlocking

// Removes the names in one folder, and records that in the catalog. Returns a message for each
// that couldn't be removed.
pub fn remove_batch(
  list_folder: Path,
  areas: [Area],
  batch: Batch,
  edit catalog: Catalog,
  today: Date,
) -> List<Text> {
  // It opens the batch's folder, and there removes only the batch's names.
  claim before unlocking.with_unlocked(_, opened, name, below, _) {
    planned = (old catalog).snapshots[batch.snapshot]
    opened.real_path == areas[planned.series].real_path
      and name == planned.name
      and below == batch.folder
  }

  claim before remove_name(_, name, file, _) {
    any target in batch.targets {
      name == names.split(target.path).1 and file.id == (old catalog).files.get(target.file)?.id
    }
  }

  snapshot = copy catalog.snapshots[batch.snapshot]
  area = areas[snapshot.series]
  top = area.full_path(snapshot.name)
  var problems = List<Text>()
  unlocking.with_unlocked(list_folder, area, snapshot.name, batch.folder, folder => {
    // A folder may have been marked since the search.
    new_mark = attributes.current_mark(area, snapshot.name, batch.folder) catch e {
      problems.push(failures.problem(names.join(top, batch.folder), e))
      return
    }

    for target in batch.targets {
      if new_mark is some(mark) { catalog.record_new_mark(target.file, mark) }
      if catalog.may_be_in_marked_folder(target.file, today) {
        path = names.show(names.join(top, target.path))
        problems.push("{path}: it may have a name in a folder that's marked for retention")
        continue
      }

      departure = remove_name(
        folder,
        names.split(target.path).1,
        catalog.files[target.file],
        today,
      ) catch e {
        cause = match e {
          io.Error(error) => error
          NewLink(seen) => {
            catalog.record_new_link(target.file, seen.links)
            folder.error("", :changed)
          }
        }

        problems.push(failures.problem(names.join(top, target.path), cause))
        continue
      }

      catalog.record(batch.snapshot, target.path, target.file, departure)
      if departure is :already_missing {
        problems.push(failures.problem(names.join(top, target.path), folder.error("", :changed)))
      }
    }
  }) catch io.Error(e) {
    problems.push(failures.problem(names.join(top, batch.folder), e))
    if failures.is_absent(e) {
      for target in batch.targets {
        catalog.record(batch.snapshot, target.path, target.file, :already_missing)
      }
    }
  }

  problems
}

data NewLink { links: Size }

fn remove_name(folder: io.Folder, name: Str, file: File, today: Date) -> Departure {
  claim never uses files except [files.read, io.Folder.remove]

  // A name is removed only if it was just seen to lead to the file that the search read.
  claim before io.Folder.remove(_, removed, _) {
    any file_details.metadata_in(_, checked) returned some(seen) {
      removed == name and checked == name and inodes.id_of(seen) == file.id
    }
  }

  // An open file still shows its link count once the name is gone.
  opened: io.File? = if file.kind is :regular {
    some(folder.open(name)) catch io.Error {
      reason: :missing | :link | :is_folder | :not_file,
      ..,
    } {
      none
    }
  } else {
    none
  }

  before = file_details.metadata_in(folder, name) else return :already_missing
  if before.device != file.id.device or before.inode != file.id.inode { return :already_missing }

  // A new link isn't in the saved list yet, so a crash after this removal could hide it.
  if before.links > file.links or file.has_new_link { fail NewLink { links: before.links } }
  if inodes.id_of(before) != file.id { fail folder.error(name, :changed) }

  if opened is some(handle) and not file_details.metadata_of(handle).is_same_file(before) {
    fail folder.error(name, :changed)
  }

  // The attribute changes neither size nor time, and may have been set since the file was read.
  if opened is some(handle) and retention.is_in_force(attributes.retention_of(handle), today) {
    fail folder.error(name, :changed)
  }

  folder.remove(name, durable: false)

  // The name is gone even if the count can't be read again.
  handle = opened else return :removed(before.links - 1)
  after = file_details.metadata_of(handle) catch _ { return :removed(before.links - 1) }
  :removed(after.links)
}

type Fate = removed | retained | not_empty

// What became of some empty folders. `retained` has the full path of each that's kept for
// retention, and `problems` a message for each other that couldn't be removed.
pub data Sweep { removed: Size = 0, retained: List<Text> = [], problems: List<Text> = [] }

// `top` is the full path of the folder's snapshot.
fn Sweep.add(edit self, top: Str, path: Str, fate: Fate) {
  match fate {
    :removed => @removed += 1
    :retained => @retained.push(names.join(top, path))
    :not_empty => {}
  }
}

// A folder that's no longer there is no problem.
fn Sweep.add_failure(edit self, top: Str, path: Str, failure: io.Error) {
  if failures.is_absent(failure) { return }
  @problems.push(failures.problem(names.join(top, path), failure))
}

// Removes those of the folders that are empty, unless user.retention holds on them. A mark can be
// set at any time, so the marks are read at three points:
// 1. Before the parent is unlocked, so that it's left alone if nothing in it is to go.
// 2. Once it's unlocked, which may have meant waiting, for a late mark on it or above it.
// 3. Just before each removal, for a late mark on that folder itself.
pub fn remove_empty(
  list_folder: Path,
  area: Area,
  snapshot: Str,
  siblings: Siblings,
  today: Date,
) -> Sweep {
  // It opens their parent, and there removes only these folders.
  claim before unlocking.with_unlocked(_, opened, name, below, _) {
    opened.real_path == area.real_path and name == snapshot and below == siblings.parent
  }

  claim before remove_folder(_, name, _, _) {
    any path in siblings.paths { name == names.split(path).1 }
  }

  // It goes by the mark that the parent is under, as read while the parent is unlocked.
  claim before remove_folder(_, _, above, day) {
    day == today
      and last attributes.current_mark(_, in_snapshot, below) returned mark
      and in_snapshot == snapshot
      and below == siblings.parent
      and above == mark?.hold
  }

  top = area.full_path(snapshot)
  var sweep = Sweep {}, going = List<Text>()
  for path in siblings.paths {
    invariant every each in going { siblings.paths.has(each) }

    fate = reason_to_stay(area, snapshot, path, today) catch e {
      sweep.add_failure(top, path, e)
      continue
    }

    if fate is some(staying) { sweep.add(top, path, staying) } else { going.push(path) }
  }

  // A parent that has nothing to lose isn't touched, so it can't fail the run either.
  if going.is_empty() { return sweep }

  var parent_failure: io.Error? = none
  unlocking.with_unlocked(list_folder, area, snapshot, siblings.parent, parent => {
    // This is the second reading of the marks.
    above = attributes.current_mark(area, snapshot, siblings.parent) catch e {
      parent_failure = e
      return
    }

    for path in going {
      fate = remove_folder(parent, names.split(path).1, above?.hold, today) catch e {
        sweep.add_failure(top, path, e)
        continue
      }

      sweep.add(top, path, fate)
    }
  }) catch io.Error(e) {
    parent_failure = e
  }

  if parent_failure is some(failure) {
    for path in going { sweep.add_failure(top, path, failure) }
  }

  sweep
}

// Returns none if the folder looks as if it can go. This has the first reading of the marks.
fn reason_to_stay(area: Area, snapshot: Str, path: Str, today: Date) -> Fate? {
  if not area.folder.list_names(names.join(snapshot, path)).is_empty() { return :not_empty }
  mark = attributes.current_mark(area, snapshot, path)
  if retention.is_in_force(mark?.hold, today) { :retained } else { none }
}

// Linux checks that it's an empty folder in the same step, so whatever came meanwhile is safe.
// `above` is the longest hold on `parent` and the folders above it.
fn remove_folder(parent: io.Folder, name: Str, above: Hold?, today: Date) -> Fate {
  claim never uses files except [files.read, io.Folder.remove_folder_if_empty]
  claim before io.Folder.remove_folder_if_empty(_, removed, _) { removed == name }

  // No folder goes while user.retention holds on it.
  claim before io.Folder.remove_folder_if_empty(_, _, _) {
    last attributes.retention_of_folder returned own
      and not retention.is_in_force(own, today)
      and not retention.is_in_force(above, today)
  }

  // This is the third reading of the marks.
  hold = retention.longer(attributes.retention_of_folder(parent.subfolder(name)), above)
  if retention.is_in_force(hold, today) { return :retained }
  if parent.remove_folder_if_empty(name, durable: false) { :removed } else { :not_empty }
}
