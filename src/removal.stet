// The only code that removes anything from a backup.
import file_details
import io
import time { Date }
import ./areas { Area }
import ./catalog { Catalog, Departure, File }
import ./names
import ./plan { Batch, Siblings }
import ./retention
import ./search
import ./unlocking

// Removes the names in one folder, and records that in the catalog. Returns a message for each
// that couldn't be removed.
pub fn remove_batch(
  list: Path,
  areas: [Area],
  batch: Batch,
  edit catalog: Catalog,
  today: Date,
) -> List<Text> {
  // It opens the batch's folder, and there removes only the batch's names.
  claim before unlocking.with_unlocked(_, opened, name, below, _) {
    planned = (old catalog).snapshots[batch.snapshot]
    opened.real_path == areas[planned.series].real_path
      and name == planned.name
      and below == batch.folder
  }

  claim before remove_name(_, name, file, _) {
    any target in batch.targets {
      name == names.split(target.path).1 and file.id == (old catalog).files.get(target.file)?.id
    }
  }

  snapshot = copy catalog.snapshots[batch.snapshot]
  area = areas[snapshot.series]
  top = area.full_path(snapshot.name)
  var problems = List<Text>()
  unlocking.with_unlocked(list, area, snapshot.name, batch.folder, folder => {
    // A folder may have been marked since the search.
    new_mark = search.current_mark(area, snapshot.name, batch.folder) catch e {
      problems.push(search.problem(names.join(top, batch.folder), e))
      return
    }

    for target in batch.targets {
      if new_mark is some(mark) { catalog.record_new_mark(target.file, mark) }
      if catalog.may_be_in_marked_folder(target.file, today) {
        path = names.show(names.join(top, target.path))
        problems.push("{path}: it may have a name in a folder that's marked for retention")
        continue
      }

      departure = remove_name(
        folder,
        names.split(target.path).1,
        catalog.files[target.file],
        today,
      ) catch e {
        cause = match e {
          io.Error(error) => error
          NewLink(seen) => {
            catalog.record_new_link(target.file, seen.links)
            folder.error("", :changed)
          }
        }

        problems.push(search.problem(names.join(top, target.path), cause))
        continue
      }

      catalog.record(batch.snapshot, target.path, target.file, departure)
      if departure is :already_missing {
        problems.push(search.problem(names.join(top, target.path), folder.error("", :changed)))
      }
    }
  }) catch io.Error(e) {
    problems.push(search.problem(names.join(top, batch.folder), e))
    if search.is_absent(e) {
      for target in batch.targets {
        catalog.record(batch.snapshot, target.path, target.file, :already_missing)
      }
    }
  }

  problems
}

data NewLink { links: Size }

fn remove_name(folder: io.Folder, name: Str, file: File, today: Date) -> Departure {
  claim never uses files except [files.read, io.Folder.remove]

  // A name is removed only if it was just seen to lead to the file that the search read.
  claim before io.Folder.remove(_, removed, _) {
    any file_details.metadata_in(_, checked) returned some(seen) {
      removed == name and checked == name and search.id_of(seen) == file.id
    }
  }

  // An open file still shows its link count once the name is gone.
  opened: io.File? = if file.kind is :regular {
    some(folder.open(name)) catch io.Error {
      reason: :missing | :link | :is_folder | :not_file,
      ..,
    } {
      none
    }
  } else {
    none
  }

  before = file_details.metadata_in(folder, name) else return :already_missing
  if before.device != file.id.device or before.inode != file.id.inode { return :already_missing }

  // A new link isn't in the saved list yet, so a crash after this removal could hide it.
  if before.links > file.links or file.has_new_link { fail NewLink { links: before.links } }
  if search.id_of(before) != file.id { fail folder.error(name, :changed) }

  if opened is some(handle) and not file_details.metadata_of(handle).is_same_file(before) {
    fail folder.error(name, :changed)
  }

  // The attribute changes neither size nor time, and may have been set since the file was read.
  if opened is some(handle) and retention.is_in_force(search.retention_of(handle), today) {
    fail folder.error(name, :changed)
  }

  folder.remove(name, durable: false)

  // The name is gone even if the count can't be read again.
  handle = opened else return :removed(before.links - 1)
  after = file_details.metadata_of(handle) catch _ { return :removed(before.links - 1) }
  :removed(after.links)
}

// Removes those of the folders that are empty, and adds them to `count`. Returns a message for each
// empty one that couldn't be removed.
pub fn remove_empty(
  list: Path,
  area: Area,
  snapshot: Str,
  siblings: Siblings,
  edit count: Size,
) -> List<Text> {
  // It opens their parent, and there removes only these folders.
  claim before unlocking.with_unlocked(_, opened, name, below, _) {
    opened.real_path == area.real_path and name == snapshot and below == siblings.parent
  }

  claim before remove_folder(_, name) {
    any path in siblings.paths { name == names.split(path).1 }
  }

  top = area.full_path(snapshot)
  var problems = List<Text>(), empty = List<Text>()
  for path in siblings.paths {
    invariant every each in empty { siblings.paths.has(each) }

    inside = area.folder.list_names(names.join(snapshot, path)) catch e {
      if not search.is_absent(e) { problems.push(search.problem(names.join(top, path), e)) }
      continue
    }

    if inside.is_empty() { empty.push(path) }
  }

  // A parent that has nothing to lose isn't touched, so it can't fail the run either.
  if empty.is_empty() { return problems }

  unlocking.with_unlocked(list, area, snapshot, siblings.parent, parent => {
    for path in empty {
      is_removed = remove_folder(parent, names.split(path).1) catch e {
        problems.push(search.problem(names.join(top, path), e))
        continue
      }

      if is_removed { count += 1 }
    }
  }) catch io.Error(e) {
    if not search.is_absent(e) {
      problems.append(empty.map(path => search.problem(names.join(top, path), e)))
    }
  }

  problems
}

// Linux checks that it's an empty folder in the same step, so whatever came meanwhile is safe.
fn remove_folder(parent: io.Folder, name: Str) -> Bool {
  claim never uses files except [io.Folder.remove_folder_if_empty]
  claim before io.Folder.remove_folder_if_empty(_, removed, _) { removed == name }

  parent.remove_folder_if_empty(name, durable: false)
}
