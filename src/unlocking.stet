// Unlocks one folder at a time, and gives it back its mode and time.
//
// A note of both is on the disk, beside the standing list, from before the folder is touched until
// it's restored. So after a kill or a power cut, `recover` can finish the job.
import file_details
import io
import json { Json }
import system { FileTime }
import unix { Process }
import ./areas { Area }
import ./inodes
import ./names

const owner_may_edit = 0o300
const set_group_id = 0o2000

// `path` starts at the snapshot's top.
data Note {
  area: Text,
  snapshot: Text,
  path: Text,
  device: Int,
  inode: Int,
  created: Int? = none,
  mode: Mode,
  modified: FileTime,
}

type Mode = Int where 0 <= it <= 0o7777

Note is Json { is_saved = true }

// These end the run, whereas after an `io.Error` the folder is as it was, and others can be tried.
pub type UnlockError =
  | note_failed(io.Error)
  | not_restored(io.Error)
  | damaged_note
  | not_searched(area: Text)

pub UnlockError is Shown {
  fn text(self) -> LogLine {
    match self {
      :note_failed(cause) => "stopped, since the note of an unlocked folder can't be kept: {cause}"
      :not_restored(cause) =>
        "a folder may still be unlocked, and the next erasure will try to restore it: {cause}"
      :damaged_note => "unlocked.json, beside the standing list, is damaged"
      :not_searched(area) => "an interrupted erasure may have left a folder unlocked in {area}, so search that too. If it's gone for good, delete unlocked.json, beside the standing list"
    }
  }
}

// Calls `work` while the folder at `path` in a snapshot is writable.
pub fn with_unlocked(list_folder: Path, area: Area, snapshot: Str, path: Str, work: fn(io.Folder)) {
  claim never uses files except [
    files.read,
    work,
    io.Folder.lock,
    io.Folder.sync,
    file_details.set_metadata,
    io.save_private,
    io.remove,
  ]

  // The note has the mode and time that the folder was seen with before it's unlocked.
  claim before edit_under_note(_, _, note, _) {
    any file_details.metadata_of returned seen {
      seen.mode == note.mode and seen.modified == note.modified
    }
  }

  area.with_folder(names.join(snapshot, path), folder => {
    // A run with another list would otherwise take the unlocked mode for the folder's own.
    _lock = folder.lock(wait: 1m)
    before = file_details.metadata_of(folder)
    check_restorable(folder, before)
    note = Note {
      area: area.real_path,
      snapshot,
      path,
      device: before.device,
      inode: before.inode,
      created: birth_time(folder),
      mode: before.mode,
      modified: before.modified,
    }

    edit_under_note(list_folder, folder, note, work)
  })
}

fn birth_time(folder: io.Folder) -> Int? {
  inodes.birth_time(folder.handle) catch reason { fail folder.error("", reason) }
}

// Fails if this user could change the folder, but not change it back.
fn check_restorable(folder: io.Folder, before: unix.Metadata) {
  // Anyone in a folder's group may be able to remove its files, but only its owner can set its
  // time.
  file_details.set_metadata(folder, modified: before.modified)

  if is_locked(before.mode) and could_lose_group_bit(before) and Process.user() != 0 {
    fail folder.error("", :denied)
  }
}

fn is_locked(mode: Int) -> Bool { (mode & owner_may_edit) != owner_may_edit }

// Linux drops the set-group-ID bit when someone outside the folder's group changes the mode. That
// includes root, if it runs without its capabilities.
fn could_lose_group_bit(folder: unix.Metadata) -> Bool {
  (folder.mode & set_group_id) != 0 and not is_member_of(folder.group)
}

fn is_member_of(group: Int) -> Bool {
  Process.group() == group or (Process.groups() is :ok(groups) and groups.has(group))
}

fn edit_under_note(list_folder: Path, folder: io.Folder, note: Note, work: fn(io.Folder)) {
  claim before unlock(_, _) { io.save_private returned _ }
  claim after unlock(_, _) returned _ { restore called }
  claim before io.remove(_, _) { restore returned _ }
  claim before restore(_, restored) { restored == note }

  io.save_private("{list_folder}/unlocked.json", json.encode(note)) catch e {
    fail UnlockError.note_failed(e)
  }

  var refusal: io.Error? = none
  unlock(folder, note) catch e { refusal = e }
  if refusal is none { work(folder) }
  restore(folder, note) catch e { fail UnlockError.not_restored(e) }

  // If a power cut brings the note back, the folder is just restored again.
  io.remove("{list_folder}/unlocked.json", durable: false) catch e {
    fail UnlockError.note_failed(e)
  }

  if refusal is some(cause) { fail cause }
}

// Root leaves a mode that it might not get back. With its capabilities, it can remove names anyway.
fn unlock(folder: io.Folder, note: Note) {
  if is_locked(note.mode) and not could_lose_group_bit(file_details.metadata_of(folder)) {
    file_details.set_metadata(folder, mode: note.mode | owner_may_edit)
  }
}

// This also makes the removals in the folder durable.
fn restore(folder: io.Folder, note: Note) {
  claim if succeeds {
    io.Folder.sync returned _
      and last file_details.metadata_of returned seen
      and seen.mode == note.mode
      and seen.modified == note.modified
  }

  if file_details.metadata_of(folder).mode != note.mode {
    file_details.set_metadata(folder, mode: note.mode)
  }

  file_details.set_metadata(folder, modified: note.modified)
  folder.sync()

  now = file_details.metadata_of(folder)
  if now.mode != note.mode or now.modified != note.modified { fail folder.error("", :changed) }
}

pub fn is_interrupted(list_folder: Path) -> Bool { io.exists("{list_folder}/unlocked.json") }

// Restores the folder that an interrupted run left unlocked, if there is one.
pub fn recover(list_folder: Path, areas: [Area]) {
  claim never uses files except [
    files.read,
    io.Folder.lock,
    io.Folder.sync,
    file_details.set_metadata,
    io.remove,
  ]
  claim before io.remove(_, _) { find_and_restore returned _ }

  saved = io.read("{list_folder}/unlocked.json") catch io.Error { reason: :missing, .. } { return }
  note = json.decode_saved<Note>(saved) catch _ { fail UnlockError.damaged_note }
  is_restored = find_and_restore(areas, note) catch e { fail UnlockError.not_restored(e) }
  if not is_restored {
    if not areas.any(area => area.real_path == note.area) {
      fail UnlockError.not_searched(note.area)
    }

    folder = names.show(names.join(note.area, names.join(note.snapshot, note.path)))
    io.print_error("{folder} was left unlocked, and has since been removed or replaced")
  }

  io.remove("{list_folder}/unlocked.json")
}

// A rotation may have renamed the snapshot since, so the folder is known by its inode.
fn find_and_restore(areas: [Area], note: Note) -> Bool {
  // Its own area comes first, so that an unreadable folder in another is no obstacle.
  for at in List.filled_by(areas.size, at => at).sorted_by(at => areas[at].real_path != note.area) {
    area = areas[at]
    for path in note.possible_paths(area) {
      is_restored = area.with_folder(path, folder => {
        _lock = folder.lock(wait: 1m)
        is_same = note.is_about(folder, area)
        if is_same { restore(folder, note) }
        is_same
      }) catch io.Error { reason: :missing | :not_folder | :link, .. } {
        false
      }

      if is_restored { return true }
    }
  }

  false
}

// These don't depend on whether either run searched a series or a tree. Its old path comes first.
fn Note.possible_paths(self, area: Area) -> List<Text> {
  in_area = names.join(@snapshot, @path)
  in_subfolder = in_area.cut('/').1 else ""
  var paths: List<Text> = [in_area, in_subfolder]
  for (name, _) in area.subfolders() {
    paths.extend([names.join(name, in_subfolder), names.join(name, in_area)])
  }

  paths
}

fn Note.is_about(self, folder: io.Folder, area: Area) -> Bool {
  found = file_details.metadata_of(folder)

  // A disk may have another device number after a restart.
  is_same_disk = found.device == @device or area.real_path == @area
  if not is_same_disk or found.inode != @inode { return false }

  // Once a snapshot has expired, the next backup may get its inodes.
  created = birth_time(folder)
  created is none or @created is none or created == @created
}
