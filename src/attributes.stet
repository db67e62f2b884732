// Reads the attribute user.retention, of a file or of the folders above it.
import io
import system
import unix { FileInfo }
import ./areas { Area }
import ./retention { FolderMark, Hold }

const retention_attribute = "user.retention"

// A folder on the way down from a snapshot's top, with the mark that it's under. It stays open,
// since opening each folder from the top would be slow in a deep tree.
pub type Level {
  opened: io.Folder?,  // none for the top itself, which the caller has open
  pub readonly mark: FolderMark?,
}

pub fn Level.at_top(top: io.Folder) -> Level {
  Level { opened: none, mark: retention.folder_mark(retention_of_folder(top), none) }
}

// Opens this folder's subfolder `name`, and reads its attribute.
pub fn Level.below(self, top: io.Folder, name: Str) -> Level {
  opened = if @opened is some(parent) { parent.subfolder(name) } else { top.subfolder(name) }
  mark = retention.folder_mark(retention_of_folder(opened), @mark)
  Level { opened, mark }
}

// Reads the mark that a snapshot's folder is under now.
pub fn current_mark(area: Area, snapshot: Str, folder: Str) -> FolderMark? {
  area.with_folder(snapshot, top => {
    var level = Level.at_top(top)
    for name in folder.split('/') {
      if name != "" { level = level.below(top, name) }
    }

    level.mark
  })
}

pub fn retention_of(file: io.File) -> Hold? {
  attribute_of(file.handle) catch reason { fail file.error(reason) }
}

pub fn retention_of_folder(folder: io.Folder) -> Hold? {
  attribute_of(folder.handle) catch reason { fail folder.error("", reason) }
}

fn attribute_of(handle: system.OpenFile) -> Hold? {
  match FileInfo.get_attribute(handle, retention_attribute) {
    :ok(value) => Hold.from_attribute(value.utf8_lossy())
    :failed(:missing | :unsupported) => none
    :failed(reason) => fail reason
  }
}
