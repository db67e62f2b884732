// Reads the attribute user.retention, of a file or of the folders above it.
import io
import system
import unix { FileInfo }
import ./areas { Area }
import ./retention { FolderMark, Hold }

const retention_attribute = "user.retention"

// Reads the mark that a snapshot's folder is under now.
pub fn current_mark(area: Area, snapshot: Str, folder: Str) -> FolderMark? {
  below = folder.split('/').filter(name => name != "")
  area.with_folder(snapshot, top => {
    var longest = retention_of_folder(top).map(hold => FolderMark { hold, levels_up: below.size })
    var above: io.Folder? = none  // Opening each folder from the top would be slow in a deep tree.
    for at, name in below {
      opened = if above is some(parent) { parent.subfolder(name) } else { top.subfolder(name) }
      if retention_of_folder(opened) is some(hold) {
        mark = FolderMark { hold, levels_up: below.size - 1 - at }
        if mark.outranks(longest) { longest = mark }
      }

      above = opened
    }

    longest
  })
}

pub fn retention_of(file: io.File) -> Hold? {
  attribute_of(file.handle) catch reason { fail file.error(reason) }
}

pub fn retention_of_folder(folder: io.Folder) -> Hold? {
  attribute_of(folder.handle) catch reason { fail folder.error("", reason) }
}

fn attribute_of(handle: system.OpenFile) -> Hold? {
  match FileInfo.get_attribute(handle, retention_attribute) {
    :ok(value) => Hold.from_attribute(value.utf8_lossy())
    :failed(:missing | :unsupported) => none
    :failed(reason) => fail reason
  }
}
