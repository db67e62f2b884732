// Builds read-only linked backups on a test's disk.
import file_details
import io
import system { FileTime }
import time
import unix { FileControl }
import ./names

pub fn at(path: Str) -> Path { system.any_path(path) }

// Each line makes one name, with the folders above it: "PATH CONTENTS" is a new file,
// "PATH = OTHER" a hard link, "PATH -> TARGET" a symbolic link, and "PATH/" a folder.
pub fn make_files(lines: List<Text>) {
  for line in lines {
    words = line.words().list()
    path = at(words[0])
    folder = names.split(words[0]).0
    if folder != "" { io.make_folders(at(folder)) }
    match words {
      [only] if only.ends_with("/") => {}
      [_, "=", other] => file_details.make_hard_link(at(other), path)
      [_, "->", target] => file_details.make_symlink(at(target), path)
      else => io.save(path, words[1..].join(" "))
    }
  }
}

// Makes the folders below `top` read-only, and gives each an old time of its own.
pub fn seal(top: Str) {
  for position, entry in io.walk(at(top), _ => true) {
    if entry.stat.kind is not :folder { continue }
    modified = FileTime.from_seconds(1_700_000_000 + position, 123_456_789)
    file_details.chmod(entry.path, if position % 2 == 0 { 0o555 } else { 0o2550 })
    file_details.set_times(entry.path, modified, modified)
  }

  io.sync_tree(".")
}

// Sets user.retention, which takes a writable folder.
pub fn mark_folder(path: Str, reason: Str) {
  folder = io.Folder.open_to_edit(at(path))
  mode = file_details.metadata_of(folder).mode
  file_details.set_metadata(folder, mode: 0o755)
  expect FileControl.set_attribute(folder.handle, "user.retention", reason) is :done
  file_details.set_metadata(folder, mode: mode)
}

pub fn mark_file(path: Str, value: Str) {
  file = io.open_to_write(at(path))
  expect FileControl.set_attribute(file.handle, "user.retention", value) is :done
}

// Gives a folder a group that would cost it its set-group-ID bit, so that it can't be unlocked.
pub fn give_away(path: Str) {
  file_details.set_metadata(io.Folder.open_to_edit(at(path)), mode: 0o2555, group: 7)
}

pub fn set_modified(path: Str, timestamp: Str) {
  moment = time.parse(timestamp) else panic("it's in RFC 3339")
  modified = FileTime.from_seconds(moment.seconds(), 0)
  file_details.set_times(at(path), modified, modified)
}

// Describes every name below `top`, with its mode and time, and a file's inode and contents.
pub fn picture(top: Str) -> List<Text> {
  io.walk(at(top), _ => true).map(entry => {
    metadata = file_details.metadata(entry.path, false) else panic("it was just listed")
    contents = if metadata.kind is :file { io.read_text(entry.path) } else { "" }
    "{entry.name} {metadata.mode.to_radix(8, 4)} {metadata.modified} {metadata.inode} {contents}"
  })
}

pub fn without(picture: [Text], paths: List<Text>) -> List<Text> {
  picture.filter(line => not paths.any(path => line.starts_with("{path} ")))
}
