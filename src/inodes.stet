// Reads what tells one file or folder from another.
import system
import unix { FileInfo }
import ./catalog { FileId }

pub fn id_of(metadata: unix.Metadata) -> FileId {
  FileId {
    device: metadata.device,
    inode: metadata.inode,
    size: metadata.size,
    modified_seconds: metadata.modified.seconds,
    modified_nanos: metadata.modified.subsecond_nanos,
  }
}

// Returns nanoseconds since 1970, or none if the disk doesn't say. Some give 0 for every file.
pub fn birth_time(handle: system.OpenFile) -> Int? {
  match FileInfo.id_of(handle) {
    :ok(identity) => if identity.created == 0 { none } else { identity.created }
    :unsupported => none
    :failed(reason) => fail reason
  }
}
