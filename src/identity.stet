// Finds a file that's on record in a later search. A new time or size doesn't make another file,
// and a later file that reuses its inode isn't the same one.
import ./catalog { Catalog, File, FileId }
import ./evidence { Evidence }
import ./requests { Item }

// A file as a search last saw it. `created` is its birth time in nanoseconds since 1970, if it's a
// regular file, and both the disk and that release told it.
//
// A `FileId` is a file's key within one search, whose scan reads no birth times, and an Identity
// finds it again in the next. It spells out a FileId's fields because the list saves them beside
// `created`. A `format.Flat<FileId>` would save the same, but makes a large list slower to load.
pub data Identity {
  device: Int,
  inode: Int,
  size: Int,
  modified_seconds: Int,
  modified_nanos: Int,
  created: Int? = none,
}

pub fn Identity.new(id: FileId, created: Int?) -> Identity {
  FileId { device, inode, size, modified_seconds, modified_nanos } = id
  Identity { device, inode, size, modified_seconds, modified_nanos, created }
}

pub fn Identity.file_id(self) -> FileId {
  Identity { device, inode, size, modified_seconds, modified_nanos, .. } = self
  FileId { device, inode, size, modified_seconds, modified_nanos }
}

// Without both birth times, only the size and time tell a file from a later one with its inode.
pub fn Identity.is_same_file(self, other: Identity) -> Bool {
  if @created is none or other.created is none { return @file_id() == other.file_id() }
  @device == other.device and @inode == other.inode and @created == other.created
}

// What one search has seen and read.
pub data Sight { catalog: read Catalog, evidence: read Evidence }

pub fn Sight.identity_at(self, file: Size) -> Identity {
  Identity(@catalog.files[file].id, @evidence.birth_time(file))
}

// Returns the file's position in the catalog.
pub fn Sight.position_of(self, id: Identity) -> Size? {
  claim if result is some(at) {
    at < @catalog.files.size and @identity_at(at).is_same_file(id)
  }

  at = try (@catalog.position_of(id.file_id()) else @evidence.changed_file(id.device, id.inode))
  if @identity_at(at).is_same_file(id) { at } else { none }
}

pub fn Sight.file_with(self, id: Identity) -> read File? { @catalog.files[try @position_of(id)] }

// Returns the same file as it is now, if it's in sight.
pub fn Sight.updated(self, id: Identity) -> Identity {
  claim result.is_same_file(id)

  now = @identity_at(@position_of(id) else return id)
  Identity { ..now, created: now.created else id.created }
}

// Returns the positions of the item's files on record that are in sight.
pub fn Sight.files_of(self, item: Item) -> List<Size> {
  item.whereabouts.on_record().filter_map(id => @position_of(id))
}

// Returns those of them that have been read, and have other contents by now.
pub fn Sight.rewritten(self, item: Item) -> List<Size> {
  @files_of(item)
    .filter(file => @evidence.known(file) is some(now) and now.contents != item.contents)
}
