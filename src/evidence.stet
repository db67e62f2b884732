// Looks up a catalog's files by folder and by contents. A file is read only if it's asked about, or
// has the size of one that is, and then only once.
import ./catalog { Catalog, FileId }
import ./requests { Contents }
import ./retention { Hold }

// What reading a file shows. `retention` is from its attribute user.retention, and `created` is its
// birth time.
pub data Reading { contents: Contents, retention: Hold? = none, created: Int? = none }

// Functions here take `examine`, which reads the catalog's file at a position. It returns none if
// the file can't be read, and sees to it that the report says so.
pub type Evidence {
  pub readonly sorted_paths: List<Text>,
  unread_by_size: Map<Int, List<Size>>,
  readings: Map<Size, Reading?> = Map(),
  by_contents: Map<Contents, List<Size>> = Map(),

  // The files that have the device and inode of one on record, but another size or time.
  changed: Map<(Int, Int), Size> = Map(),
  birth_times: Map<Size, Int> = Map(),  // of those files
}
  claim every method { @keeps_readings(old self) }

pub fn Evidence.new(catalog: Catalog) -> Evidence {
  var sorted_paths = catalog.runs.keys(), unread_by_size = Map<Int, List<Size>>()
  sorted_paths.sort()
  for position, file in catalog.files {
    unread_by_size.get_or_insert(file.id.size, []).push(position)
  }

  Evidence { sorted_paths, unread_by_size }
}

// Returns `top` and the paths below it that any snapshot has.
pub fn Evidence.paths_within(self, top: Str) -> List<Text> {
  // The character 0 is the next after the slash.
  @paths_between(top, "{top}\0") + @paths_between("{top}/", "{top}0")
}

fn Evidence.paths_between(self, low: Str, high: Str) -> List<Text> {
  start = @sorted_paths.partition_point(path => path < low)
  end = @sorted_paths.partition_point(path => path < high)
  copy @sorted_paths[start..end]
}

pub fn Evidence.reading(edit self, file: Size, examine: fn(Size) -> Reading?) -> Reading? {
  if @readings.get(file) is some(known) { return known }
  reading = examine(file)
  if reading is some(found) { @by_contents.get_or_insert(found.contents, []).push(file) }
  @readings[file] = reading
  reading
}

// Returns what's been read of a file, if anything has.
pub fn Evidence.known(self, file: Size) -> Reading? { try @readings.get(file) }

pub fn Evidence.add_changed(edit self, file: Size, id: FileId, created: Int) {
  @changed[(id.device, id.inode)] = file
  @birth_times[file] = created
}

pub fn Evidence.changed_file(self, device: Int, inode: Int) -> Size? {
  @changed.get((device, inode))
}

pub fn Evidence.birth_time(self, file: Size) -> Int? {
  @birth_times.get(file) else (try (try @readings.get(file))).created
}

// Returns the files that have these contents. Being empty tells nothing, so it matches no file.
pub fn Evidence.files_with(
  edit self,
  contents: Contents,
  examine: fn(Size) -> Reading?,
) -> List<Size> {
  if contents.size == 0 { return [] }
  unread = @unread_by_size.swap_remove(contents.size) else []
  for file in unread { _ = @reading(file, examine) }
  (@by_contents.get(contents) else []).sorted()
}

// Returns a file, and the others that have its contents.
pub fn Evidence.copies_of(edit self, file: Size, examine: fn(Size) -> Reading?) -> Set<Size> {
  var copies = Set.of([file])
  if @reading(file, examine) is some(reading) {
    copies.extend(@files_with(reading.contents, examine))
  }

  copies
}

// What has been read of a file stays as it is, so a plan that rests on it stays right.
pub spec fn Evidence.keeps_readings(self, earlier: Evidence) -> Bool {
  every file: Size {
    earlier.known(file) is none or @known(file) == earlier.known(file)
  }
}
