// Looks up a catalog's files by folder and by contents. A file is read only if it's asked about, or
// has the size of one that is, and then only once.
import ./catalog { Catalog }
import ./requests { Contents }
import ./retention { Hold }

// What reading a file shows. `retention` is from its attribute user.retention.
pub data Reading { contents: Contents, retention: Hold? = none }

// Functions here take `examine`, which reads the catalog's file at a position. It returns none if
// the file can't be read, and sees to it that the report says so.
pub type Evidence {
  pub readonly sorted_paths: List<Text>,
  unread_by_size: Map<Int, List<Size>>,
  readings: Map<Size, Reading?> = Map(),
  by_contents: Map<Contents, List<Size>> = Map(),
}
  claim every method { @keeps_readings(old self) }

pub fn Evidence.new(catalog: Catalog) -> Evidence {
  var sorted_paths = catalog.runs.keys(), unread_by_size = Map<Int, List<Size>>()
  sorted_paths.sort()
  for position, file in catalog.files {
    unread_by_size.get_or_insert(file.id.size, []).push(position)
  }

  Evidence { sorted_paths, unread_by_size }
}

// Returns `top` and the paths below it that any snapshot has.
pub fn Evidence.paths_within(self, top: Str) -> List<Text> {
  // The character 0 is the next after the slash.
  @paths_between(top, "{top}\0") + @paths_between("{top}/", "{top}0")
}

fn Evidence.paths_between(self, low: Str, high: Str) -> List<Text> {
  start = @sorted_paths.partition_point(path => path < low)
  end = @sorted_paths.partition_point(path => path < high)
  copy @sorted_paths[start..end]
}

pub fn Evidence.reading(edit self, file: Size, examine: fn(Size) -> Reading?) -> Reading? {
  if @readings.get(file) is some(known) { return known }
  reading = examine(file)
  if reading is some(found) { @by_contents.get_or_insert(found.contents, []).push(file) }
  @readings[file] = reading
  reading
}

// Returns what's been read of a file, if anything has.
pub fn Evidence.known(self, file: Size) -> Reading? { try @readings.get(file) }

// Returns the files that have these contents. Being empty tells nothing, so it matches no file.
pub fn Evidence.files_with(
  edit self,
  contents: Contents,
  examine: fn(Size) -> Reading?,
) -> List<Size> {
  if contents.size == 0 { return [] }
  unread = @unread_by_size.swap_remove(contents.size) else []
  for file in unread { _ = @reading(file, examine) }
  (@by_contents.get(contents) else []).sorted()
}

// Returns a file, and the others that have its contents.
pub fn Evidence.copies_of(edit self, file: Size, examine: fn(Size) -> Reading?) -> Set<Size> {
  var copies = Set.of([file])
  if @reading(file, examine) is some(reading) {
    copies.extend(@files_with(reading.contents, examine))
  }

  copies
}

// What has been read of a file stays as it is, so a plan that rests on it stays right.
pub spec fn Evidence.keeps_readings(self, earlier: Evidence) -> Bool {
  every file: Size {
    earlier.known(file) is none or @known(file) == earlier.known(file)
  }
}
