// The folders that the officer has asked to search.
import file_details
import io
import ./names

// A series is a folder whose subfolders are snapshots. A tree is searched as a single snapshot.
pub type Layout = series | tree

pub type Area {
  pub readonly folder: io.Folder,
  pub readonly real_path: Text,
  pub readonly layout: Layout,
}

pub data NoSnapshots { series: Text }

pub NoSnapshots is Shown {
  fn text(self) -> LogLine { "{@series} has no snapshots in it. Is its disk mounted?" }
}

pub fn Area.open(path: Path, layout: Layout) -> Area {
  claim never uses files except [files.read, io.Folder.open_to_edit]

  area = Area { folder: io.Folder.open_to_edit(path), real_path: io.real_path(path), layout }
  if area.snapshots().is_empty() { fail NoSnapshots { series: area.real_path } }
  area
}

// Returns the name and inode of each snapshot, in order. A link such as `latest` isn't one.
pub fn Area.snapshots(self) -> List<(Text, Int)> {
  if @layout is :tree { return [("", file_details.metadata_of(@folder).inode)] }
  @subfolders()
}

// Returns the snapshots that it has as a series.
pub fn Area.subfolders(self) -> List<(Text, Int)> {
  var found = List<(Text, Int)>()
  for name in names.in_series_order(@folder.list_names()) {
    metadata = file_details.metadata_in(@folder, name) else continue
    if metadata.kind is :folder and name != "lost+found" { found.push((name, metadata.inode)) }
  }

  found
}

// Calls `f` with the folder at `below`, which is empty for the area's own.
pub fn Area.with_folder<T: Owned, E>(
  self,
  below: Str,
  f: fn(io.Folder) -> T fails E | io.Error,
) -> T {
  if below.is_empty() { f(@folder) } else { f(@folder.subfolder(below)) }
}

// Returns the full path of something below this area, for a report.
pub fn Area.full_path(self, below: Str) -> Text { names.join(@real_path, below) }
