import system { FakeDisk }
import ./areas { NoSnapshots }
import ./backups { at, make_files, mark_file, seal }

with Fs, Disk, FileInfo, FileControl = FakeDisk.new()

fn series() -> List<Area> { [Area.open("backup", :series)] }

fn reading_at(path: Str) -> Reading? {
  var found = scan(series())
  examine(series(), found.catalog, found.catalog.runs_at(path)[0].file, edit found.gaps)
}

test "a scan lists each snapshot, and follows no symbolic link" {
  make_files([
    "backup/day10/k/a one",
    "backup/day2/old = backup/day10/k/a",
    "backup/log = backup/day10/k/a",
    "backup/latest -> day10",
    "backup/lost+found/x two",
    "backup/day2/link -> ../day10/k",
  ])

  seal("backup")
  found = scan(series())
  expect found.gaps.is_empty()
  expect found.catalog.snapshots.map(snapshot => snapshot.name) == ["day2", "day10"]
  expect found.catalog.runs.keys() == ["link", "old", "k/a"]
  expect found.catalog.files.map(file => (file.kind.name, file.links, file.names_found))
    == [("symlink", 1, 1), ("regular", 3, 2)]
}

test "a tree is one snapshot, and can't be searched along with its series" {
  make_files(["backup/day1/k/a one"])
  expect scan([Area.open("backup/day1", :tree)]).catalog.runs.keys() == ["k/a"]
  expect scan([
    Area.open("backup", :series),
    Area.open("backup/day1/k", :tree),
  ]) fails ReachedTwice { folder: "/here/backup/day1/k" }
}

test "a series with no snapshots is refused" {
  make_files(["backup/log one"])
  expect Area.open("backup", :series) fails NoSnapshots { .. }
}

test "a folder that can't be read is a gap, and the scan goes on" {
  make_files(["backup/day1/a one", "backup/day2/k/a one", "backup/day2/z one"])
  for folder in ["backup/day1", "backup/day2/k"] { file_details.chmod(at(folder), 0) }
  found = scan(series())
  expect found.catalog.runs.keys() == ["z"]
  expect found.gaps
    == ["/here/backup/day1: access is denied", "/here/backup/day2/k: access is denied"]
}

test "a file is read for its digest and its retention attribute" {
  make_files(["backup/day1/a abc", "backup/day1/link -> abc"])
  digest = "ba7816bf8f01cfea414140de5dae2223b00361a396177a9cb410ff61f20015ad"
  expect reading_at("a") == Reading { contents: Contents { size: 3, digest } }
  expect reading_at("link")
    == Reading { contents: Contents { size: 3, digest: "symlink:{digest}" } }

  mark_file("backup/day1/a", "§ 147 AO")
  expect reading_at("a")?.retention == Hold { reason: "§ 147 AO" }
}

test "a file that has changed since the scan is a gap" {
  make_files(["backup/day1/a one"])
  var found = scan(series())
  make_files(["backup/day1/a two"])
  expect examine(series(), found.catalog, 0, edit found.gaps) is none
  expect found.gaps.size == 1 and found.gaps[0].starts_with("/here/backup/day1/a: ")
}

test "the folders at or below a path are found, and none through a symbolic link" {
  make_files([
    "backup/day1/k/17/a/b/file one",
    "backup/day1/k/17/link -> ../170",
    "backup/day1/k/170/c/file two",
    "backup/day1/l -> k",
  ])

  var gaps = List<Text>()
  area = Area.open("backup", :series)
  expect folders_within(area, "day1", "k/17", edit gaps) == ["k/17", "k/17/a", "k/17/a/b"]
  for top in ["k/1", "k/17/a/b/file", "k/17/a/b/file/x", "k/17/link", "k/17/link/c", "l/17"] {
    expect folders_within(area, "day1", top, edit gaps).is_empty()
  }

  expect gaps.is_empty()
}

test "a folder that can't be listed is left out of the folders below a path" {
  make_files(["backup/day1/k/closed/a/file one", "backup/day1/k/open/file two"])
  file_details.chmod("backup/day1/k/closed", 0)
  var gaps = List<Text>()
  expect folders_within(Area.open("backup", :series), "day1", "k", edit gaps) == ["k", "k/open"]
  expect gaps == ["/here/backup/day1/k/closed: access is denied"]
}
