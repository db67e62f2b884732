import system { FakeDisk, FileTime }
import unix { FakeProcess }
import ./backups { make_files, mark_file, mark_folder, picture, seal, without }
import ./plan { Target }
import ./search
import ./sketches { today }

with Fs, Disk, FileInfo, FileControl = FakeDisk.new()
with Process = FakeProcess.new()

// What someone else may do to the file k/a, between the search and its removal.
type Tampering = rewrite | touch | replace | replace_by_link | replace_by_folder | mark

fn tamper(tampering: Tampering) {
  Fs.ignores_modes = true
  match tampering {
    :rewrite => io.open_to_write("b/day1/k/a").add(" more")
    :touch =>
      file_details.set_times("b/day1/k/a", FileTime.from_seconds(1, 0), FileTime.from_seconds(1, 0))
    :replace => io.save("b/day1/k/a", "new")
    :replace_by_link => {
      io.remove("b/day1/k/a")
      make_files(["b/day1/k/a -> other"])
    }
    :replace_by_folder => {
      io.remove("b/day1/k/a")
      make_files(["b/day1/k/a/inside new"])
    }
    :mark => mark_file("b/day1/k/a", "HGB")
  }

  Fs.ignores_modes = false
}

test "a file that has changed since the search is left, and the rest of its folder is erased" {
  make_files(["b/day1/k/a one", "b/day1/k/b two", "b/day1/k/other three"])
  seal("b")
  io.make_folders("list")
  areas = [Area.open("b", :series)]
  var catalog = search.scan(areas).catalog, targets = List<Target>()
  for path in ["k/a", "k/b"] {
    targets.push(Target { snapshot: 0, path, file: catalog.runs_at(path)[0].file })
  }

  tamper(each(Tampering.all))
  before = picture("b")
  problems = remove_batch("list", areas, plan.by_folder(targets)[0], edit catalog, today)
  expect picture("b") == without(before, ["day1/k/b"])
  expect problems.size == 1 and problems[0].starts_with("/here/b/day1/k/a: ")

  // So no report can call it fully removed.
  expect targets.map(target => catalog.files[target.file].links == 0) == [false, true]
}

test "a file is left if any folder above it has been marked since the search" {
  make_files(["b/day1/k/bills/a one", "b/day2/a = b/day1/k/bills/a"])
  seal("b")
  io.make_folders("list")
  areas = [Area.open("b", :series)]
  var catalog = search.scan(areas).catalog
  mark_folder(each("b/day1", "b/day1/k", "b/day1/k/bills"), "HGB")
  before = picture("b")
  for snapshot, path in ["k/bills/a", "a"] {
    batch = plan.by_folder([Target { snapshot, path, file: 0 }])[0]
    expect remove_batch("list", areas, batch, edit catalog, today).size == 1
  }

  expect picture("b") == before
}

test "an attribute that's set after the search keeps the file through its last day" {
  make_files(["b/day1/k/a one"])
  seal("b")
  io.make_folders("list")
  areas = [Area.open("b", :series)]
  var catalog = search.scan(areas).catalog
  (last_day, is_kept) = each(("2027-01-06", false), ("2027-01-07", true))
  mark_folder("b/day1/k", "HGB until 2020-12-31")
  if each(false, true) {
    mark_file("b/day1/k/a", "AO until {last_day}")
  } else {
    mark_folder("b/day1", "AO until {last_day}")
  }

  batch = plan.by_folder([Target { snapshot: 0, path: "k/a", file: 0 }])[0]
  expect remove_batch("list", areas, batch, edit catalog, today).is_empty() == not is_kept
  expect io.exists("b/day1/k/a") == is_kept
}
