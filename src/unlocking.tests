import system { FakeDisk }
import unix { FakeProcess, FileIdentity, FileInfo }
import ./areas { Layout }
import ./backups { make_files, picture, seal, without }

with Fs, Disk, FileInfo, FileControl = FakeDisk.new()
with Process = FakeProcess.new()

fn sealed() -> List<Text> {
  make_files(["b/day1/k/a one", "b/day2/k/a = b/day1/k/a", "other/day1/a two"])
  seal("b")
  io.make_folders("list")
  picture("b")
}

fn remove_from_day1() {
  with_unlocked("list", Area.open("b", :series), "day1", "k", folder => {
    folder.remove("a", durable: false) catch _ {}
  })
}

// Leaves b/day1/k as a run does that's killed just after a removal.
fn interrupt(layout: Layout = :series) {
  var note = List<u8>()
  (snapshot, path) = if layout is :series { ("day1", "k") } else { ("", "day1/k") }
  with_unlocked("list", Area.open("b", layout), snapshot, path, _ => {
    note = io.read("list/unlocked.json") catch e { panic("{e}") }
  })

  io.save("list/unlocked.json", note)
  file_details.chmod("b/day1/k", 0o2750)
  io.remove("b/day1/k/a")
}

test "a read-only folder is changed, and keeps its mode and time" {
  before = sealed()
  expect io.remove("b/day1/k/a") fails io.Error { reason: :denied, .. }
  remove_from_day1()
  expect picture("b") == without(before, ["day1/k/a"]) and not is_interrupted("list")
}

test "a folder whose time can't be set isn't touched" {
  before = sealed()
  FileControl.set_times_in.answer_next(:failed(:denied))
  expect remove_from_day1() fails io.Error { reason: :denied, .. }
  expect picture("b") == before
}

test "a folder that would lose its set-group-ID bit isn't touched" {
  before = sealed()
  Process.user.answer_next(1000)
  Process.group.answer_next(1000)
  Process.groups.answer_next(:ok([1000]))
  expect remove_from_day1() fails io.Error { reason: :denied, .. }
  expect picture("b") == before
}

test "recovery finds the folder after its snapshot was renamed" {
  before = sealed()
  interrupt()
  for (from, to) in [("day1", "x"), ("day2", "day1")] { io.rename("b/{from}", "b/{to}") }
  recover("list", [Area.open("b", :series)])
  for (from, to) in [("day1", "day2"), ("x", "day1")] { io.rename("b/{from}", "b/{to}") }
  expect picture("b") == without(before, ["day1/k/a"]) and not is_interrupted("list")
}

test "recovery finds the folder in a series or a tree, whichever the interrupted run searched" {
  before = sealed()
  interrupt(each(Layout.all))
  name = each("day1", "renamed")
  io.rename("b/day1", "b/{name}")
  recover("list", [Area.open("other", each(Layout.all)), Area.open("b", each(Layout.all))])
  io.rename("b/{name}", "b/day1")
  expect picture("b") == without(before, ["day1/k/a"]) and not is_interrupted("list")
}

test "an unreadable folder in another area doesn't hold up the recovery" {
  before = sealed()
  interrupt()
  file_details.chmod("other/day1", 0)
  recover("list", [Area.open("other", each(Layout.all)), Area.open("b", :series)])
  expect picture("b") == without(before, ["day1/k/a"]) and not is_interrupted("list")
}

test "the note is kept until the folder's own series is searched" {
  _ = sealed()
  interrupt()
  expect recover("list", [Area.open("other", :series)]) fails UnlockError.not_searched("/here/b")
  expect is_interrupted("list")

  io.rename("b/day1", "b/lost+found")
  recover("list", [Area.open("b", :series)])
  expect not is_interrupted("list")
}

test "recovery finds the folder on a disk that has another device number" {
  before = sealed()
  interrupt()
  note = json.decode_saved<Note>(io.read("list/unlocked.json"))
  io.save("list/unlocked.json", json.encode(Note { ..note, device: note.device + 1 }))
  recover("list", [Area.open("b", :series)])
  expect picture("b") == without(before, ["day1/k/a"]) and not is_interrupted("list")
}

test "recovery leaves a later folder that has the unlocked one's inode" {
  _ = sealed()
  FileInfo.id_of.answer_next(:ok(FileIdentity { mount: 1, created: 1 }))
  interrupt()

  // From here on, it stands for that later folder.
  io.rename("b/day1", "b/day0")
  FileInfo.id_of.answer_next(:ok(FileIdentity { mount: 1, created: 2 }))
  before = picture("b")
  recover("list", [Area.open("b", :series)])
  expect picture("b") == before and not is_interrupted("list")
}

test "the note is kept if it's damaged" {
  _ = sealed()
  interrupt()
  io.save("list/unlocked.json", io.read("list/unlocked.json")[..20])
  expect recover("list", [Area.open("b", :series)]) fails UnlockError.damaged_note
  expect is_interrupted("list")
}

test "the note is kept until the folder is seen to have its time back" {
  before = sealed()
  interrupt()
  FileControl.set_times_in.answer_next(each(:done, :failed(:denied)))  // Neither sets it.
  expect recover("list", [Area.open("b", :series)]) fails UnlockError.not_restored(_)
  recover("list", [Area.open("b", :series)])
  expect picture("b") == without(before, ["day1/k/a"]) and not is_interrupted("list")
}
