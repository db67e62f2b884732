// Lists what only resembles a traced item, for the reviewer to decide on.
import ./evidence { Evidence, Reading }
import ./following { Followed }
import ./identity { Sight }
import ./register { Register }
import ./requests { Contents }

// An item keeps its first clue, so the stronger ones come first.
pub fn flag(
  edit register: Register,
  followed: Followed,
  edit evidence: Evidence,
  examine: fn(Size) -> Reading?,
) {
  claim register.keeps_record(old register) and evidence.keeps_readings(old evidence)

  traced = followed.items.keys().sorted()
  flag_held_back(edit register, followed)
  flag_lookalikes(edit register, traced, edit evidence, examine)
  flag_rewritten(edit register, traced, edit evidence, examine)
}

// Flags the hard links of the items that may have come back, unless another item led to them.
fn flag_held_back(edit register: Register, followed: Followed) {
  claim register.keeps_record(old register)

  var done = copy followed.files
  for (file, at) in followed.held_back {
    if not done.add(file) { continue }
    contents = copy register.request.items[at].contents
    _ = register.add_names_of(file, contents, :same_file(at))
  }
}

// Flags whatever has the contents or the name of a traced item.
fn flag_lookalikes(
  edit register: Register,
  traced: [Size],
  edit evidence: Evidence,
  examine: fn(Size) -> Reading?,
) {
  claim register.keeps_record(old register) and evidence.keeps_readings(old evidence)

  var done_contents = Set<Contents>(), done_paths = Set<Text>()
  for at in traced {
    item = copy register.request.items[at]
    if done_contents.add(item.contents) {
      for file in evidence.files_with(item.contents, examine) {
        _ = register.add_names_of(file, item.contents, :same_contents(at))
      }
    }

    if done_paths.add(item.path) {
      register.add_all_at(item.path, :same_name(at), edit evidence, examine)
    }
  }
}

// A file on record that has been written to matches nothing, but the reviewer has to see its names.
fn flag_rewritten(
  edit register: Register,
  traced: [Size],
  edit evidence: Evidence,
  examine: fn(Size) -> Reading?,
) {
  claim register.keeps_record(old register) and evidence.keeps_readings(old evidence)

  catalog = register.catalog
  for at in traced {
    contents = copy register.request.items[at].contents
    files = Sight { catalog, evidence }.files_of(register.request.items[at])
    for file in files {
      reading = evidence.reading(file, examine) else continue
      if reading.contents == contents { continue }
      _ = register.add_names_of(file, reading.contents, :same_file(at))
    }
  }
}
