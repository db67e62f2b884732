// Chooses the names to remove.
import time { Date }
import ./catalog { Catalog }
import ./evidence { Evidence }
import ./names
import ./requests { Item }
import ./retention { Mark }
import ./survey { Place }

// A name to remove. `snapshot` and `file` are positions in the catalog.
pub data Target { snapshot: Size, path: Text, file: Size }

// `marks` and `today` are those that the item was surveyed with.
pub fn targets_of(
  item: Item,
  catalog: Catalog,
  evidence: Evidence,
  marks: ProofOnly<[Mark]>,
  today: ProofOnly<Date>,
) -> List<Target> {
  proved require survey.is_retention_current(item, catalog, evidence, marks, today)

  // These are all of the item's names if it's approved and not retained, and otherwise none.
  claim every target: Target {
    result.has(target)
      == (item.decision is :erase
        and not item.is_retained()
        and is_name_of(item, target, catalog, evidence))
  }

  claim every target in result {
    not survey.is_marked(target.file, catalog, evidence, marks, today)
  }

  if item.decision is not :erase or item.is_retained() { return [] }
  survey.places_of(item, catalog, evidence)
    .map(place => Target { snapshot: place.snapshot, path: item.path, file: place.file })
}

// The names to remove from one folder. `folder` starts at the snapshot's top.
pub type Batch {
  pub readonly snapshot: Size,
  pub readonly folder: Text,
  pub readonly targets: List<Target>,
}
  claim every target in @targets {
    target.snapshot == @snapshot and names.split(target.path).0 == @folder
  }

// Groups targets so that each folder is unlocked once. Two requests may have the same target.
pub fn by_folder(targets: [Target]) -> List<Batch> {
  claim every batch in result {
    every target in batch.targets { targets.has(target) }
  }

  claim every target in targets {
    any batch in result { batch.targets.has(target) }
  }

  var folders = Map<(Size, Text), List<Target>>()
  distinct = Set.of(targets).keys()
  for done, target in distinct {
    invariant every _, members in folders {
      every member in members { targets.has(member) }
    }

    invariant every each in distinct[..done] {
      folders.get((each.snapshot, names.split(each.path).0)) is some(members) and members.has(each)
    }

    folders.get_or_insert((target.snapshot, names.split(target.path).0), []).push(target)
  }

  var batches = List<Batch>()
  for (snapshot, folder), members in folders {
    invariant every key, listed in folders {
      _rest.has(key) or any batch in batches { batch.targets == listed }
    }

    batches.push(Batch { snapshot, folder, targets: members })
  }

  batches.sort_by(batch => batch.snapshot)
  batches
}

// A folder to remove if it's empty. `snapshot` is a position in the catalog.
pub data Folder { snapshot: Size, path: Text }

// The folders to remove from one folder, if they're empty. Each path starts at the snapshot's top.
pub type Siblings {
  pub readonly snapshot: Size,
  pub readonly parent: Text,
  pub readonly paths: List<Text>,
}
  claim every path in @paths { names.split(path).0 == @parent }

// Groups folders so that each parent is unlocked once, and only after those below it. Known paths
// may overlap, so a folder may be given twice.
pub fn deepest_first(folders: [Folder]) -> List<Siblings> {
  claim every group in result {
    every path in group.paths { folders.has(Folder { snapshot: group.snapshot, path }) }
  }

  var parents = Map<(Size, Text), List<Text>>()
  for folder in Set.of(folders).keys() {
    invariant every key, paths in parents {
      every path in paths { folders.has(Folder { snapshot: key.0, path }) }
    }

    parents.get_or_insert((folder.snapshot, names.split(folder.path).0), []).push(folder.path)
  }

  var groups = List<Siblings>()
  for (snapshot, parent), paths in parents { groups.push(Siblings { snapshot, parent, paths }) }

  // A folder's path is longer than that of any above it.
  groups.sort_by(group => (group.snapshot, -group.parent.size))
  groups
}

pub spec fn is_name_of(item: Item, target: Target, catalog: Catalog, evidence: Evidence) -> Bool {
  target.path == item.path
    and survey.is_at(
      item,
      Place { snapshot: target.snapshot, file: target.file },
      catalog,
      evidence,
    )
}

// Rules 1, 3 and 12: one of these items has that very name and those contents, and is approved and
// not retained, and each mark on the file is past its last day.
pub spec fn may_remove(
  target: Target,
  items: [Item],
  marks: [Mark],
  catalog: Catalog,
  evidence: Evidence,
  today: Date,
) -> Bool {
  not survey.is_marked(target.file, catalog, evidence, marks, today) and any item in items {
    requests.may_go(item) and is_name_of(item, target, catalog, evidence)
  }
}
