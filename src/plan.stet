// Chooses the names to remove.
import ./catalog { Catalog }
import ./evidence { Evidence }
import ./names
import ./requests { Item }
import ./retention { Mark }
import ./survey { Place }

// A name to remove. `snapshot` and `file` are positions in the catalog.
pub data Target { snapshot: Size, path: Text, file: Size }

pub fn targets_of(
  item: Item,
  catalog: Catalog,
  evidence: Evidence,
  marks: ProofOnly<[Mark]>,
) -> List<Target> {
  proved require survey.is_retention_current(item, catalog, evidence, marks)

  // These are all of the item's names if it's approved and not retained, and otherwise none.
  claim every target: Target {
    result.has(target)
      == (item.decision is :erase
        and item.retention is none
        and is_name_of(item, target, catalog, evidence))
  }

  claim every target in result { not survey.is_marked(target.file, catalog, evidence, marks) }

  if item.decision is not :erase or item.retention is not none { return [] }
  survey.places_of(item, catalog, evidence)
    .map(place => Target { snapshot: place.snapshot, path: item.path, file: place.file })
}

// The names to remove from one folder. `folder` starts at the snapshot's top.
pub data Batch { snapshot: Size, folder: Text, targets: List<Target> }

// Groups targets so that each folder is unlocked once. Two requests may have the same target.
pub fn by_folder(targets: [Target]) -> List<Batch> {
  var folders = Map<(Size, Text), List<Target>>()
  for target in Set.of(targets) {
    folders.get_or_insert((target.snapshot, names.split(target.path).0), []).push(target)
  }

  var batches = List<Batch>()
  for (snapshot, folder), members in folders {
    batches.push(Batch { snapshot, folder, targets: members })
  }

  batches.sort_by(batch => batch.snapshot)
  batches
}

pub spec fn is_name_of(item: Item, target: Target, catalog: Catalog, evidence: Evidence) -> Bool {
  target.path == item.path
    and survey.is_at(
      item,
      Place { snapshot: target.snapshot, file: target.file },
      catalog,
      evidence,
    )
}
