// Chooses the names to remove.
import ./catalog { Catalog }
import ./evidence { Evidence }
import ./names
import ./requests { Item }
import ./survey

// A name to remove. `snapshot` and `file` are positions in the catalog.
pub data Target { snapshot: Size, path: Text, file: Size }

// The item has to have been surveyed with this catalog, so that its retention is up to date.
pub fn targets_of(item: Item, catalog: Catalog, evidence: Evidence) -> List<Target> {
  claim if item.decision is not :erase or item.retention is not none { result.is_empty() }
  claim every target in result {
    target.path == item.path and evidence.known(target.file)?.contents == item.contents
  }

  if item.decision is not :erase or item.retention is not none { return [] }
  survey.places_of(item, catalog, evidence)
    .map(place => Target { snapshot: place.snapshot, path: item.path, file: place.file })
}

// The names to remove from one folder. `folder` starts at the snapshot's top.
pub data Batch { snapshot: Size, folder: Text, targets: List<Target> }

// Groups targets so that each folder is unlocked once. Two requests may have the same target.
pub fn by_folder(targets: [Target]) -> List<Batch> {
  var folders = Map<(Size, Text), List<Target>>()
  for target in Set.of(targets) {
    folders.get_or_insert((target.snapshot, names.split(target.path).0), []).push(target)
  }

  var batches = List<Batch>()
  for (snapshot, folder), members in folders {
    batches.push(Batch { snapshot, folder, targets: members })
  }

  batches.sort_by(batch => batch.snapshot)
  batches
}
