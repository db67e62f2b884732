// Accounts for every name of an item's files, by their link counts.
//
// Once the last name in the searched folders is gone, nothing on the disk shows that the file had
// another. So a file is remembered from one search to the next, until it's known to be gone.
import json { Json }
import ./catalog { Catalog, FileId }

pub data StoredFile {
  id: FileId,
  areas: List<Text>,         // the folders that were searched when it was last seen
  trees: List<Text> = [],    // those of them that were searched as single trees
  names_outside: Size = 0,   // how many names it then had elsewhere
  is_in_sight: Bool = true,  // whether the last search saw it
}

// How many snapshots have an item, and the full paths of the first and last of them.
pub data Presence { snapshots: Int, first: Text, last: Text }

pub type Whereabouts {
  pub readonly files: List<StoredFile> = [],
  pub readonly presence: Presence? = none,
}

pub Whereabouts is Json

// The folders of one search, which of them were single trees, and whether it could read them all.
pub data Coverage { areas: List<Text>, trees: List<Text> = [], is_complete: Bool }

// Returns true if the search looked wherever the one that last saw the file did. A series leaves
// out what's beside its snapshots, so it doesn't cover that folder as a tree.
fn Coverage.covers(self, file: StoredFile) -> Bool {
  @is_complete
    and file.areas.all(area => @areas.has(area))
    and file.trees.all(tree => @trees.has(tree))
}

pub fn Whereabouts.new() -> Whereabouts { Whereabouts {} }

// Takes in a search, which found the item in the files `found`.
pub fn Whereabouts.update(
  edit self,
  found: [FileId],
  take presence: Presence?,
  catalog: Catalog,
  coverage: Coverage,
) {
  // A file with a name outside is only forgotten once its link count has been seen at zero.
  claim every file in old @files {
    if file.names_outside > 0 and not is_seen_gone(catalog, file.id) {
      @files.any(kept => kept.id == file.id)
    }
  }

  // A search that doesn't see such a file leaves its count as it was.
  claim every file in old @files {
    if file.names_outside > 0 and catalog.file_with(file.id) is none {
      @files.any(kept => kept.id == file.id and kept.names_outside == file.names_outside)
    }
  }

  // Every link that a search can't account for is recorded.
  claim every id in found {
    if catalog.file_with(id) is some(seen) and seen.links > seen.names_found {
      @files.any(kept => kept.id == id and kept.names_outside == seen.links - seen.names_found)
    }
  }

  for id in found {
    if not @files.any(file => file.id == id) {
      @files.push(StoredFile { id, areas: coverage.areas, trees: coverage.trees })
    }
  }

  @files = @files.filter_map(file => file.after_search(catalog, coverage))
  @presence = presence
}

pub spec fn Whereabouts.has_name_outside(self, id: FileId) -> Bool {
  any file in @files { file.id == id and file.names_outside > 0 }
}

spec fn is_seen_gone(catalog: Catalog, id: FileId) -> Bool {
  catalog.file_with(id) is some(seen) and seen.links == 0
}

// Returns none if the file has no name left anywhere.
fn StoredFile.after_search(self, catalog: Catalog, coverage: Coverage) -> StoredFile? {
  if catalog.file_with(@id) is some(seen) {
    if seen.links == 0 { return none }

    // More names than links are found if some are removed during the search.
    names_outside = max(seen.links - seen.names_found, 0)
    return StoredFile { id: @id, areas: coverage.areas, trees: coverage.trees, names_outside }
  }

  if coverage.covers(self) and @names_outside == 0 { return none }
  StoredFile { ..self, is_in_sight: false }
}
