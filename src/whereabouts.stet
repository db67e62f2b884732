// Accounts for every name of an item's files, by their link counts.
//
// Once the last name in the searched folders is gone, nothing on the disk shows that the file had
// another. So a file is remembered from one search to the next, until it's known to be gone.
import json { Json }
import ./catalog { FileId }
import ./identity { Identity, Sight }

pub data StoredFile {
  id: Identity,
  areas: List<Text>,         // the folders that were searched when it was last seen
  trees: List<Text> = [],    // those of them that were searched as single trees
  names_outside: Size = 0,   // how many names it then had elsewhere
  is_in_sight: Bool = true,  // whether the last search saw it
}

// How many snapshots have an item, and the full paths of the first and last of them.
pub data Presence { snapshots: Int, first: Text, last: Text }

// A file that a complete search has missed, though no erasure saw its last name go. It may only
// have been moved. `presence` is where the item was just before, if that search saw the file.
pub data LostFile { id: Identity, presence: Presence? }

pub type Whereabouts {
  pub readonly files: List<StoredFile> = [],
  pub readonly lost: List<LostFile> = [],
  pub readonly presence: Presence? = none,
}

pub Whereabouts is Json

// The folders of one search, which of them were single trees, and whether it could read them all.
pub data Coverage { areas: List<Text>, trees: List<Text> = [], is_complete: Bool }

// Returns true if the search looked wherever the one that last saw the file did. A series leaves
// out what's beside its snapshots, so it doesn't cover that folder as a tree.
fn Coverage.covers(self, file: StoredFile) -> Bool {
  @is_complete
    and file.areas.all(area => @areas.has(area))
    and file.trees.all(tree => @trees.has(tree))
}

pub fn Whereabouts.new() -> Whereabouts { Whereabouts {} }

pub fn Whereabouts.on_record(self) -> List<Identity> {
  @files.map(file => file.id) + @lost.map(file => file.id)
}

// Returns the full path of the last snapshot that had the item, as of each search that's on record.
pub fn Whereabouts.last_snapshots(self) -> List<Text> {
  Set.of(([@presence] + @lost.map(file => file.presence)).filter_map(each => each?.last)).keys()
}

// Gives each file on record the size and time that it has now, so that it equals what a search
// finds.
pub fn Whereabouts.recognize(edit self, sight: Sight) {
  claim @presence == old @presence
  claim @files.size == (old @files).size and every at, file in old @files {
    @files[at].id.is_same_file(file.id) and @files[at].names_outside == file.names_outside
  }

  claim @lost.size == (old @lost).size
    and every at, file in old @lost { @lost[at].id.is_same_file(file.id) }

  for edit file in @files { file.id = sight.updated(file.id) }
  for edit file in @lost { file.id = sight.updated(file.id) }
}

// Takes in a search, which found the item in the files `found`. Call `recognize` first.
pub fn Whereabouts.update(
  edit self,
  found: [Identity],
  take presence: Presence?,
  sight: Sight,
  coverage: Coverage,
) {
  claim @presence == old presence

  // A file with a name outside is only forgotten once its link count has been seen at zero.
  claim every file in old @files {
    if file.names_outside > 0 and not is_seen_gone(sight, file.id) {
      @files.any(kept => kept.id == file.id)
    }
  }

  // A search that doesn't see such a file leaves its count as it was.
  claim every file in old @files {
    if file.names_outside > 0 and sight.file_with(file.id) is none {
      @files.any(kept => kept.id == file.id and kept.names_outside == file.names_outside)
    }
  }

  // Every link that a search can't account for is recorded.
  claim every id in found {
    if sight.file_with(id) is some(seen) and seen.links > seen.names_found {
      @files.any(kept => kept.id == id and kept.names_outside == seen.links - seen.names_found)
    }
  }

  // Any file stays on record until its link count has been seen at zero, or a restore replaces it.
  claim every id: Identity {
    if (old self).knows(id) and not @knows(id) {
      is_seen_gone(sight, id) or (old self).is_replaced(id, found, old presence)
    }
  }

  lost = @lost_after(found, presence, sight, coverage)
  for id in found {
    if not @files.any(file => file.id == id) {
      @files.push(StoredFile { id, areas: coverage.areas, trees: coverage.trees })
    }
  }

  @files = @files.filter_map(file => file.after_search(sight, coverage))

  prove every id in found {
    sight.file_with(id) is none or is_seen_gone(sight, id) or @files.any(kept => kept.id == id)
  }

  @lost = lost
  @presence = presence
}

// Returns the files that this search or an earlier one has lost, and that it doesn't account for.
fn Whereabouts.lost_after(
  self,
  found: [Identity],
  presence: Presence?,
  sight: Sight,
  coverage: Coverage,
) -> List<LostFile> {
  claim every file in @lost {
    result.any(kept => kept.id == file.id) or @is_explained(file.id, found, presence, sight)
  }

  claim every file in @files {
    if file.is_lost(sight, coverage) {
      result.any(kept => kept.id == file.id) or @is_explained(file.id, found, presence, sight)
    }
  }

  lost = @lost + @files.filter_map(file => {
    if not file.is_lost(sight, coverage) { return none }
    LostFile { id: file.id, presence: if file.is_in_sight { @presence } else { none } }
  })

  has_only_new_files = presence is not none and not found.any(id => @knows(id))
  lost.filter(file => {
    is_back = sight.file_with(file.id) is some(seen) and (seen.links == 0 or found.has(file.id))
    is_replaced = has_only_new_files and file.presence == presence
    not is_back and not is_replaced
  })
}

fn Whereabouts.knows(self, id: Identity) -> Bool {
  @files.any(file => file.id == id) or @lost.any(file => file.id == id)
}

spec fn Whereabouts.is_explained(
  self,
  id: Identity,
  found: [Identity],
  presence: Presence?,
  sight: Sight,
) -> Bool {
  is_seen_gone(sight, id)
    or (found.has(id) and sight.file_with(id) is not none)
    or @is_replaced(id, found, presence)
}

// The item is where it was when it had this file, and all of its files are new.
spec fn Whereabouts.is_replaced(
  self,
  id: Identity,
  found: [Identity],
  presence: Presence?,
) -> Bool {
  presence is not none
    and (every each in found { not @knows(each) })
    and (presence == @presence or any file in @lost { file.id == id and file.presence == presence })
}

pub spec fn Whereabouts.has_name_outside(self, id: FileId) -> Bool {
  any file in @files { file.id.file_id() == id and file.names_outside > 0 }
}

spec fn is_seen_gone(sight: Sight, id: Identity) -> Bool {
  sight.file_with(id) is some(seen) and seen.links == 0
}

fn StoredFile.is_lost(self, sight: Sight, coverage: Coverage) -> Bool {
  sight.file_with(@id) is none and coverage.covers(self) and @names_outside == 0
}

// Returns none if the file has no name left anywhere, or is lost.
fn StoredFile.after_search(self, sight: Sight, coverage: Coverage) -> StoredFile? {
  if sight.file_with(@id) is some(seen) {
    if seen.links == 0 { return none }

    // More names than links are found if some are removed during the search.
    names_outside = max(seen.links - seen.names_found, 0)
    return StoredFile { id: @id, areas: coverage.areas, trees: coverage.trees, names_outside }
  }

  if @is_lost(sight, coverage) { return none }
  StoredFile { ..self, is_in_sight: false }
}
