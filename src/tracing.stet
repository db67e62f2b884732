// Finds a customer's documents under all of their names, starting from the known paths.
import ./catalog { Catalog }
import ./evidence { Evidence, Reading }
import ./flagging
import ./following { Followed }
import ./moves { Detector }
import ./names
import ./register { Register }
import ./requests { Request }
import ./returns { Lookout, Past }
import ./trail

// Adds what the catalog has for a request to its items and ties. No decision is made or changed.
// A search that isn't complete follows no new version, since it may have missed the sign of a move.
pub fn trace(
  edit request: Request,
  catalog: Catalog,
  is_complete: Bool,
  past: Past,
  edit detector: Detector,
  edit evidence: Evidence,
  examine: fn(Size) -> Reading?,
) {
  claim requests.keeps_decisions((old request).items, request.items)
  claim requests.keeps_returns((old request).items, request.items)
  claim evidence.keeps_readings(old evidence)

  var register = Register.new(request, catalog)
  if not register.request.has_ties { register.recover_ties() }
  add_known(edit register, edit evidence, examine)
  ties_of = trail.index(register.request.items.size, register.request.ties)
  lookout = Lookout.new(past, register.request.ties, ties_of)

  // Links and versions come before any flags, so that an item gets the strongest clue that it has.
  followed = following.follow(
    edit register,
    ties_of,
    lookout,
    is_complete,
    edit detector,
    edit evidence,
    examine,
  )
  flagging.flag(edit register, followed, edit evidence, examine)
  note_untraced(edit register, followed, lookout, edit evidence, examine)
  request = register.finish()
}

fn add_known(edit register: Register, edit evidence: Evidence, examine: fn(Size) -> Reading?) {
  claim register.keeps_record(old register) and evidence.keeps_readings(old evidence)

  tops = copy register.request.known_paths

  // An item that's listed may be at a known path though no snapshot has it any more.
  for at in 0..register.request.items.size {
    item = register.request.items[at]
    if item.clue is not :known_path and tops.any(top => names.is_within(item.path, top)) {
      register.mark_known(at)
    }
  }

  for top in tops {
    for path in evidence.paths_within(top) {
      register.add_all_at(path, :known_path, edit evidence, examine)
    }
  }
}

// Items that aren't traced have to be located too, for the report. Their returns and the hard links
// between them are kept, since a snapshot may expire before the reviewer decides.
fn note_untraced(
  edit register: Register,
  followed: Followed,
  lookout: Lookout,
  edit evidence: Evidence,
  examine: fn(Size) -> Reading?,
) {
  claim register.keeps_record(old register) and evidence.keeps_readings(old evidence)

  catalog = register.catalog
  var items_of = Map<Size, Set<Size>>()
  for at in 0..register.request.items.size {
    positions = register.runs_of(at, edit evidence, examine)
    if not followed.items.has(at) {
      _ = lookout.record_return(edit register, at, positions, evidence)
    }

    runs = catalog.runs_at(register.request.items[at].path)
    for position in positions {
      file = runs[position].file
      if not followed.files.has(file) { items_of.get_or_insert(file, Set()).add(at) }
    }
  }

  for _, links in items_of {
    if links.size > 1 { _ = register.add_tie(:hard_links, links.keys()) }
  }
}
