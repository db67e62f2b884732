// Works out where each item of a request is now, and whether it has to be retained.
import ./catalog { Catalog, Run }
import ./evidence { Evidence }
import ./names
import ./requests { Item, Request }
import ./retention { Mark }
import ./whereabouts { Coverage, Presence }

// An item's name in one snapshot. Both are positions in the catalog.
pub data Place { snapshot: Size, file: Size }

// Returns the snapshots that have the item, in order. The request has to have been traced, since
// that reads the files.
pub fn places_of(item: Item, catalog: Catalog, evidence: Evidence) -> List<Place> {
  claim every place: Place { result.has(place) == is_at(item, place, catalog, evidence) }

  var places = List<Place>()
  runs = catalog.runs_at(item.path)
  for done, run in runs {
    invariant every place: Place {
      if is_at(item, place, catalog, evidence)
          and runs[..done].any(each => is_in_run(place, each)) {
        places.has(place)
      }
    }

    if evidence.known(run.file)?.contents != item.contents { continue }
    for snapshot in run.first..run.last + 1 {
      invariant every place: Place {
        if is_at(item, place, catalog, evidence)
            and (runs[..done].any(each => is_in_run(place, each))
              or (is_in_run(place, run) and place.snapshot < snapshot)) {
          places.has(place)
        }
      }

      if not catalog.is_gone(snapshot, item.path) {
        places.push(Place { snapshot, file: run.file })
      }
    }
  }

  places
}

pub fn survey(
  edit request: Request,
  catalog: Catalog,
  evidence: Evidence,
  marks: [Mark],
  coverage: Coverage,
) {
  claim requests.approves_nothing((old request).items, request.items)
  claim every item in request.items { is_retention_current(item, catalog, evidence, marks) }

  var reasons = Map<Size, Text?>()
  for at in 0..request.items.size {
    invariant every done in 0..at {
      is_retention_current(request.items[done], catalog, evidence, marks)
    }

    invariant every file, known in reasons {
      (known is not none) == is_marked(file, catalog, evidence, marks)
    }

    places = places_of(request.items[at], catalog, evidence)
    files = Set.of(places.map(place => place.file)).keys()
    var reason: Text? = none
    for done, file in files {
      invariant every each, known in reasons {
        (known is not none) == is_marked(each, catalog, evidence, marks)
      }

      invariant (reason is not none)
        == files[..done].any(each => is_marked(each, catalog, evidence, marks))

      of_file = reasons.get_or_insert_by(file, () => {
        retention.reason_to_keep(catalog.files[file].paths, evidence.known(file)?.retention, marks)
      })

      if reason is none { reason = of_file }
    }

    prove every place in places { files.has(place.file) }
    var whereabouts = request.items[at].whereabouts
    found = files.map(file => catalog.files[file].id)
    whereabouts.update(found, presence_in(places, catalog, coverage), catalog, coverage)

    // A search that doesn't find the item says nothing new about its retention.
    if places.is_empty() { reason = request.items[at].retention }
    request.locate(at, whereabouts, reason)
  }
}

fn presence_in(places: [Place], catalog: Catalog, coverage: Coverage) -> Presence? {
  first = catalog.snapshots[(try places.first()).snapshot]
  last = catalog.snapshots[(try places.last()).snapshot]
  Presence {
    snapshots: places.size,
    first: names.join(coverage.areas[first.series], first.name),
    last: names.join(coverage.areas[last.series], last.name),
  }
}

// The rest are terms for the claims.

spec fn is_in_run(place: Place, run: Run) -> Bool {
  run.file == place.file and run.first <= place.snapshot <= run.last
}

pub spec fn is_at(item: Item, place: Place, catalog: Catalog, evidence: Evidence) -> Bool {
  catalog.has_name(place.snapshot, item.path, place.file)
    and evidence.known(place.file)?.contents == item.contents
}

pub spec fn is_marked(file: Size, catalog: Catalog, evidence: Evidence, marks: [Mark]) -> Bool {
  file < catalog.files.size
    and retention.is_marked(catalog.files[file].paths, evidence.known(file)?.retention, marks)
}

// The item is retained if any of its files is marked.
pub spec fn is_retention_current(
  item: Item,
  catalog: Catalog,
  evidence: Evidence,
  marks: [Mark],
) -> Bool {
  every place: Place {
    if is_at(item, place, catalog, evidence) and is_marked(place.file, catalog, evidence, marks) {
      item.retention is not none
    }
  }
}
