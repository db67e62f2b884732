// Works out where each item of a request is now, and whether it has to be retained.
import ./catalog { Catalog }
import ./evidence { Evidence }
import ./names
import ./requests { Item, Request }
import ./retention { Mark }
import ./whereabouts { Coverage, Presence }

// An item's name in one snapshot. Both are positions in the catalog.
pub data Place { snapshot: Size, file: Size }

// Returns the snapshots that have the item, in order. The request has to have been traced, since
// that reads the files.
pub fn places_of(item: Item, catalog: Catalog, evidence: Evidence) -> List<Place> {
  claim every place in result { evidence.known(place.file)?.contents == item.contents }

  var places = List<Place>()
  for run in catalog.runs_at(item.path) {
    if evidence.known(run.file)?.contents != item.contents { continue }
    for snapshot in run.first..=run.last {
      if not catalog.is_gone(snapshot, item.path) {
        places.push(Place { snapshot, file: run.file })
      }
    }
  }

  places
}

pub fn survey(
  edit request: Request,
  catalog: Catalog,
  evidence: Evidence,
  marks: [Mark],
  coverage: Coverage,
) {
  claim requests.approves_nothing((old request).items, request.items)

  var reasons = Map<Size, Text?>()
  for at in 0..request.items.size {
    places = places_of(request.items[at], catalog, evidence)
    files = Set.of(places.map(place => place.file)).keys()
    var reason: Text? = none
    for file in files {
      of_file = reasons.get_or_insert_by(file, () => {
        retention.reason_to_keep(catalog.files[file].paths, evidence.known(file)?.retention, marks)
      })

      if reason is none { reason = of_file }
    }

    var whereabouts = request.items[at].whereabouts
    found = files.map(file => catalog.files[file].id)
    whereabouts.update(found, presence_in(places, catalog, coverage), catalog, coverage)

    // A search that doesn't find the item says nothing new about its retention.
    if places.is_empty() { reason = request.items[at].retention }
    request.locate(at, whereabouts, reason)
  }
}

fn presence_in(places: [Place], catalog: Catalog, coverage: Coverage) -> Presence? {
  first = catalog.snapshots[(try places.first()).snapshot]
  last = catalog.snapshots[(try places.last()).snapshot]
  Presence {
    snapshots: places.size,
    first: names.join(coverage.areas[first.series], first.name),
    last: names.join(coverage.areas[last.series], last.name),
  }
}
