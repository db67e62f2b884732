// Works out where each item of a request is now, and whether it has to be retained.
import time { Date }
import ./catalog { Catalog, Run }
import ./evidence { Evidence }
import ./identity { Sight }
import ./names
import ./requests { Item, Request }
import ./retention { Hold, Mark, Marks, is_in_force }
import ./whereabouts { Coverage, Presence }

// An item's name in one snapshot. Both are positions in the catalog.
pub data Place { snapshot: Size, file: Size }

// Returns the snapshots that have the item, in order. The request has to have been traced, since
// that reads the files.
pub fn places_of(item: Item, catalog: Catalog, evidence: Evidence) -> List<Place> {
  claim every place: Place { result.has(place) == is_at(item, place, catalog, evidence) }

  var places = List<Place>()
  runs = catalog.runs_at(item.path)
  for done, run in runs {
    invariant every place: Place {
      if is_at(item, place, catalog, evidence)
          and runs[..done].any(each => is_in_run(place, each)) {
        places.has(place)
      }
    }

    if evidence.known(run.file)?.contents != item.contents { continue }
    for snapshot in run.first..run.last + 1 {
      if not catalog.is_gone(snapshot, item.path) {
        places.push(Place { snapshot, file: run.file })
      }
    }
  }

  places
}

pub fn survey(
  edit request: Request,
  catalog: Catalog,
  evidence: Evidence,
  marks: Marks,
  coverage: Coverage,
  today: Date,
) {
  claim requests.approves_nothing((old request).items, request.items)
  claim every item in request.items {
    is_retention_current(item, catalog, evidence, marks.all, today)
  }

  claim every item in request.items { is_accounted_for(item, catalog, evidence) }

  var holds = Map<Size, Hold?>()
  for at in 0..request.items.size {
    survey_item(edit request, at, catalog, evidence, marks, coverage, today, edit holds)
  }
}

fn survey_item(
  edit request: Request,
  at: Size,
  catalog: Catalog,
  evidence: Evidence,
  marks: Marks,
  coverage: Coverage,
  today: Date,
  edit holds: Map<Size, Hold?>,
) {
  require at < request.items.size
  proved require are_right(holds, catalog, evidence, marks.all)
  claim are_right(holds, catalog, evidence, marks.all)
  claim requests.approves_nothing((old request).items, request.items)
  claim request.items.size == (old request).items.size and every other, item in request.items {
    other == at or identical(item, (old request).items[other])
  }

  claim is_retention_current(request.items[at], catalog, evidence, marks.all, today)
  claim is_accounted_for(request.items[at], catalog, evidence)

  places = places_of(request.items[at], catalog, evidence)
  files = Set.of(places.map(place => place.file)).keys()
  prove every place in places { files.has(place.file) }
  var hold = longest_hold_on(files, catalog, evidence, marks, edit holds)
  var whereabouts = request.items[at].whereabouts
  sight = Sight { catalog, evidence }
  found = files.map(file => sight.identity_at(file))
  whereabouts.recognize(sight)
  whereabouts.update(found, presence_in(places, catalog, coverage), sight, coverage)

  prove every place in places {
    file = catalog.files[place.file]
    file.links <= file.names_found or whereabouts.has_name_outside(file.id)
  }

  // A search that doesn't find the item says nothing new about its retention.
  if places.is_empty() { hold = request.items[at].hold() }

  // The record says why it was erased, even if what's left of it, or was restored, has no mark.
  if hold is none
      and request.items[at].has_retention_ended
      and request.items[at].erased_at is not none {
    hold = request.items[at].hold()
  }

  prove places.is_empty() or whereabouts.presence is not none
  request.locate(at, whereabouts)
  request.update_retention(at, hold, today, coverage.is_complete)
  prove every place: Place {
    if is_at(request.items[at], place, catalog, evidence) { places.has(place) }
  }
}

// `holds` has the answer for each file that has been asked about, since items may share files.
fn longest_hold_on(
  files: [Size],
  catalog: Catalog,
  evidence: Evidence,
  marks: Marks,
  edit holds: Map<Size, Hold?>,
) -> Hold? {
  proved require are_right(holds, catalog, evidence, marks.all)
  claim are_right(holds, catalog, evidence, marks.all)
  claim every day: Date {
    is_in_force(result, day)
      == files.any(file => is_marked(file, catalog, evidence, marks.all, day))
  }

  var hold: Hold? = none
  for done, file in files {
    invariant are_right(holds, catalog, evidence, marks.all)
    invariant every day: Date {
      is_in_force(hold, day)
        == files[..done].any(each => is_marked(each, catalog, evidence, marks.all, day))
    }

    of_file = holds.get_or_insert_by(file, () => {
      seen = catalog.files[file]
      attribute = retention.longer(evidence.known(file)?.retention, seen.folder_mark?.hold)
      retention.longest_hold(seen.paths, seen.id.modified_seconds, attribute, marks)
    })

    hold = retention.longer(hold, of_file)
  }

  hold
}

fn presence_in(places: [Place], catalog: Catalog, coverage: Coverage) -> Presence? {
  claim (result is none) == places.is_empty()

  first = catalog.snapshots[(try places.first()).snapshot]
  last = catalog.snapshots[(try places.last()).snapshot]
  Presence {
    snapshots: places.size,
    first: names.join(coverage.areas[first.series], first.name),
    last: names.join(coverage.areas[last.series], last.name),
  }
}

// The rest are terms for the claims.

spec fn is_in_run(place: Place, run: Run) -> Bool {
  run.file == place.file and run.first <= place.snapshot <= run.last
}

pub spec fn is_at(item: Item, place: Place, catalog: Catalog, evidence: Evidence) -> Bool {
  catalog.has_name(place.snapshot, item.path, place.file)
    and evidence.known(place.file)?.contents == item.contents
}

pub spec fn is_marked(
  file: Size,
  catalog: Catalog,
  evidence: Evidence,
  marks: [Mark],
  day: Date,
) -> Bool {
  catalog.files.get(file) is some(seen)
    and (is_in_force(seen.folder_mark?.hold, day)
      or retention.is_marked(
        seen.paths,
        seen.id.modified_seconds,
        evidence.known(file)?.retention,
        marks,
        day,
      ))
}

spec fn are_right(
  holds: Map<Size, Hold?>,
  catalog: Catalog,
  evidence: Evidence,
  marks: [Mark],
) -> Bool {
  every file, hold in holds {
    every day: Date {
      is_in_force(hold, day) == is_marked(file, catalog, evidence, marks, day)
    }
  }
}

// The item is retained if any of its files has a mark that isn't past its last day.
pub spec fn is_retention_current(
  item: Item,
  catalog: Catalog,
  evidence: Evidence,
  marks: [Mark],
  today: Date,
) -> Bool {
  every place: Place {
    if is_at(item, place, catalog, evidence)
        and is_marked(place.file, catalog, evidence, marks, today) {
      item.is_retained()
    }
  }
}

// Wherever the search found the item, it counts as present, and any name outside is on record.
pub spec fn is_accounted_for(item: Item, catalog: Catalog, evidence: Evidence) -> Bool {
  every place: Place {
    if is_at(item, place, catalog, evidence) {
      catalog.files.get(place.file) is some(file)
        and item.whereabouts.presence is not none
        and (file.links <= file.names_found or item.whereabouts.has_name_outside(file.id))
    }
  }
}
