// Finds a customer's documents under all of their names, starting from the known paths.
import ./catalog { Catalog, Run }
import ./evidence { Evidence, Reading }
import ./requests { Clue, Contents, Request }

// Adds what the catalog has for a request to its items. No decision is made or changed.
pub fn trace(
  edit request: Request,
  catalog: Catalog,
  edit evidence: Evidence,
  examine: fn(Size) -> Reading?,
) {
  var tracer = Tracer { request, catalog }
  for at, item in request.items { tracer.positions[(item.path, item.contents)] = at }
  for top in request.known_paths {
    for path in evidence.paths_within(top) {
      tracer.add_all_at(path, :known_path, edit evidence, examine)
    }
  }

  // Links and versions come before any flags, so that an item gets the strongest clue that it has.
  var next = 0
  while next < tracer.request.items.size {
    if tracer.request.is_traced(next) { tracer.follow(next, edit evidence, examine) }
    next += 1
  }

  for at in 0..next {
    if tracer.request.is_traced(at) { tracer.flag_lookalikes(at, edit evidence, examine) }
  }

  request = take tracer.request

  // Items that aren't traced have to be located too, for the report.
  for item in request.items {
    for run in catalog.runs_at(item.path) {
      if catalog.files[run.file].id.size == item.contents.size {
        _ = evidence.reading(run.file, examine)
      }
    }
  }
}

type Tracer {
  request: Request,
  catalog: read Catalog,
  positions: Map<(Text, Contents), Size> = Map(),  // of the request's items
  followed_files: Set<Size> = Set(),
  flagged_paths: Set<Text> = Set(),
  flagged_contents: Set<Contents> = Set(),
}

fn Tracer.add(edit self, path: Str, contents: Contents, clue: Clue) {
  at = @positions.get_or_insert((path, contents), @request.items.size)
  if at == @request.items.size {
    @request.add_item(path, contents, clue)
  } else if clue is :known_path {
    @request.mark_known(at)
  }
}

fn Tracer.add_all_at(
  edit self,
  path: Str,
  clue: Clue,
  edit evidence: Evidence,
  examine: fn(Size) -> Reading?,
) {
  catalog = @catalog
  for run in catalog.runs_at(path) {
    if evidence.reading(run.file, examine) is some(reading) { @add(path, reading.contents, clue) }
  }
}

// Adds an item's hard links, and the versions just before and after it.
fn Tracer.follow(edit self, at: Size, edit evidence: Evidence, examine: fn(Size) -> Reading?) {
  catalog = @catalog
  item = copy @request.items[at]
  runs = catalog.runs_at(item.path)
  for position, run in runs {
    if evidence.reading(run.file, examine)?.contents != item.contents { continue }
    if @followed_files.add(run.file) {
      for path in catalog.files[run.file].paths { @add(path, item.contents, :hard_link(at)) }
    }

    for other in [position - 1, position + 1] {
      neighbor = runs.get(other) else continue
      reading = evidence.reading(neighbor.file, examine) else continue
      if reading.contents == item.contents { continue }
      (earlier, later) = if other < position { (neighbor, run) } else { (run, neighbor) }
      if are_versions(catalog, earlier, later, edit evidence, examine) {
        @add(item.path, reading.contents, :version(at))
      }
    }
  }
}

fn Tracer.flag_lookalikes(
  edit self,
  at: Size,
  edit evidence: Evidence,
  examine: fn(Size) -> Reading?,
) {
  catalog = @catalog
  item = copy @request.items[at]
  if @flagged_contents.add(item.contents) {
    for file in evidence.files_with(item.contents, examine) {
      for path in catalog.files[file].paths { @add(path, item.contents, :same_contents(at)) }
    }
  }

  if @flagged_paths.add(item.path) {
    @add_all_at(item.path, :same_name(at), edit evidence, examine)
  }
}

// Returns true if two runs at one path are successive versions of one document. They aren't if the
// earlier file moved away or the later one moved in, as happens every day to inbox/scan.pdf.
fn are_versions(
  catalog: Catalog,
  earlier: Run,
  later: Run,
  edit evidence: Evidence,
  examine: fn(Size) -> Reading?,
) -> Bool {
  catalog.are_neighbors(earlier, later)
    and runs_like(catalog, earlier.file, edit evidence, examine)
      .all(run => run.first != later.first)
    and runs_like(catalog, later.file, edit evidence, examine).all(run => run.last != earlier.last)
}

// Returns the runs of a file and of its copies, under any name. Copies count because rsync stores a
// file that was moved as a new one.
fn runs_like(
  catalog: Catalog,
  file: Size,
  edit evidence: Evidence,
  examine: fn(Size) -> Reading?,
) -> List<Run> {
  var alike = Set.of([file]), paths = Set<Text>()
  if evidence.reading(file, examine) is some(reading) {
    alike.extend(evidence.files_with(reading.contents, examine))
  }

  for each in alike { paths.extend(catalog.files[each].paths) }
  paths.keys().flat_map(path => catalog.runs_at(path).filter(run => alike.has(run.file)))
}
