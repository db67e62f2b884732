// Enters what one search finds in one request, so that each item and each tie is there just once.
// Tracing changes a request in no other way.
import ./catalog { Catalog }
import ./evidence { Evidence, Reading }
import ./identity { Identity }
import ./moves { Move }
import ./requests { Clue, Contents, Request }
import ./trail { Tie, TieKind }

pub type Register {
  pub readonly request: Request,
  pub readonly catalog: read Catalog,
  positions: Map<(Text, Contents), Size> = Map(),  // of the request's items
  tie_positions: Map<(TieKind, List<Size>), Size> = Map(),
}
  claim every method { @keeps_record(old self) }

pub fn Register.new(take request: Request, catalog: Catalog) -> Register {
  from catalog
  claim identical(result.request, old request)

  var register = Register { request, catalog }
  for at, item in register.request.items { register.positions[(item.path, item.contents)] = at }
  for position, tie in register.request.ties {
    register.tie_positions[(tie.kind, tie.items)] = position
  }

  register
}

pub fn Register.finish(take self) -> Request {
  claim identical(result, old @request)

  take @request
}

// No step of tracing changes a decision, or leads on from an item that had come back.
pub spec fn Register.keeps_record(self, earlier: Register) -> Bool {
  requests.keeps_decisions(earlier.request.items, @request.items)
    and requests.keeps_returns(earlier.request.items, @request.items)
}

// Returns the positions of the runs that have the item, among those at its path.
pub fn Register.runs_of(
  self,
  at: Size,
  edit evidence: Evidence,
  examine: fn(Size) -> Reading?,
) -> List<Size> {
  claim evidence.keeps_readings(old evidence)

  item = @request.items[at]
  var positions = List<Size>()
  for position, run in @catalog.runs_at(item.path) {
    if @catalog.files[run.file].id.size == item.contents.size
        and evidence.reading(run.file, examine)?.contents == item.contents {
      positions.push(position)
    }
  }

  positions
}

// Returns the item's position. One that's already listed keeps its clue.
pub fn Register.add(edit self, path: Str, contents: Contents, clue: Clue) -> Size {
  require if clue is :hard_link(source) | :version(source) {
    not @request.items[source].has_come_back()
  }

  at = @positions.get_or_insert((path, contents), @request.items.size)
  if at == @request.items.size { @request.add_item(path, contents, clue) }
  at
}

// Adds an item for each of a file's paths, and returns their positions.
pub fn Register.add_names_of(edit self, file: Size, contents: Contents, clue: Clue) -> List<Size> {
  catalog = @catalog
  catalog.files[file].paths.map(path => @add(path, contents, clue))
}

// Adds an item for each contents that a path has had.
pub fn Register.add_all_at(
  edit self,
  path: Str,
  clue: Clue,
  edit evidence: Evidence,
  examine: fn(Size) -> Reading?,
) {
  claim evidence.keeps_readings(old evidence)

  catalog = @catalog
  for run in catalog.runs_at(path) {
    if evidence.reading(run.file, examine) is some(reading) {
      _ = @add(path, reading.contents, clue)
    }
  }
}

// Returns the tie's position.
pub fn Register.add_tie(edit self, kind: TieKind, items: [Size]) -> Size {
  tie = Tie { kind, items: items.sorted() }
  position = @tie_positions.get_or_insert((kind, tie.items), @request.ties.size)

  // allow(slow-guard): it looks at each new tie's items once.
  if position == @request.ties.size { @request.add_tie(tie) }
  position
}

pub fn Register.add_move(edit self, take move: Move) { @request.moves.add(move) }
pub fn Register.mark_known(edit self, at: Size) { @request.mark_known(at) }
pub fn Register.mark_followed(edit self, tie: Size) { @request.mark_followed(tie) }

pub fn Register.mark_returned(edit self, at: Size, take earlier_ties: Set<Size>) {
  @request.mark_returned(at, earlier_ties)
}

// Repairs a request from a release that kept no ties. What its searches saw shows in its clues, and
// in the files that its items share.
pub fn Register.recover_ties(edit self) {
  var items_of = Map<(Identity, Contents), List<Size>>()
  for at, item in copy @request.items {
    if item.clue is :hard_link(source) { _ = @add_tie(:hard_links, [source, at]) }
    if item.clue is :version(source) { _ = @add_tie(:versions, [source, at]) }
    for file in item.whereabouts.files {
      items_of.get_or_insert((file.id, item.contents), []).push(at)
    }
  }

  for _, links in items_of {
    if links.size > 1 { _ = @add_tie(:hard_links, links) }
  }

  @request.has_ties = true
}
