// Finds a customer's documents under all of their names, starting from the known paths.
import ./catalog { Catalog }
import ./evidence { Evidence, Reading }
import ./flagging
import ./moves { Detector }
import ./names
import ./register { Register }
import ./requests { Change, Request }
import ./returns { Lookout, Past }
import ./trail

// Adds what the catalog has for a request to its items and ties. No decision is made or changed.
// A search that isn't complete follows no new version, since it may have missed the sign of a move.
pub fn trace(
  edit request: Request,
  catalog: Catalog,
  is_complete: Bool,
  past: Past,
  edit detector: Detector,
  edit evidence: Evidence,
  examine: fn(Size) -> Reading?,
) {
  claim requests.keeps_decisions((old request).items, request.items)
  claim requests.keeps_returns((old request).items, request.items)
  claim evidence.keeps_readings(old evidence)

  var register = Register.new(request, catalog)
  if not register.request.has_ties { register.recover_ties() }
  add_known(edit register, edit evidence, examine)
  ties_of = trail.index(register.request.items.size, register.request.ties)
  lookout = Lookout.new(past, register.request.ties, ties_of)
  var tracer = Tracer { register, is_complete, detector }
  for move in tracer.register.request.moves { tracer.earlier_moves[move.change] = move.other_path }

  // Links and versions come before any flags, so that an item gets the strongest clue that it has.
  tracer.follow_all(ties_of, lookout, edit evidence, examine)
  flagging.flag(edit tracer.register, tracer.followed, edit evidence, examine)
  note_untraced(edit tracer.register, tracer.followed, lookout, edit evidence, examine)
  request = (take tracer.register).finish()
  detector = take tracer.detector
}

// Where the trail has led in one search.
pub data Followed {
  items: Set<Size> = Set(),  // those that are traced
  files: Set<Size> = Set(),  // those whose hard links were followed
  // each file of a traced item that may have come back, with that item
  held_back: List<(Size, Size)> = [],
}

type Tracer {
  register: Register,
  is_complete: Bool,
  detector: Detector,
  earlier_moves: Map<Change, Text> = Map(),
  followed: Followed = Followed {},
  queue: List<Size> = [],  // the traced items, in the order in which they're followed
  crossed_ties: Set<Size> = Set(),
}
  claim every method { @register.keeps_record(old @register) }

fn add_known(edit register: Register, edit evidence: Evidence, examine: fn(Size) -> Reading?) {
  claim register.keeps_record(old register) and evidence.keeps_readings(old evidence)

  tops = copy register.request.known_paths

  // An item that's listed may be at a known path though no snapshot has it any more.
  for at in 0..register.request.items.size {
    item = register.request.items[at]
    if item.clue is not :known_path and tops.any(top => names.is_within(item.path, top)) {
      register.mark_known(at)
    }
  }

  for top in tops {
    for path in evidence.paths_within(top) {
      register.add_all_at(path, :known_path, edit evidence, examine)
    }
  }
}

// Follows each traced item, and whatever that leads to, by this search's ties or an earlier one's.
fn Tracer.follow_all(
  edit self,
  ties_of: [List<Size>],
  lookout: Lookout,
  edit evidence: Evidence,
  examine: fn(Size) -> Reading?,
) {
  claim evidence.keeps_readings(old evidence)

  for at, clue in @register.request.traced() {
    if clue is not none { @enqueue(at) }
  }

  var next = 0
  while next < @queue.size {
    at = @queue[next]
    positions = @register.runs_of(at, edit evidence, examine)
    verdict = lookout.record_return(edit @register, at, positions, evidence)
    may_be_back = returns.may_be_back(@register.request.items[at], verdict)
    @follow(at, positions, may_be_back, edit evidence, examine)
    for tie in ties_of.get(at) else [] {
      if not may_be_back
          or (@register.request.ties[tie].is_followed
            and @register.request.items[at].leads_by(tie)) {
        @cross(tie)
      }
    }

    next += 1
  }
}

fn Tracer.enqueue(edit self, at: Size) {
  if @register.request.items[at].decision is not :keep and @followed.items.add(at) {
    @queue.push(at)
  }
}

fn Tracer.cross(edit self, tie: Size) {
  if not @crossed_ties.add(tie) { return }
  @register.mark_followed(tie)
  for at in copy @register.request.ties[tie].items { @enqueue(at) }
}

// Adds an item's hard links, and the versions just before and after it. If it `may_be_back`,
// they're left to be flagged.
fn Tracer.follow(
  edit self,
  at: Size,
  positions: [Size],
  may_be_back: Bool,
  edit evidence: Evidence,
  examine: fn(Size) -> Reading?,
) {
  claim evidence.keeps_readings(old evidence)

  catalog = @register.catalog
  item = copy @register.request.items[at]
  runs = catalog.runs_at(item.path)
  for position in positions {
    run = runs[position]
    if may_be_back {
      @followed.held_back.push((run.file, at))
    } else if @followed.files.add(run.file) {
      links = @register.add_names_of(run.file, item.contents, :hard_link(at))
      if links.size > 1 { @cross(@register.add_tie(:hard_links, links)) }
    }

    for other in [position - 1, position + 1] {
      neighbor = runs.get(other) else continue
      reading = evidence.reading(neighbor.file, examine) else continue
      if reading.contents == item.contents { continue }
      (earlier, later) = if other < position { (neighbor, run) } else { (run, neighbor) }
      succession =
        @detector.judge(catalog, item.path, earlier, later, @earlier_moves, edit evidence, examine)

      // Any search records the moves that it sees, even one that may follow no version.
      if succession is :moved(move) { @register.add_move(move) }
      if succession is :versions and @is_complete and not may_be_back {
        version = @register.add(item.path, reading.contents, :version(at))
        @cross(@register.add_tie(:versions, [at, version]))
      }
    }
  }
}

// Items that aren't traced have to be located too, for the report. Their returns and the hard links
// between them are kept, since a snapshot may expire before the reviewer decides.
fn note_untraced(
  edit register: Register,
  followed: Followed,
  lookout: Lookout,
  edit evidence: Evidence,
  examine: fn(Size) -> Reading?,
) {
  claim register.keeps_record(old register) and evidence.keeps_readings(old evidence)

  catalog = register.catalog
  var items_of = Map<Size, Set<Size>>()
  for at in 0..register.request.items.size {
    positions = register.runs_of(at, edit evidence, examine)
    if not followed.items.has(at) {
      _ = lookout.record_return(edit register, at, positions, evidence)
    }

    runs = catalog.runs_at(register.request.items[at].path)
    for position in positions {
      file = runs[position].file
      if not followed.files.has(file) { items_of.get_or_insert(file, Set()).add(at) }
    }
  }

  for _, links in items_of {
    if links.size > 1 { _ = register.add_tie(:hard_links, links.keys()) }
  }
}
