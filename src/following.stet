// Follows hard links and versions, from the items that are traced to further ones.
import ./evidence { Evidence, Reading }
import ./moves { Change, Detector }
import ./register { Register }
import ./returns { Lookout }

// Where the trail has led in one search.
pub data Followed {
  items: Set<Size> = Set(),  // those that are traced
  files: Set<Size> = Set(),  // those whose hard links were followed

  // Each file of a traced item that may have come back, with that item. Its links weren't followed.
  held_back: List<(Size, Size)> = [],
}

// `ties_of` has the positions of each item's ties from earlier searches.
pub fn follow(
  edit register: Register,
  ties_of: [List<Size>],
  lookout: Lookout,
  is_complete: Bool,
  edit detector: Detector,
  edit evidence: Evidence,
  examine: fn(Size) -> Reading?,
) -> Followed {
  claim register.keeps_record(old register) and evidence.keeps_readings(old evidence)

  var earlier_moves = Map<Change, Text>()
  for move in register.request.moves { earlier_moves[move.change] = move.other_path }
  var follower = Follower { register, is_complete, detector, earlier_moves }
  follower.follow_all(ties_of, lookout, edit evidence, examine)
  register = take follower.register
  detector = take follower.detector
  take follower.followed
}

type Follower {
  register: Register,
  is_complete: Bool,
  detector: Detector,
  earlier_moves: Map<Change, Text>,
  followed: Followed = Followed {},
  queue: List<Size> = [],  // the traced items, in the order in which they're followed
  crossed_ties: Set<Size> = Set(),
}
  claim every method { @register.keeps_record(old @register) }

// Follows each traced item, and whatever that leads to, by this search's ties or an earlier one's.
fn Follower.follow_all(
  edit self,
  ties_of: [List<Size>],
  lookout: Lookout,
  edit evidence: Evidence,
  examine: fn(Size) -> Reading?,
) {
  claim evidence.keeps_readings(old evidence)

  for at, clue in @register.request.traced() {
    if clue is not none { @enqueue(at) }
  }

  var next = 0
  while next < @queue.size {
    at = @queue[next]
    positions = @register.runs_of(at, edit evidence, examine)
    verdict = lookout.record_return(edit @register, at, positions, evidence)
    may_be_back = returns.may_be_back(@register.request.items[at], verdict)
    @follow_item(at, positions, may_be_back, edit evidence, examine)
    for tie in ties_of.get(at) else [] {
      if not may_be_back
          or (@register.request.ties[tie].is_followed
            and @register.request.items[at].leads_by(tie)) {
        @cross(tie)
      }
    }

    next += 1
  }
}

fn Follower.enqueue(edit self, at: Size) {
  if @register.request.items[at].decision is not :keep and @followed.items.add(at) {
    @queue.push(at)
  }
}

fn Follower.cross(edit self, tie: Size) {
  if not @crossed_ties.add(tie) { return }
  @register.mark_followed(tie)
  for at in copy @register.request.ties[tie].items { @enqueue(at) }
}

// Adds an item's hard links, and the versions just before and after it. If it `may_be_back`,
// they're left to be flagged.
fn Follower.follow_item(
  edit self,
  at: Size,
  positions: [Size],
  may_be_back: Bool,
  edit evidence: Evidence,
  examine: fn(Size) -> Reading?,
) {
  claim evidence.keeps_readings(old evidence)

  catalog = @register.catalog
  item = copy @register.request.items[at]
  runs = catalog.runs_at(item.path)
  for position in positions {
    run = runs[position]
    if may_be_back {
      @followed.held_back.push((run.file, at))
    } else if @followed.files.add(run.file) {
      links = @register.add_names_of(run.file, item.contents, :hard_link(at))
      if links.size > 1 { @cross(@register.add_tie(:hard_links, links)) }
    }

    for other in [position - 1, position + 1] {
      neighbor = runs.get(other) else continue
      reading = evidence.reading(neighbor.file, examine) else continue
      if reading.contents == item.contents { continue }
      (earlier, later) = if other < position { (neighbor, run) } else { (run, neighbor) }
      succession =
        @detector.judge(catalog, item.path, earlier, later, @earlier_moves, edit evidence, examine)

      // Any search records the moves that it sees, even one that may follow no version.
      if succession is :moved(move) { @register.add_move(move) }
      if succession is :versions and @is_complete and not may_be_back {
        version = @register.add(item.path, reading.contents, :version(at))
        @cross(@register.add_tie(:versions, [at, version]))
      }
    }
  }
}
