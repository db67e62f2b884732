// An erasure request: the items that were found for it, and what the reviewer decided about each.
import json { Json }
import time { Date }
import ./calendar
import ./moves { Move }
import ./retention { Hold, is_in_force }
import ./trail { Tie }
import ./whereabouts { Whereabouts }

// `digest` is a SHA-256 in hex.
pub data Contents { size: Int, digest: Text }

// How an item was found. A number is the position of the item that led to it.
pub type Clue =
  | known_path
  | hard_link(Size)
  | version(Size)    // It had that item's name in the snapshot just before or after.
  | same_name(Size)  // It had that item's name, which may have been reused.
  | same_contents(Size)
  | same_file(Size)  // It shares a file with that item, which has come back or been written to.

pub type Decision = undecided | erase | keep

// One name with one contents, in however many snapshots. Decisions are about items and not inodes,
// so that they still hold after the snapshots have been rotated, moved or restored.
pub data Item {
  path: Text,
  contents: Contents,
  clue: Clue,
  decision: Decision = :undecided,
  traced_by: Clue? = none,  // how it was traced when it was decided, if not by `clue`
  whereabouts: Whereabouts = Whereabouts.new(),

  // These two are a `Hold`, which `hold` reads and `set_hold` writes. They're apart because lists
  // from before periods have just the reason, as a text.
  retention: Text? = none,
  last_day: Date? = none,

  has_retention_ended: Bool = false,  // whether a search has ended that hold by its last day
  erased_at: Moment? = none,          // when its removal was last begun
  was_found_since: Bool = false,      // whether a search has found it after that
  seen_return: Return? = none,        // once a search has seen it come back
}

pub Item is Json { seen_return as "earlier_ties" }

// The record of an item's return: the positions of its ties that had been followed by then.
pub type Return = distinct Set<Size>

// `areas` describes each folder that was searched, and `gaps` each thing that couldn't be read.
pub data SearchNote { at: Moment, areas: List<Text>, gaps: List<Text> }

pub type Request {
  pub readonly name: Text,
  pub readonly known_paths: List<Text> = [],
  pub readonly items: List<Item> = [],
  pub readonly ties: List<Tie> = [],
  pub has_ties: Bool = false,  // false if its last search was by a release that didn't keep them
  pub moves: Set<Move> = Set(),
  pub is_standing: Bool = false,  // whether it has been erased once, so that `repeat` covers it
  pub last_search: SearchNote? = none,

  // The items that a search has turned into proposed ones, since one last printed the report.
  pub unread: Set<Size> = Set(),
}
  claim every at in 0..@items.size { @items[at].clue.is_from_before(at) }
  claim every tie in @ties {
    every at in tie.items { at < @items.size }
  }

pub Request is Json

pub fn Clue.is_from_before(self, position: Int) -> Bool {
  match self {
    :known_path => true
    :hard_link(source)
      | :version(source)
      | :same_name(source)
      | :same_contents(source)
      | :same_file(source) => source < position
  }
}

// Returns when the item's removal was last begun, unless a search has found it since.
pub fn Item.removed_at(self) -> Moment? {
  if @was_found_since { none } else { @erased_at }
}

// Returns the longest hold on the item's files, as of the last search that found it.
pub fn Item.hold(self) -> Hold? { Hold { reason: try @retention, last_day: @last_day } }

fn Item.set_hold(edit self, hold: Hold?) {
  @retention = hold?.reason
  @last_day = hold?.last_day
}

pub fn Item.is_retained(self) -> Bool { @retention is not none and not @has_retention_ended }

// Returns the item's return if that limits the trail. At a known path it doesn't, since there it
// doesn't matter whether an item is one document or two.
fn Item.limiting_return(self) -> read Return? {
  if @clue is :known_path { none } else { @seen_return }
}

pub fn Item.has_come_back(self) -> Bool { @limiting_return() is not none }

// Returns true if the trail may go on from this item by the tie at this position.
pub fn Item.leads_by(self, tie: Size) -> Bool { @limiting_return()?.value.has(tie) else true }

pub fn Request.new(name: Str) -> Request { Request { name } }

pub fn Request.add_known_path(edit self, path: Str) { @known_paths.push_unique(path) }

pub fn Request.add_item(edit self, path: Str, take contents: Contents, clue: Clue) {
  require clue.is_from_before(@items.size)
  claim @items.size == (old @items).size + 1 and @items[..@items.size - 1] == old @items
  claim @items[@items.size - 1].decision is :undecided

  @items.push(Item { path, contents, clue })
}

pub fn Request.add_tie(edit self, take tie: Tie) {
  require every at in tie.items { at < @items.size }

  @ties.push(tie)
}

pub fn Request.mark_followed(edit self, tie: Size) {
  require tie < @ties.size

  @ties[tie].is_followed = true
}

// Records that an item which was found in another way has turned out to be at a known path.
pub fn Request.mark_known(edit self, at: Size) {
  require at < @items.size

  @items[at].clue = :known_path
  @items[at].traced_by = none
}

// Records that an item has come back. That holds for good.
pub fn Request.mark_returned(edit self, at: Size, take earlier_ties: Set<Size>) {
  require at < @items.size

  if @items[at].seen_return is none { @items[at].seen_return = Return(earlier_ties) }
}

// Records where a search has found an item.
pub fn Request.locate(edit self, at: Size, take whereabouts: Whereabouts) {
  require at < @items.size

  // If it's still there, it doesn't count as removed when it later goes in some other way.
  claim @items[at].removed_at()
    == if (old whereabouts).presence is none { (old @items)[at].removed_at() } else { none }

  if whereabouts.presence is not none { @items[at].was_found_since = true }
  @items[at].whereabouts = whereabouts
}

// Records the longest hold on an item. If its retention has ended, it has to be approved again,
// since time alone mustn't remove it, and a restore may just have lost the attribute or the hard
// link that marked it. `last_search` still has to be the search before this one.
pub fn Request.update_retention(edit self, at: Size, hold: Hold?, today: Date, is_complete: Bool) {
  require at < @items.size
  claim @items[at].hold() == hold

  // An incomplete search may have missed a longer mark.
  claim @items[at].is_retained()
    == (is_in_force(hold, today)
      or (hold is not none and (old @items)[at].is_retained() and not is_complete))

  claim if (old @items)[at].is_retained() and not @items[at].is_retained() {
    @items[at].decision is not :erase
  }

  // A mark may have been made, and have ended, between two searches.
  was_in_force = @last_search is some(search) and is_in_force(hold, calendar.day_of(search.at))
  edit item = @items[at]
  was_retained = item.is_retained()
  item.set_hold(hold)
  item.has_retention_ended =
    hold is not none and not is_in_force(hold, today) and (is_complete or not was_retained)
  if (was_retained or was_in_force) and not item.is_retained() and item.decision is :erase {
    item.decision = :undecided
  }
}

pub fn Request.begin_removal(edit self, at: Size, now: Moment) {
  require at < @items.size

  @items[at].erased_at = now
  @items[at].was_found_since = false
}

// An erasure that ends saves what it has removed. If an item was last saved as present, any erasure
// of it was cut short, and may never have reached it.
pub fn Request.forget_unfinished_removals(edit self) {
  for edit item in @items {
    if item.whereabouts.presence is not none { item.was_found_since = true }
  }
}

// Returns for each item the clue by which it counts as the customer's, or none if it doesn't.
pub fn Request.traced(self) -> List<Clue?> { trail.follow(@items, @ties) }

pub fn Request.decide(edit self, positions: [Size], decision: Decision) {
  require every at in positions { at < @items.size }

  traced = @traced()
  for at in positions { @items[at].decide(decision, traced[at]) }
}

fn Item.decide(edit self, decision: Decision, traced_by: Clue?) {
  if @decision is :undecided {
    @traced_by = if traced_by == @clue { none } else { traced_by }
  }

  @decision = decision
}

// Returns the unread items that `approve` would take.
pub fn Request.unread_among(self, reviewed: Size) -> List<Size> {
  require reviewed <= @items.size
  claim every at: Size {
    result.has(at)
      == (at < reviewed
        and @unread.has(at)
        and @items[at].decision is :undecided
        and @traced()[at] is not none)
  }

  traced = @traced()
  @unread.keys()
    .filter(at => at < reviewed and @items[at].decision is :undecided and traced[at] is not none)
}

// Approves the traced items among the first `reviewed`. Later ones are left out, since another run
// may have added them after the reviewer read the report.
pub fn Request.approve(edit self, reviewed: Size) {
  require reviewed <= @items.size
  claim @items.size == (old @items).size
  claim every at in 0..@items.size {
    if at >= reviewed or needs_own_decision(old self, at) { @items[at] == (old @items)[at] }
  }

  claim every at in 0..reviewed {
    (@items[at].decision is :erase) == ((old self).traced()[at] is not none)
  }

  traced = @traced()
  for at in 0..reviewed {
    if traced[at] is not none { @items[at].decide(:erase, traced[at]) }
  }
}

spec fn needs_own_decision(request: Request, at: Int) -> Bool {
  trail.is_lookalike(request.items, request.ties, at)
    or request.items[at].decision is not :undecided
}

// Each item has kept its number, its decision and its retention, and the new ones are undecided.
pub spec fn keeps_decisions(before: [Item], after: [Item]) -> Bool {
  keeps_numbers(before, after) and every at, item in after {
    item.decision == (if at < before.size { before[at].decision } else { :undecided })
      and (at >= before.size or item.is_retained() == before[at].is_retained())
  }
}

// The same, except that retention may have changed, and an approval may have lapsed. None outlasts
// the item's retention.
pub spec fn approves_nothing(before: [Item], after: [Item]) -> Bool {
  keeps_numbers(before, after) and every at, item in after {
    was: Decision = if at < before.size { before[at].decision } else { :undecided }
    (item.decision == was or (was is :erase and item.decision is :undecided))
      and (not may_go(item) or (at < before.size and may_go(before[at])))
  }
}

pub spec fn may_go(item: Item) -> Bool { item.decision is :erase and not item.is_retained() }

// Rule 11: an item that had come back has no more ties to lead by, and no new item's clue leads
// from it. A known path is all that changes that.
pub spec fn keeps_returns(before: [Item], after: [Item]) -> Bool {
  before.size <= after.size and every at, item in after {
    if at < before.size {
      (item.clue == before[at].clue or item.clue is :known_path)
        and (before[at].seen_return is none or identical(item.seen_return, before[at].seen_return))
    } else if item.clue is :hard_link(source) | :version(source) and source < before.size {
      before[source].seen_return is none or after[source].clue is :known_path
    } else {
      true
    }
  }
}

spec fn keeps_numbers(before: [Item], after: [Item]) -> Bool {
  before.size <= after.size and every at, item in before {
    after[at].path == item.path and after[at].contents == item.contents
  }
}
