// Works out which items count as the customer's, from the decisions and what searches have seen.
import ./requests { Clue, Item }

pub type TieKind = hard_links | versions

// Items that a search saw to be the names of one file, or two successive versions. A tie leads from
// any of its items to the others, and is kept when their files have gone. It only counts once a
// search has followed it from a traced item.
pub data Tie { kind: TieKind, items: List<Size>, is_followed: Bool = false }

// Returns for each item the clue by which it's traced, or none if it isn't. It's traced if the
// reviewer has said to erase it, or if hard links and versions lead to it from such an item or from
// a known path. Keeping an item cuts the trail there. From one that has come back, it only goes on
// by the ties that had been followed before.
pub fn follow(items: [Item], ties: [Tie]) -> List<Clue?> {
  require every tie in ties {
    every at in tie.items { at < items.size }
  }

  claim result.size == items.size and honors_decisions(result, items)

  // A tie that leads on from the trail brings in all of its items, but for those that are kept.
  claim every position, tie in ties {
    if tie.is_followed
        and (any at in tie.items { result[at] is not none and items[at].leads_by(position) }) {
      is_taken_in(tie, result, items)
    }
  }

  // Nothing else is traced: the trail stays inside any set that nothing leads out of.
  claim every set: [Bool] {
    if is_closed(set, items, ties) { is_inside(result, set) }
  }

  // Matching contents or a reused name alone never get an item traced.
  claim every at in 0..items.size {
    if is_lookalike(items, ties, at) { result[at] is none }
  }

  var trail = along_clues(items), queue = List<Size>()
  for at, clue in trail {
    invariant every each in queue { each < items.size and trail[each] is not none }
    invariant every each in 0..at {
      if trail[each] is not none { queue.has(each) }
    }

    if clue is not none { queue.push(at) }
  }

  ties_of = index(items.size, ties)
  var is_crossed = List.filled(ties.size, false), next = 0
  while next < queue.size {
    invariant trail.size == items.size
      and honors_decisions(trail, items)
      and is_queued(trail, queue)

    invariant every tie in 0..ties.size {
      if is_crossed[tie] { is_taken_in(ties[tie], trail, items) }
    }

    source = queue[next]
    for count, tie in ties_of[source] {
      invariant next < queue.size and queue[next] == source and every done in 0..next {
        every each in ties_of[queue[done]] {
          is_crossed[each] or not ties[each].is_followed or not items[queue[done]].leads_by(each)
        }
      }

      invariant every each in ties_of[source][..count] {
        is_crossed[each] or not ties[each].is_followed or not items[source].leads_by(each)
      }

      if is_crossed[tie] or not ties[tie].is_followed or not items[source].leads_by(tie) {
        continue
      }

      is_crossed[tie] = true
      cross(ties[tie], source, items, edit trail, edit queue)
    }

    next += 1
  }

  // Nothing leads to a lookalike, so the set of all other items is closed.
  prove every at in 0..items.size {
    if is_lookalike(items, ties, at) { trail[at] is none }
  } by {
    // This is that set.
    others = range_list(0, items.size).map(each => each != at)

    // The trail stays inside it, as it does in any closed set.
    prove if is_lookalike(items, ties, at) { is_closed(others, items, ties) }
  }

  trail
}

// Adds a tie's other items to the trail and to the queue.
fn cross(tie: Tie, source: Size, items: [Item], edit trail: List<Clue?>, edit queue: List<Size>) {
  proved require trail.size == items.size and is_queued(trail, queue)
  proved require every at in tie.items { at < items.size }
  claim trail.size == items.size and is_queued(trail, queue)
  claim queue.size >= (old queue).size
    and every at in 0..(old queue).size { queue[at] == (old queue)[at] }
  claim every at in 0..items.size {
    (trail[at] is not none)
      == ((old trail)[at] is not none or (tie.items.has(at) and items[at].decision is not :keep))
  }

  for at in tie.items {
    if trail[at] is none and items[at].decision is not :keep {
      trail[at] = tie.kind.clue(source)
      queue.push(at)
    }
  }
}

// An item's own clue comes before any tie, so that its line only changes when it has to. Each item
// comes after the one that led to it, so one pass is enough.
fn along_clues(items: [Item]) -> List<Clue?> {
  claim result.size == items.size and honors_decisions(result, items)
  claim every set: [Bool] {
    if is_closed_by_clues(set, items) { is_inside(result, set) }
  }

  var trail = List<Clue?>()
  for item in items {
    is_on_trail = match item.clue {
      :known_path => true
      :hard_link(source) | :version(source) => trail[source] is not none
      :same_name(_) | :same_contents(_) | :same_file(_) => false
    }

    is_traced = item.decision is :erase or (item.decision is :undecided and is_on_trail)
    trail.push(if is_traced { item.clue } else { none })
  }

  trail
}

// Returns the positions of each item's ties.
pub fn index(item_count: Size, ties: [Tie]) -> List<List<Size>> {
  claim result.size == item_count
  claim every at in 0..item_count {
    every tie in result[at] { tie < ties.size and ties[tie].items.has(at) }
  }

  claim every position, tie in ties {
    every at in tie.items { at < item_count and result[at].has(position) }
  }

  var ties_of = List.filled(item_count, List<Size>())
  for position, tie in ties {
    for at in tie.items { ties_of[at].push(position) }
  }

  ties_of
}

fn TieKind.clue(self, source: Size) -> Clue {
  match self {
    :hard_links => :hard_link(source)
    :versions => :version(source)
  }
}

// The rest are terms for the claims. A `set` says for each item whether it's a member.

spec fn is_start(item: Item) -> Bool {
  item.decision is :erase or (item.decision is :undecided and item.clue is :known_path)
}

spec fn honors_decisions(trail: [Clue?], items: [Item]) -> Bool {
  trail.size <= items.size and every at, clue in trail {
    if clue is none { not is_start(items[at]) } else { items[at].decision is not :keep }
  }
}

spec fn is_taken_in(tie: Tie, trail: [Clue?], items: [Item]) -> Bool {
  every at in tie.items {
    at < items.size and at < trail.size and (trail[at] is not none or items[at].decision is :keep)
  }
}

spec fn is_queued(trail: [Clue?], queue: [Size]) -> Bool {
  (every at in queue { at < trail.size and trail[at] is not none })
    and every at, clue in trail { clue is none or queue.has(at) }
}

spec fn is_inside(trail: [Clue?], set: [Bool]) -> Bool {
  every at, clue in trail { clue is none or set.get(at) == true }
}

spec fn is_closed_by_clues(set: [Bool], items: [Item]) -> Bool {
  every at, item in items {
    is_led_to = item.clue is :hard_link(source) | :version(source) and set.get(source) == true
    if is_start(item) or (is_led_to and item.decision is :undecided) { set.get(at) == true }
  }
}

spec fn is_closed(set: [Bool], items: [Item], ties: [Tie]) -> Bool {
  is_closed_by_clues(set, items) and every position, tie in ties {
    if tie.is_followed
        and (any at in tie.items {
          set.get(at) == true and at < items.size and items[at].leads_by(position)
        }) {
      every at in tie.items {
        at < items.size and (set.get(at) == true or items[at].decision is :keep)
      }
    }
  }
}

pub spec fn is_lookalike(items: [Item], ties: [Tie], at: Int) -> Bool {
  0 <= at < items.size
    and items[at].decision is :undecided
    and items[at].clue is :same_contents(_) | :same_name(_) | :same_file(_)
    and not ties.any(tie => tie.is_followed and tie.items.has(at))
}
