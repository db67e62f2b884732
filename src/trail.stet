// Works out which items count as the customer's, from the decisions and what searches have seen.
import ./requests { Clue, Item }

pub type TieKind = hard_links | versions

// Items that a search saw to be the names of one file, or two successive versions. A tie leads from
// any of its items to the others, and is kept when their files have gone. It only counts once a
// search has followed it from a traced item.
pub data Tie { kind: TieKind, items: List<Size>, is_followed: Bool = false }

// Returns for each item the clue by which it's traced, or none if it isn't. It's traced if the
// reviewer has said to erase it, or if hard links and versions lead to it from such an item or from
// a known path. Keeping an item cuts the trail there.
pub fn follow(items: [Item], ties: [Tie]) -> List<Clue?> {
  var trail = along_clues(items), queue = List<Size>()
  for at, clue in trail {
    if clue is not none { queue.push(at) }
  }

  ties_of = index(items.size, ties)
  var is_crossed = List.filled(ties.size, false), next = 0
  while next < queue.size {
    source = queue[next]
    for tie in ties_of[source] {
      if is_crossed[tie] or not ties[tie].is_followed { continue }
      is_crossed[tie] = true
      for at in ties[tie].items {
        if trail[at] is none and items[at].decision is not :keep {
          trail[at] = ties[tie].kind.clue(source)
          queue.push(at)
        }
      }
    }

    next += 1
  }

  trail
}

// An item's own clue comes before any tie, so that its line only changes when it has to. Each item
// comes after the one that led to it, so one pass is enough.
fn along_clues(items: [Item]) -> List<Clue?> {
  var trail = List<Clue?>()
  for item in items {
    is_on_trail = match item.clue {
      :known_path => true
      :hard_link(source) | :version(source) => trail[source] is not none
      :same_name(_) | :same_contents(_) => false
    }

    is_traced = item.decision is :erase or (item.decision is :undecided and is_on_trail)
    trail.push(if is_traced { item.clue } else { none })
  }

  trail
}

// Returns the positions of each item's ties.
pub fn index(item_count: Size, ties: [Tie]) -> List<List<Size>> {
  var ties_of = List.filled(item_count, List<Size>())
  for position, tie in ties {
    for at in tie.items { ties_of[at].push(position) }
  }

  ties_of
}

fn TieKind.clue(self, source: Size) -> Clue {
  match self {
    :hard_links => :hard_link(source)
    :versions => :version(source)
  }
}
