// What a report may say of each item.
import time { Date }
import ./requests { Item, Request }

// An open item still needs someone to do something.
pub table Status | label: Str                                 | is_open: Bool {
  proposed       | "proposed for erasure"                     | true
  flagged        | "flagged for review"                       | true
  approved       | "approved, not yet removed"                | true
  kept           | "kept by the reviewer"                     | false
  retained       | "retained"                                 | false
  name_outside   | "still named outside the searched folders" | false
  other_name     | "still there under another name"           | false
  unconfirmed    | "not confirmed gone"                       | true
  not_found      | "no longer found"                          | false
  fully_removed  | "fully removed"                            | false
}

fn status_of(request: Request, at: Size, is_traced: Bool) -> Status {
  require at < request.items.size
  claim is_truthful(result, request.items[at], request)

  item = request.items[at]
  files = item.whereabouts.files
  if item.decision is :keep { return :kept }
  if item.is_retained() { return :retained }
  if item.decision is :undecided {
    return if is_traced { :proposed } else { :flagged }
  }

  if item.whereabouts.presence is not none { return :approved }

  // Each file has to be accounted for, whatever is known of the item's other files.
  if files.any(file => not file.is_in_sight and file.names_outside == 0) { return :unconfirmed }
  if files.any(file => file.names_outside > 0) { return :name_outside }

  // A file that couldn't be read is in sight, and may still have this very name.
  if not is_search_complete(request) { return :unconfirmed }
  if not files.is_empty() { return :other_name }
  if item.removed_at() is none or not item.whereabouts.lost.is_empty() {
    :not_found
  } else {
    :fully_removed
  }
}

pub fn is_search_complete(request: Request) -> Bool {
  request.last_search is some(search) and search.gaps.is_empty()
}

pub fn statuses(request: Request) -> List<Status> {
  claim result.size == request.items.size
    and every at, item in request.items { is_truthful(result[at], item, request) }

  traced = request.traced()
  List.filled_by(request.items.size, at => status_of(request, at, traced[at] is not none))
}

// An item whose erasure is due. `request` and `item` are positions.
pub data Due { last_day: Date, request: Size, item: Size, status: Status }

// Returns the items whose last day is before `day`, and that are neither kept nor gone.
pub fn due_on(day: Date, requests: [Request]) -> List<Due> {
  claim every each: Due { result.has(each) == is_due(each, day, requests) }
  claim every at in 1..result.size { result[at - 1].last_day <= result[at].last_day }

  var due = List<Due>()
  for position, request in requests {
    for at, status in statuses(request) {
      last_day = request.items[at].last_day else continue
      if last_day < day and status is :retained | :proposed | :flagged | :approved {
        due.push(Due { last_day, request: position, item: at, status })
      }
    }
  }

  due.sorted_by(each => each.last_day)  // The sort is stable.
}

spec fn is_due(due: Due, day: Date, requests: [Request]) -> Bool {
  requests.get(due.request) is some(request)
    and request.items.get(due.item)?.last_day == due.last_day
    and due.last_day < day
    and statuses(request).get(due.item) == due.status
    and due.status is :retained | :proposed | :flagged | :approved
}

// What has to be on record for each status that closes an item. One that has to be retained is
// reported as staying.
spec fn is_truthful(status: Status, item: Item, request: Request) -> Bool {
  files = item.whereabouts.files
  is_absent = item.decision is :erase and item.whereabouts.presence is none
  is_confirmed = is_absent and request.last_search is some(search) and search.gaps.is_empty()
  (not item.is_retained() or status is :retained | :kept) and match status {
    :proposed | :flagged | :approved | :unconfirmed => status.is_open
    :kept => item.decision is :keep
    :retained => item.is_retained()
    :name_outside => is_absent
      and (any file in files { file.names_outside > 0 })
      and every file in files { file.is_in_sight or file.names_outside > 0 }
    :other_name => is_confirmed
      and not files.is_empty()
      and every file in files { file.is_in_sight and file.names_outside == 0 }
    :not_found => is_confirmed and files.is_empty()
    :fully_removed => is_confirmed
      and files.is_empty()
      and item.whereabouts.lost.is_empty()
      and item.removed_at() is not none
  }
}
