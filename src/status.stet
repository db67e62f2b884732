// What a report may say of each item.
import ./requests { Item, Request }

// An open item still needs someone to do something.
pub table Status | label: Str                                 | is_open: Bool {
  proposed       | "proposed for erasure"                     | true
  flagged        | "flagged for review"                       | true
  approved       | "approved, not yet removed"                | true
  kept           | "kept by the reviewer"                     | false
  retained       | "retained"                                 | false
  name_outside   | "still named outside the searched folders" | false
  other_name     | "still there under another name"           | false
  unconfirmed    | "not confirmed gone"                       | true
  not_found      | "no longer found"                          | false
  fully_removed  | "fully removed"                            | false
}

fn status_of(request: Request, at: Size, is_traced: Bool) -> Status {
  require at < request.items.size
  claim is_truthful(result, request.items[at], request)

  item = request.items[at]
  files = item.whereabouts.files
  if item.decision is :keep { return :kept }
  if item.retention is not none { return :retained }
  if item.decision is :undecided {
    return if is_traced { :proposed } else { :flagged }
  }

  if item.whereabouts.presence is not none { return :approved }
  if files.any(file => file.names_outside > 0) { return :name_outside }

  // A file that couldn't be read is in sight, and may still have this very name.
  if not is_search_complete(request) { return :unconfirmed }
  if files.any(file => file.is_in_sight) { return :other_name }
  if not files.is_empty() { return :unconfirmed }
  if item.erased_at is none { :not_found } else { :fully_removed }
}

pub fn is_search_complete(request: Request) -> Bool {
  request.last_search is some(search) and search.gaps.is_empty()
}

pub fn statuses(request: Request) -> List<Status> {
  claim result.size == request.items.size
    and every at, item in request.items { is_truthful(result[at], item, request) }

  traced = request.traced()
  List.filled_by(request.items.size, at => status_of(request, at, traced[at] is not none))
}

// An item isn't called gone while anything of it is on record, or after a search with gaps. One
// that has to be retained is reported as staying.
spec fn is_truthful(status: Status, item: Item, request: Request) -> Bool {
  is_gone = item.whereabouts.files.is_empty()
    and item.whereabouts.presence is none
    and request.last_search is some(search)
    and search.gaps.is_empty()
  (is_gone or status is not :fully_removed | :not_found)
    and (item.retention is none or status is :retained | :kept)
}
