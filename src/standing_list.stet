// The standing list: every request with its decisions, the marks for retention, and the moves that
// erasures have seen.
import io
import json { Json }
import ./moves { Memory }
import ./requests { Request }
import ./retention { Mark }

pub data StandingList {
  marks: List<Mark> = [],
  requests: List<Request> = [],
  memory: Memory = Memory.new(),
}

pub StandingList is Json { is_saved = true }

pub type ListError = missing | damaged(Text) | no_such_request(Text)

pub ListError is Shown {
  fn text(self) -> LogLine {
    match self {
      :missing => "--list names no standing list. The first `trace` or `retain` starts one"
      :damaged(reason) => "the standing list is damaged, and was left as it is: {reason}"
      :no_such_request(name) => "the standing list has no request named {name}"
    }
  }
}

// Only a command that adds to the list may start one. For any other, a mistyped folder would look
// like a list with nothing to do.
pub fn create_if_missing(list_folder: Path) {
  io.make_private_folders(list_folder)
  _lock = lock(list_folder)
  if io.exists("{list_folder}/list.json") { return }
  save(list_folder, StandingList {})
  io.print_error("started a new standing list, with no earlier requests or marks")
}

// Waits for other runs. A command that changes the list holds this from before it loads it.
pub fn lock(list_folder: Path) -> io.Lock {
  io.lock("{list_folder}/") catch io.Error { reason: :missing, .. } { fail ListError.missing }
}

pub fn load(list_folder: Path) -> StandingList {
  saved = io.read("{list_folder}/list.json") catch io.Error { reason: :missing, .. } {
    fail ListError.missing
  }

  var list = json.decode_saved<StandingList>(saved) catch e { fail ListError.damaged("{e}") }
  for edit request in list.requests { request.forget_unfinished_removals() }
  list
}

pub fn save(list_folder: Path, list: StandingList) {
  claim if succeeds { io.save_private returned _ }

  io.save_private("{list_folder}/list.json", "{json.encode(list)}\n")
}

pub fn StandingList.position_of(self, name: Str) -> Size {
  @requests.find_where(request => request.name == name) else fail ListError.no_such_request(name)
}

// No request has been lost, no item has another number, and nothing more is approved.
pub spec fn approves_nothing(before: StandingList, after: StandingList) -> Bool {
  after.marks == before.marks
    and before.requests.size <= after.requests.size
    and every at, request in after.requests {
      if at < before.requests.size {
        requests.approves_nothing(before.requests[at].items, request.items)
      } else {
        requests.approves_nothing([], request.items)
      }
    }
}
