import ./sketches { begin_erasure, sketch, trace_listed }
import ./standing_list { StandingList }

// Returns a list whose one request has erased all that was at k in these snapshots.
fn erased_from(snapshots: List<Text>, has_gap: Bool = false) -> StandingList {
  var list = StandingList { requests: [Request.new("K")] }
  list.requests[0].add_known_path("k")
  trace_listed(edit list, 0, sketch(snapshots))
  list.requests[0].decide(positions(list.requests[0], item => item.path == "k"), :erase)
  _ = begin_erasure(edit list, 0, sketch(snapshots), has_gap)
  list
}

fn positions(request: Request, is_wanted: fn(requests.Item) -> Bool) -> List<Size> {
  var wanted = List<Size>()
  for at, item in request.items {
    if is_wanted(item) { wanted.push(at) }
  }

  wanted
}

// Decides to erase a=x, and searches these snapshots. Returns all that's then traced at a.
fn versions_of_x(take list: StandingList, snapshots: List<Text>) -> Text {
  x = positions(list.requests[0], item => item.path == "a" and item.contents.digest == "x")
  list.requests[0].decide(x, :erase)
  trace_listed(edit list, 0, sketch(snapshots))
  request = list.requests[0]
  traced = request.traced()
  positions(request, item => item.path == "a")
    .filter(at => traced[at] is not none)
    .map(at => request.items[at].contents.digest)
    .sorted()
    .join(" ")
}

test "a move away and a move in both outlast their signs, and the real versions are followed" {
  list = erased_from(["a=w1", "a=x1", "a=y1 k=x2"])
  expect versions_of_x(list, ["a=w1", "a=x1", "a=y1"]) == "w x"
  expect versions_of_x(erased_from(["a=w1 k=x2", "a=x1", "a=y1"]), ["a=w1", "a=x1", "a=y1"])
    == "x y"
}

test "a document that has moved is followed to a later version, unless it has come back" {
  list = erased_from(["a=x1", "a=y1 k=x2"])
  expect versions_of_x(list, ["a=x1", "a=y1", "", "a=x3", "a=z1"]) == "x"
  expect versions_of_x(list, ["a=x1", "a=y1", "|", "a=x3", "a=z1"]) == "x z"
}

test "a copy that's edited after the erasure is followed" {
  list = erased_from(["a=x1", "a=x1 k=x2"])
  expect versions_of_x(list, ["a=x1", "a=x1", "a=y1"]) == "x y"
}

test "what an erasure took for a move is a version once a restore shows the name that it missed" {
  list = erased_from(["a=x1", "a=y1 k=x2"])
  expect versions_of_x(list, ["a=x3 k=x4", "a=y3 k=x4"]) == "x y"
}

test "after an erasure with a gap, the edits that it saw are still followed" {
  list = erased_from(["a=x1", "a=y1", "k=x2"], has_gap: true)
  expect versions_of_x(list, ["a=x1", "a=y1", ""]) == "x y"
}

test "an edit that one search saw through a gap doesn't outweigh the next erasure's doubt" {
  var list = erased_from(["a=y1 k=x2", "a=x1 k=x2"], has_gap: true)  // It misses k/old.
  trace_listed(edit list, 0, sketch(["k/old=x3", ""]))
  list.requests[0].decide(positions(list.requests[0], item => item.path == "k/old"), :erase)
  _ = begin_erasure(edit list, 0, sketch(["k/old=x3", ""]), has_gap: true)  // It misses a.
  expect versions_of_x(list, ["a=y1", "a=x1"]) == "x"
}

test "a move still counts when the snapshot that showed it has expired" {
  list = erased_from(["a=x1", each("a=y1 k=x2", "k=x2", ""), "a=z1 k=x2"])
  expect versions_of_x(list, ["a=x1", "a=z1"]) == "x"
  expect versions_of_x(erased_from(["a=w1 k=x2", "a=y1 k=x2", "a=x1"]), ["a=w1", "a=x1"]) == "x"
}

test "an edit of a copy is still followed after the snapshot between two versions has expired" {
  list = erased_from(["a=x1 k=x2", "a=y1 k=x2", "a=z1 k=x2"])
  expect versions_of_x(list, ["a=x1", "a=z1"]) == "x z"
}

test "a sign that an older release erased counts again once it's restored" {
  var list = StandingList { requests: [Request.new("K")] }
  edit request = list.requests[0]
  request.add_known_path("k")
  request.add_item("k/old", Contents { size: 5, digest: "x" }, :known_path)
  request.add_item("k/other", Contents { size: 5, digest: "x" }, :known_path)
  request.decide([0, 1], :erase)
  request.begin_removal(0, Clock.now())
  _ = begin_erasure(edit list, 0, sketch(["a=x1 k/other=x3", "a=y1 k/other=x3"]))
  expect versions_of_x(list, ["a=x1 k/other=x3", "a=y1 k/other=x3 k/old=x2"]) == "x"
}

// These two are the exceptions to rule 9.
test "a move that only shows in a snapshot made after the erasure counts as an edit" {
  var list = erased_from(["a=w1 k=x2"])
  trace_listed(edit list, 0, sketch(["a=w1", "a=x1"]))
  expect versions_of_x(list, ["a=w1", "a=x1"]) == "w x"
}

test "an edit that an erasure saw stays one, though a later snapshot repeats it as a move" {
  list = erased_from(["a=w1 k=x2", "a=x1 k=x2"])
  expect versions_of_x(list, ["a=w1 k=x2", "a=x1"]) == "w x"
}

test "a version that only shows after its name was erased is flagged" {
  var list = erased_from(["a=x1 k=x1"])
  list.requests[0].approve(2)
  _ = begin_erasure(edit list, 0, sketch(["a=x1"]))
  trace_listed(edit list, 0, sketch(["", "a=y1"]))
  expect list.requests[0].items[2].clue == :same_name(1) and list.requests[0].traced()[2] is none
}
