import ./requests { SearchNote }
import ./sketches { search_again, sketch, traced_from }

fn searched(snapshots: List<Text>, outside: List<Text> = []) -> Request {
  var request = traced_from("k", sketch(snapshots, outside))
  search_again(edit request, sketch(snapshots, outside), marked: "k/bill")
  request.last_search = SearchNote { at: Moment.epoch(), areas: ["/b"], gaps: [] }
  request
}

test "a report says how each item was found, and where it is" {
  expect full(searched(["k/a=x1 copy=x2", "k/a=x1 k/bill=y1"], outside: ["x1"])) == """
    Request K-17
    Known path: k
    Last search: 1970-01-01T00:00:00.000Z
    Searched: /b

    1. k/a: proposed for erasure
       at a known path
       5 bytes, digest x
       in 2 snapshots, from /b/day1 to /b/day2
       the link count of inode 120001 of device 1 showed 1 name outside the searched folders

    2. k/bill: retained
       at a known path
       5 bytes, digest y
       in /b/day2
       marked for retention: mark

    3. copy: flagged for review
       only its contents match item 1
       5 bytes, digest x
       in /b/day1

    K-17: 1 proposed for erasure; 1 flagged for review; 1 retained

    """
}

test "a file that left the snapshots by itself isn't called removed" {
  var request = searched(["k/a=x1 k/b=y1"], outside: ["y1"])
  request.approve(2)
  search_again(edit request, sketch([""]))
  expect summary(request) == "K-17: 1 still named outside the searched folders; 1 no longer found\n"
}

test "a search of other folders confirms nothing" {
  var request = searched(["k/a=x1 k/bill=y1"])
  request.approve(2)
  search_again(edit request, sketch([""]), area: "/other")
  expect summary(request) == "K-17: 1 retained; 1 not confirmed gone\n"
  expect full(request).contains("last seen in a search of /b\n")
}
