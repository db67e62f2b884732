import ./sketches { search_again, sketch, traced_from }

fn surveyed(snapshots: List<Text>, marked: Str = "nothing") -> List<Item> {
  var request = traced_from("k", sketch(snapshots))
  search_again(edit request, sketch(snapshots), marked)
  request.items
}

fn retained(items: [Item]) -> List<Text> {
  items.map(item => "{item.path}: {item.retention else "no"}")
}

test "an item is where its name has its contents" {
  items = surveyed(["k=x1", "k=y1", "k=x2", "k=x2"])
  expect items[0].whereabouts.presence
    == Presence { snapshots: 3, first: "/b/day1", last: "/b/day4" }
  expect items.map(item => item.whereabouts.files.size) == [2, 1]
}

test "a mark on one name retains the file under all, but not a copy" {
  expect retained(surveyed(["k=x1 copy=x2", "invoice=x1"], marked: "invoice"))
    == ["k: mark", "invoice: mark", "copy: no"]
}

test "an attribute in one snapshot retains the item in all" {
  expect retained(surveyed(["k/a=x1 k/b=y1", "k/a=x9", "k/a=x2"])) == ["k/a: attribute", "k/b: no"]
}

test "a restore that loses a mark takes the approval with it" {
  catalog = sketch(["k/a=x9 k/b=y1", "invoice=y1"])
  var request = traced_from("k", catalog)
  search_again(edit request, catalog, marked: "invoice")
  request.approve(3)
  search_again(edit request, sketch([""]), marked: "invoice")
  search_again(edit request, sketch(["k/a=x1 k/b=y2"]), marked: "invoice")
  expect retained(request.items) == ["k/a: no", "k/b: no", "invoice: mark"]
  expect request.items.map(item => item.decision.name) == ["undecided", "undecided", "erase"]
}
