import ./sketches { read_sketched, sketch, trace_again, traced_from }

// Each item is shown as its path, its contents, and then its clue with the item that led to it.
fn describe(request: Request) -> Text {
  request.items.map(item => "{item.path}={item.contents.digest} {item.clue}").join(", ")
}

fn found(snapshots: List<Text>) -> Text { describe(traced_from("k", sketch(snapshots))) }

test "a known folder covers all that was ever below it, and nothing beside it" {
  expect found(["k/a=x1 k.pdf=p1 k0=q1 k-2/a=r1", "", "k/a=y1 k/b/c=z1"])
    == "k/a=x known_path, k/a=y known_path, k/b/c=z known_path"
}

test "links and versions lead back through several renames" {
  expect found(["first=w1", "first=x1", "second=x1", "second=y1", "k=y1"])
    == "k=y known_path, second=y hard_link(0), second=x version(1), first=x hard_link(2), "
      + "first=w version(3)"
}

test "a link leads into another series, but a version doesn't" {
  expect found(["k=x1", "|", "a=x1", "|", "a=y1"])
    == "k=x known_path, a=x hard_link(0), a=y same_name(1)"
}

test "a copy is only flagged, and isn't followed" {
  expect found(["copy=y1", "copy=x2", "k=x1"]) == "k=x known_path, copy=x same_contents(0)"
}

test "a copy is followed once the reviewer has said to erase it" {
  catalog = sketch(["copy=y1", "copy=x2", "k=x1"])
  var request = traced_from("k", catalog)
  request.decide(1, :erase)
  trace_again(edit request, catalog)
  expect describe(request) == "k=x known_path, copy=x same_contents(0), copy=y version(1)"
}

test "a copy that turns out to be at a known path is no longer just flagged" {
  catalog = sketch(["k=x1 copy=x2"])
  var request = traced_from("k", catalog)
  request.add_known_path("copy")
  trace_again(edit request, catalog)
  expect describe(request) == "k=x known_path, copy=x known_path"
}

test "empty files don't match each other" { expect found(["k=e1 other=e2"]) == "k=e known_path" }

test "a name that comes back after a gap is only flagged" {
  expect found(["scan=y1", "", "scan=x1", "k=x1"])
    == "k=x known_path, scan=x hard_link(0), scan=y same_name(1)"
}

test "the scans before and after the customer's aren't taken for its versions" {
  expect found(["scan=w1", "scan=x1 ann=w{each(1, 2)}", "scan=y1 k=x1", "bo=y1"])
    == "k=x known_path, scan=x hard_link(0), scan=w same_name(1), scan=y same_name(1)"
}

test "a file that was moved over a name isn't taken for its version" {
  expect found(["a=x1 k=x1 b=y1", "a=y1"]) == "k=x known_path, a=x hard_link(0), a=y same_name(1)"
}

test "only files of a traced size are read" {
  catalog = sketch(["k=e1 a=e2 b=x1"])
  var request = Request.new("K-17"), evidence = Evidence.new(catalog), files_read = List<Size>()
  request.add_known_path("k")
  trace(edit request, catalog, edit evidence, file => {
    files_read.push(file)
    read_sketched(catalog, file)
  })

  expect files_read == [0]
}

// The model works on single names, with no runs or indexes. A history says which file each of four
// paths had on each day.
type Sketched = nothing | x1 | x2 | y1 | y2 | z1 | w1
data Name { day: Int, path: Text, file: Text }

fn Name.item(self) -> Text { "{@path}={@file[..1]}" }

fn is_move(all: [Name], name: Name, other_day: Int) -> Bool {
  all.any(moved => {
    moved.day == other_day
      and moved.file[0] == name.file[0]
      and not all.has(Name { ..moved, day: name.day })
  })
}

fn leads_to(all: [Name], from: Name, to: Name) -> Bool {
  from.file == to.file
    or from.item() == to.item()
    or (from.path == to.path
      and (from.day - to.day).abs() == 1
      and not is_move(all, from, to.day)
      and not is_move(all, to, from.day))
}

test "tracing matches a plain model" (history: List<[Sketched; 4]>) {
  var all = List<Name>(), snapshots = List<Text>()
  for day, files in history {
    for at, path in ["k", "a", "b", "c"] {
      if files[at] is not :nothing { all.push(Name { day, path, file: files[at].name }) }
    }

    snapshots.push(
      all.filter(name => name.day == day).map(name => "{name.path}={name.file}").join(" ")
    )
  }

  var traced = all.filter(name => name.path == "k")
  while all.first_where(to => not traced.has(to) and traced.any(from => leads_to(all, from, to)))
      is some(next) {
    traced.push(next)
  }

  listed =
    all.filter(name => traced.any(from => from.path == name.path or from.file[0] == name.file[0]))

  var request = traced_from("k", sketch(snapshots))
  request.approve(request.items.size)
  approved = request.items.filter(item => item.decision is :erase)
  expect approved.map(item => "{item.path}={item.contents.digest}").sorted()
    == distinct_items(traced)
  expect request.items.map(item => "{item.path}={item.contents.digest}").sorted()
    == distinct_items(listed)
}

fn distinct_items(names: [Name]) -> List<Text> {
  Set.of(names.map(name => name.item())).keys().sorted()
}
