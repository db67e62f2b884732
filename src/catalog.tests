import ./sketches { file_id, sketch }

fn stretches(catalog: Catalog, path: Str) -> List<(Int, Int)> {
  catalog.runs_at(path).map(run => (run.first, run.last))
}

test "a run ends at a new file, at a gap and at the end of a series" {
  catalog = sketch(["a=x1", "a=x1", "a=y1", "", "a=y1", "|", "a=y1"])
  expect stretches(catalog, "a") == [(0, 1), (2, 2), (4, 4), (5, 5)]
  expect stretches(catalog, "b").is_empty()

  runs = catalog.runs_at("a")
  expect catalog.are_neighbors(runs[0], runs[1])
  expect not catalog.are_neighbors(runs[1], runs[2]) and not catalog.are_neighbors(runs[2], runs[3])
}

test "a file has each of its paths once, and counts all of its names" {
  catalog = sketch(["a=x1", "b=x1 c=x2", "a=x1 b=x1"], outside: ["x1"])
  file = catalog.files[catalog.position_of(file_id("x1")) else panic("it was sketched")]
  expect file is File { links: 5, names_found: 4, .. } and file.paths == ["a", "b"]
  expect catalog.position_of(file_id("y1")) is none
}

fn links_after(departures: List<Departure>) -> (Int, Int) {
  var catalog = sketch(["a=x1", "a=x1", "a=x1"], outside: ["x1"])
  for snapshot, departure in departures { catalog.record(snapshot, "a", 0, departure) }
  (catalog.files[0].links, catalog.files[0].names_found)
}

test "a name outside still shows after others remove or move the names inside" {
  expect links_after([:removed(3), :removed(2), :removed(1)]) == (1, 0)
  expect links_after([:removed(1)]) == (3, 2)
  expect links_after([:removed(3), :already_missing, :removed(2)]) == (2, 0)
  expect links_after([:already_missing, :removed(1), :removed(0)]) == (0, 0)
}
