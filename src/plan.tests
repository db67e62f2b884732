import ./sketches { before_any_erasure, search_again, sketch, today, trace_with, traced_from }

test "each approved name is planned once, with the others in its folder" {
  catalog = sketch(["k/a=x1 k/b=y1 k/bill=z1 copy=x2", "k/a=x1 k/b=w1 old=x1"])
  var request = traced_from("k", catalog)
  search_again(edit request, catalog, marked: "k/bill")
  evidence = trace_with(edit request, catalog, before_any_erasure())
  request.decide([2], :keep)  // the later k/b
  request.approve(request.items.size)

  marks: ProofOnly<[Mark]> = proof_only([])
  day: ProofOnly<Date> = proof_only(today)
  targets = request.items.flat_map(item => targets_of(item, catalog, evidence, marks, day))
  planned = by_folder(targets + targets)
    .map(batch => "{batch.snapshot}: {batch.targets.map(target => target.path).join(" ")}")
  expect planned == ["0: k/a k/b", "1: k/a", "1: old"]
}

test "each folder comes once, and before the one that holds it" {
  given = [(0, "k"), (1, "k"), (0, "k/a"), (0, "k/long name"), (0, "k/a/b"), (0, "k/a")]
  expect deepest_first(given.map(((snapshot, path)) => Folder { snapshot, path })) == [
    Siblings { snapshot: 0, parent: "k/a", paths: ["k/a/b"] },
    Siblings { snapshot: 0, parent: "k", paths: ["k/a", "k/long name"] },
    Siblings { snapshot: 0, parent: "", paths: ["k"] },
    Siblings { snapshot: 1, parent: "", paths: ["k"] },
  ]
}
