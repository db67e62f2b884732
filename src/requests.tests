fn request_with(clues: List<Clue>) -> Request {
  var request = Request.new("K-17")
  for at, clue in clues {
    request.add_item("file{at}", Contents { size: 1, digest: "x" }, clue)
  }

  request
}

fn Request.is_traced(self, at: Size) -> Bool { @traced()[at] is not none }

fn Request.decisions(self) -> Text { @items.map(item => item.decision.name).join(" ") }

test "approval follows links and versions, and leaves out what's only flagged" {
  var request =
    request_with([:known_path, :hard_link(0), :version(1), :same_contents(0), :same_name(1)])
  request.approve(5)
  expect request.decisions() == "erase erase erase undecided undecided"
}

test "keeping an item cuts the trail there" {
  var request = request_with([:known_path, :version(0), :hard_link(1)])
  request.decide([1], :keep)
  expect not request.is_traced(2)
  request.approve(3)
  expect request.decisions() == "erase keep undecided"
}

test "deciding to erase a flagged item starts a trail there" {
  var request = request_with([:known_path, :same_contents(0), :version(1)])
  expect not request.is_traced(2)
  request.decide([1], :erase)
  expect request.is_traced(2)
}

test "approval stops at the last item that was reviewed" {
  var request = request_with([:known_path, :known_path])
  request.approve(1)
  expect request.decisions() == "erase undecided"
}

test "approval takes exactly the items that are shown as traced" (steps: List<(u8, u8, Decision)>) {
  var request = request_with([:known_path])
  for (kind, earlier, decision) in steps {
    source = Int(earlier) % request.items.size
    clues: List<Clue> = [
      :known_path,
      :hard_link(source),
      :version(source),
      :same_name(source),
      :same_contents(source),
    ]
    request.add_item("a", Contents { size: 1, digest: "x" }, clues[Int(kind) % 5])
    request.decide([request.items.size - 1], decision)
  }

  var approved = copy request
  approved.approve(request.items.size)
  for at, item in approved.items { expect (item.decision is :erase) == request.is_traced(at) }
}
