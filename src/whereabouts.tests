import ./catalog { Catalog }
import ./evidence { Evidence }
import ./sketches { file_id, sketch }

const whole = Coverage { areas: ["/backup"], is_complete: true }

fn Whereabouts.take_in(edit self, found: [Identity], catalog: Catalog, coverage: Coverage) {
  evidence = Evidence.new(catalog)
  @update(found, none, Sight { catalog, evidence }, coverage)
}

fn seen_with(outside: List<Text>) -> Whereabouts {
  var whereabouts = Whereabouts.new()
  whereabouts.take_in(
    [Identity(file_id("x1"), none)],
    sketch(["k=x1", "k=x1 a=x1"], outside),
    whole,
  )
  whereabouts
}

fn Whereabouts.outside(self) -> List<Int> { @files.map(file => file.names_outside) }

test "links beyond the names that were found are outside" {
  expect seen_with([]).outside() == [0]
  expect seen_with(["x1", "x1"]).outside() == [2]
}

test "a file with a name outside is remembered when it's out of sight" {
  var whereabouts = seen_with(["x1"])
  whereabouts.take_in([], sketch([""]), whole)
  expect whereabouts.outside() == [1] and not whereabouts.files[0].is_in_sight
}

test "a wider search can account for the name outside" {
  var whereabouts = seen_with(["x1"])
  wider = Coverage { areas: ["/backup", "/export"], is_complete: true }
  whereabouts.take_in([], sketch(["", "|", "stray=x1"]), wider)
  expect whereabouts.outside() == [0] and whereabouts.files[0].is_in_sight
}

test "a file is gone only if a complete search of its folders misses it" {
  var whereabouts = seen_with([])
  whereabouts.take_in([], sketch([""]), Coverage { ..whole, is_complete: false })
  whereabouts.take_in([], sketch([""]), Coverage { ..whole, areas: ["/other"] })
  expect whereabouts.files.size == 1
  whereabouts.take_in([], sketch([""]), whole)
  expect whereabouts.files.is_empty()
}
