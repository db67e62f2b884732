import ./report
import ./requests { Contents, Decision }
import ./status
import ./sketches {
  before_any_erasure, begin_erasure, past_for, read_sketched, sketch, trace_again, trace_listed,
  traced_from,
}
import ./standing_list { StandingList }

// Each item is shown as its path, its contents, and then its clue with the item that led to it.
fn describe(request: Request) -> Text {
  request.items.map(item => "{item.path}={item.contents.digest} {item.clue}").join(", ")
}

fn found(snapshots: List<Text>) -> Text { describe(traced_from("k", sketch(snapshots))) }

test "a known folder covers all that was ever below it, and nothing beside it" {
  expect found(["k/a=x1 k.pdf=p1 k0=q1 k-2/a=r1", "", "k/a=y1 k/b/c=z1"])
    == "k/a=x known_path, k/a=y known_path, k/b/c=z known_path"
}

test "links and versions lead back through several renames" {
  expect found(["first=w1", "first=x1", "second=x1", "second=y1", "k=y1"])
    == "k=y known_path, second=y hard_link(0), second=x version(1), first=x hard_link(2), "
      + "first=w version(3)"
}

test "a link leads into another series, but a version doesn't" {
  expect found(["k=x1", "|", "a=x1", "|", "a=y1"])
    == "k=x known_path, a=x hard_link(0), a=y same_name(1)"
}

test "a copy is only flagged, and isn't followed" {
  expect found(["copy=y1", "copy=x2", "k=x1"]) == "k=x known_path, copy=x same_contents(0)"
}

test "a copy is followed once the reviewer has said to erase it" {
  catalog = sketch(["copy=y1", "copy=x2", "k=x1"])
  var request = traced_from("k", catalog)
  request.decide([1], :erase)
  trace_again(edit request, catalog)
  expect describe(request) == "k=x known_path, copy=x same_contents(0), copy=y version(1)"
}

test "a copy that turns out to be at a known path is no longer just flagged" {
  catalog = sketch(["k=x1 copy=x2"])
  var request = traced_from("k", catalog)
  request.add_known_path("copy")
  trace_again(edit request, catalog)
  expect describe(request) == "k=x known_path, copy=x known_path"
}

test "an item that no snapshot has any more can still turn out to be at a known path" {
  var request = traced_from("k", sketch(["k=x1 mail/copy=x2"]))
  request.add_known_path("mail")
  trace_again(edit request, sketch(["k=x1"]))
  expect describe(request) == "k=x known_path, mail/copy=x known_path"
}

test "an item stays traced while any link leads to it" {
  var request = traced_from("k", sketch(["k/a=x1 k/b=x1 c=x1"]))
  request.decide([0], :keep)
  expect request.traced() == [none, some(:known_path), some(:hard_link(1))]
  request.decide([1], :keep)
  expect request.traced() == [none, none, none]
}

test "a link between flagged items still counts if a snapshot expires before the decision" {
  var request = traced_from("k", sketch(["mail=x2", "scan=x2", "scan=y1", "k=x1"]))
  request.decide([1], :erase)
  expect request.traced()[2] is none
  trace_again(edit request, sketch(["scan=x2", "scan=y1", "k=x1"]))
  expect request.traced()[2..] == [some(:hard_link(1)), some(:version(2))]
}

test "an older list's clues lead both ways, though their files are gone" {
  var request = Request.new("K-17")
  request.add_item("k", Contents { size: 5, digest: "x" }, :known_path)
  request.add_item("a", Contents { size: 5, digest: "x" }, :hard_link(0))
  request.add_item("a", Contents { size: 5, digest: "y" }, :version(1))
  request.add_item("b", Contents { size: 5, digest: "y" }, :hard_link(2))
  request.decide([0], :keep)
  request.decide([3], :erase)
  trace_again(edit request, sketch([""]))
  expect request.traced()[..3] == [none, some(:version(2)), some(:hard_link(3))]
}

test "empty files don't match each other" { expect found(["k=e1 other=e2"]) == "k=e known_path" }

test "a name that comes back after a gap is only flagged" {
  expect found(["scan=y1", "", "scan=x1", "k=x1"])
    == "k=x known_path, scan=x hard_link(0), scan=y same_name(1)"
}

test "the scans before and after the customer's aren't taken for its versions" {
  expect found(["scan=w1", "scan=x1 ann=w{each(1, 2)}", "scan=y1 k=x1", "bo=y1"])
    == "k=x known_path, scan=x hard_link(0), scan=w same_name(1), scan=y same_name(1)"
}

test "a file that was moved over a name isn't taken for its version" {
  expect found(["a=x1 k=x1 b=y1", "a=y1"]) == "k=x known_path, a=x hard_link(0), a=y same_name(1)"
}

test "a move hides no version between the same contents on other days" {
  var request = traced_from("k", sketch(["a=x1", "a=y1 k=x1"]))
  trace_again(edit request, sketch(["a=x1", "a=y1 k=x1", "", "a=x1", "a=y1"]))
  expect request.traced()[2] == :version(1)
}

test "what looked like a move is a version once the search that missed a name is repeated" {
  var request = traced_from("k", sketch(["a=x1", "a=y1 k=x1"]))
  expect request.traced()[2] is none
  trace_again(edit request, sketch(["a=x1 k=x1", "a=y1 k=x1"]))
  expect request.traced()[2] == :version(1)
}

test "only files of a traced size are read" {
  catalog = sketch(["k=e1 a=e2 b=x1"])
  var request = Request.new("K-17"), evidence = Evidence.new(catalog), files_read = List<Size>()
  request.add_known_path("k")
  var detector = before_any_erasure()
  trace(edit request, catalog, true, past_for([], catalog), edit detector, edit evidence, file => {
    files_read.push(file)
    read_sketched(catalog, file)
  })

  expect files_read == [0]
}

// The model works on single names, with no runs or indexes. A history says which file each of four
// paths had on each day.
type Sketched = nothing | x1 | x2 | y1 | y2 | z1 | w1
const paths = ["k", "a", "b", "c"]
data Name { day: Int, path: Text, file: Text }

fn Name.contents(self) -> Text { @file[..1] }
fn Name.item(self) -> Text { "{@path}={@contents()}" }

fn is_move(all: [Name], name: Name, other_day: Int) -> Bool {
  all.any(moved => {
    moved.day == other_day
      and moved.file[0] == name.file[0]
      and not all.has(Name { ..moved, day: name.day })
  })
}

fn leads_to(all: [Name], from: Name, to: Name) -> Bool {
  from.file == to.file
    or from.item() == to.item()
    or (from.path == to.path
      and (from.day - to.day).abs() == 1
      and not is_move(all, from, to.day)
      and not is_move(all, to, from.day))
}

// The items that return in a new file, after a day without them.
fn returns_in(all: [Name]) -> Set<Text> {
  Set.of(all.filter_map(name => {
    earlier = all.filter(other => other.item() == name.item() and other.day < name.day)
    is_back = not earlier.is_empty()
      and earlier.all(other => other.day < name.day - 1 and other.file != name.file)
    if is_back { name.item() } else { none }
  }))
}

fn names_in(history: [[Sketched; 4]]) -> List<Name> {
  var all = List<Name>()
  for day, files in history {
    for at, path in paths {
      if files[at] is not :nothing { all.push(Name { day, path, file: files[at].name }) }
    }
  }

  all
}

fn catalog_of(all: [Name], days: Size, device: Int = 1) -> Catalog {
  snapshots = List.filled_by(days, day => {
    all.filter(name => name.day == day).map(name => "{name.path}={name.file}").join(" ")
  })

  sketch(snapshots, device: device)
}

test "tracing matches a plain model" (history: List<[Sketched; 4]>) {
  all = names_in(history)
  var traced = all.filter(name => name.path == "k")
  returned = returns_in(all.filter(name => name.path != "k"))
  while all.first_where(
    to => not traced.has(to) and traced.any(from => {
      leads_to(all, from, to) and (from.item() == to.item() or not returned.has(from.item()))
    })
  ) is some(next) {
    traced.push(next)
  }

  listed =
    all.filter(name => traced.any(from => from.path == name.path or from.file[0] == name.file[0]))

  var request = traced_from("k", catalog_of(all, history.size))
  request.approve(request.items.size)
  approved = request.items.filter(item => item.decision is :erase)
  expect approved.map(item => "{item.path}={item.contents.digest}").sorted()
    == distinct_items(traced)
  expect request.items.map(item => "{item.path}={item.contents.digest}").sorted()
    == distinct_items(listed)
}

fn distinct_items(names: [Name]) -> List<Text> {
  Set.of(names.map(name => name.item())).keys().sorted()
}

// A whole review, in any order. A search sees the days from `first_day` on, so snapshots may expire
// or come back.
type Step =
  | search(first_day: Day)
  | add_known_path(Known)
  | decide(item: u8, Decision)
  | approve(up_to: u8)

type Day = Int where 0 <= it <= 2
type Known = a | b | c
type History = List<[Sketched; 4]> where 3 <= it.size <= 6
type Steps = List<Step> where 8 <= it.size <= 24

// `seen` has each pair of items that a search has followed as hard links or versions, and
// `too_late` those of them whose first item had come back by then.
data Model {
  known_paths: List<Text> = ["k"],
  decisions: Map<Text, Decision> = Map(),  // of each item that has been listed
  links: Set<List<Text>> = Set(),          // the listed items that have been seen to share a file
  seen: Set<(Text, Text)> = Set(),
  too_late: Set<(Text, Text)> = Set(),
  returned: Set<Text> = Set(),
}

fn Model.is_known(self, item: Str) -> Bool { @known_paths.has(item.cut('=').0) }

fn Model.is_start(self, item: Str) -> Bool { @decisions.get(item) == :erase or @is_known(item) }

fn Model.leads(self, from: Str, to: Str) -> Bool {
  @seen.has((from, to)) and (@is_known(from) or not @too_late.has((from, to)))
}

fn Model.traced(self) -> Set<Text> {
  open = @decisions.keys().filter(item => @decisions.get(item) != :keep)
  var traced = Set.of(open.filter(item => @is_start(item)))
  while open.first_where(to => not traced.has(to) and traced.any(from => @leads(from, to)))
      is some(next) {
    traced.add(next)
  }

  traced
}

fn Model.list(edit self, name: Name) { _ = @decisions.get_or_insert(name.item(), :undecided) }

fn Model.follow(edit self, items: [Text]) {
  for from in items {
    for to in items {
      if @seen.add((from, to)) and @returned.has(from) { @too_late.add((from, to)) }
    }
  }
}

fn items_with(file: Str, names: [Name]) -> List<Text> {
  distinct_items(names.filter(name => name.file == file))
}

// `returns` has the items that this search would see to have come back.
fn Model.search(edit self, all: [Name], returns: Set<Text>) {
  for name in all.filter(name => @known_paths.has(name.path)) { @list(name) }
  @returned.add_all(returns)
  var traced = Set<Text>()
  while traced != @traced() {
    traced = @traced()
    leading = traced.filter(item => @is_known(item) or not @returned.has(item))
    for from in all.filter(name => leading.has(name.item())) {
      @follow(items_with(from.file, all))
      for to in all.filter(name => leads_to(all, from, name)) {
        @list(to)
        @follow([from.item(), to.item()])
      }
    }

    for items in copy @links {
      if items.any(item => leading.has(item)) { @follow(items) }
    }
  }

  for name in all {
    has_name = traced.any(item => item.cut('=').0 == name.path)
    has_contents = traced.any(item => item.ends_with(name.file[..1]))
    if has_name or has_contents { @list(name) }
  }

  listed = all.filter(name => @decisions.has(name.item()))
  for name in listed { @links.add(items_with(name.file, listed)) }

  // A search doesn't look at what it hasn't listed.
  @returned = @returned.filter(item => @decisions.has(item))
}

fn item_names(request: Request) -> List<Text> {
  request.items.map(item => "{item.path}={item.contents.digest}")
}

fn shown_as_traced(request: Request) -> Set<Text> {
  var traced = Set<Text>()
  for at, shown in status.statuses(request) {
    if shown is :proposed or request.items[at].decision is :erase {
      traced.add(item_names(request)[at])
    }
  }

  traced
}

// Follows the report's lines from each proposed item, back to a known path or a decision to erase.
fn expect_lines_lead_back(request: Request, model: Model) {
  names = item_names(request)
  traced = model.traced()
  lines = report.full(request).split_text("\n\n").list()[1..].map(part => part.lines().get(1))
  for first, shown in status.statuses(request) {
    var at = first, passed = Set<Int>()
    while shown is :proposed and not model.is_start(names[at]) {
      (words, some(number)) = (lines[at] else "").trim().cut_last(' ') else panic("it has a line")
      source = (number.to_int() else panic("it names an item")) - 1
      is_link = request.items[at].contents == request.items[source].contents
      expect words
        == if is_link { "a hard link of item" } else { "the version just before or after item" }
      expect model.leads(names[source], names[at]) and traced.has(names[source])
      expect passed.add(source)
      at = source
    }
  }
}

test "a review in any order matches a plain model" (history: History, steps: Steps) {
  var request = Request.new("K-17"), model = Model {}, followed = Set<Text>()
  var visible = names_in(history)
  request.add_known_path("k")
  for step in [Step.search(0)] + steps {
    before = item_names(request)
    match step {
      :search(first_day) => visible = names_in(history).filter(name => name.day >= first_day)
      :add_known_path(path) => {
        request.add_known_path(path.name)
        model.known_paths.push(path.name)
      }
      :decide(item, decision) => if not before.is_empty() {
        request.decide([Int(item) % before.size], decision)
        model.decisions[before[Int(item) % before.size]] = decision
      }
      :approve(up_to) => {
        reviewed = before.first_items(Int(up_to))
        shown = shown_as_traced(request)
        for item in reviewed.filter(item => shown.has(item)) { model.decisions[item] = :erase }
        request.approve(reviewed.size)
      }
    }

    if step is :search(_) | :add_known_path(_) {
      trace_again(edit request, catalog_of(visible, history.size))
      model.search(visible, returns_in(visible))
      followed = model.traced()
    }

    names = item_names(request)
    expect names[..before.size] == before and names.sorted() == model.decisions.keys().sorted()
    for at, item in request.items { expect model.decisions.get(names[at]) == item.decision }

    // What a decision adds may have to wait for a search, but what it takes away can't.
    traced = model.traced()
    expect traced.has_all(shown_as_traced(request))
    if followed.has_all(traced) { expect shown_as_traced(request) == traced }
    expect_lines_lead_back(request, model)
  }
}

// Erasing in stages, from two requests. Each has a model, in whose backups nothing is ever erased.
type Owner = k | c

type Stage =
  | approve(Owner)
  | decide(Owner, item: u8, Decision)
  | erase(Owner)
  | erase_partly(Owner, spared: Day)      // One snapshot is left as it was.
  | erase_with_gap(Owner, unread: Known)  // Its search can't read this path.
  | expire(Day)
  | restore(Day)  // One snapshot gets its erased names back.
  | restore_all
  | change_disk  // The snapshots are copied as they are, so each file is another one.
  | back_up(End, [Cell; 4])  // A new snapshot, in which any name may have changed.
  | rotate  // The first snapshot is linked again, and every other one gets a new name.

// Dated snapshots are added after the last, and rotated ones such as daily.0 before the first.
type End = first | last

type Stages = List<Stage> where 8 <= it.size <= 16

// As in real backups, a name often has the same file as on the day before.
type Cell = unchanged | changed(Sketched)
type Changes = List<[Cell; 4]> where 3 <= it.size <= 6

fn history_of(changes: Changes) -> List<[Sketched; 4]> {
  var history = List<[Sketched; 4]>(), today = [Sketched.x1, :x2, :y1, :nothing]
  for cells in changes {
    for at, cell in cells {
      if cell is :changed(file) { today[at] = file }
    }

    history.push(today)
  }

  history
}

// A pair has two items that follow each other at one name.
type Pair = (Text, Text)

data Staged {
  days: Size,
  device: Int = 1,
  all: List<Name>,
  left: List<Name>,  // those that haven't been erased
  list: StandingList = StandingList {},
  models: List<Model> = [],
  erasers: Set<Owner> = Set(),
  has_had_gap: Bool = false,
  has_expired: Bool = false,
  has_grown_backward: Bool = false,  // whether a new snapshot has come before the first
  is_thinned: Bool = false,  // whether a snapshot has expired between two others
  has_late_change: Bool = false,  // whether a new snapshot has had a change that's in doubt
  edits: Set<Pair> = Set(),  // those that the backups showed at an erasure
  moves: Set<Pair> = Set(),  // those that the backups have ever shown
  misread: List<Pair> = [],  // the moves in new snapshots that an erasure took for edits
  erased: Set<Text> = Set(),  // the contents of which some name has been erased
  erased_before: List<Set<Text>>,  // for each snapshot, what `erased` was when it was made
  followed: Set<(End, Text, Text)> = Set(),  // a path and a file there, with others toward that end
  erased_items: Set<(Owner, Text)> = Set(),
  recorded: Set<(Owner, Text, Int, Text)> = Set(),  // each file that an erasure saw an item in
}

fn Staged.new(history: [[Sketched; 4]]) -> Staged {
  var staged = Staged {
    days: history.size,
    all: names_in(history),
    left: names_in(history),
    erased_before: List.filled(history.size, Set<Text>()),
  }

  for owner in Owner.all {
    var request = Request.new(owner.name)
    request.add_known_path(owner.name)
    staged.list.requests.push(request)
    staged.models.push(Model { known_paths: [owner.name] })
  }

  staged
}

fn Staged.decide(edit self, owner: Owner, item: Size, decision: Decision) {
  edit request = @list.requests[Int(owner)]
  request.decide([item], decision)
  @models[Int(owner)].decisions[item_names(request)[item]] = decision
}

fn Staged.erase(edit self, owner: Owner, seen: [Name]) {
  targets =
    begin_erasure(edit @list, Int(owner), catalog_of(seen, @days, @device), has_gap: seen != @left)
  decisions = @models[Int(owner)].decisions
  expect Set.of(targets.map(target => (Int(target.snapshot), target.path))) == Set.of(
    seen.filter(name => decisions.get(name.item()) == :erase).map(name => (name.day, name.path))
  )

  for name in seen.filter(name => decisions.has(name.item())) {
    @recorded.add((owner, name.item(), @device, name.file))
    if decisions.get(name.item()) == :erase { @erased_items.add((owner, name.item())) }
  }

  if targets.is_empty() { return }
  @erasers.add(owner)
  @misread.append(@late_moves())
  for (from, to) in replacements(seen).edits { @edits.extend([(from, to), (to, from)]) }
  for name in seen {
    for other in seen.filter(other => other.path == name.path and other.file != name.file) {
      @followed.add((if other.day < name.day { :first } else { :last }, name.path, name.file))
    }
  }

  for name in copy @left {
    if targets.any(it => it.snapshot == name.day and it.path == name.path) {
      @left.retain(other => other != name)
      @erased.add(name.contents())
    }
  }
}

fn without_day(names: [Name], day: Day) -> List<Name> {
  names
    .filter(name => name.day != day)
    .map(name => if name.day > day { Name { ..name, day: name.day - 1 } } else { name })
}

fn a_day_later(names: [Name]) -> List<Name> {
  names.map(name => Name { ..name, day: name.day + 1 })
}

fn rotated(names: [Name]) -> List<Name> { names.filter(name => name.day == 0) + a_day_later(names) }

// An erased name has gone from the live system too, unless its cell brings it back.
fn Staged.back_up(edit self, end: End, cells: [Cell; 4]) {
  if end is :first {
    (@all, @left) = (a_day_later(@all), a_day_later(@left))
    @has_grown_backward = true
  }

  (day, neighbor) = if end is :first { (0, 1) } else { (@days, @days - 1) }
  @days += 1
  @erased_before.insert(day, @erased)
  for at, path in paths {
    file = match cells[at] {
      :unchanged => file_at(@left, neighbor, path) else continue
      :changed(:nothing) => continue
      :changed(sketched) => sketched.name
    }

    name = Name { day, path, file }
    if cells[at] is :changed(_) and @is_doubtful(name, neighbor, end) { @has_late_change = true }
    @all.push(name)
    @left.push(name)
  }

  // An edit may repeat a move that has expired, in a snapshot that has taken over its name.
  Replacements { moves, edits } = replacements(@all)
  if edits.has_any(@moves) { @has_late_change = true }

  // A move may repeat an edit that an erasure saw, which stays one.
  for (from, to) in moves.intersection(@edits) {
    @misread.extend([(from, to), (to, from)])
    @has_late_change = true
  }
}

// Returns true if an erasure may have hidden how this new name came about: it has erased contents,
// or it replaces an erased name, or a copy that an erasure saw with other neighbors.
fn Staged.is_doubtful(self, name: Name, neighbor: Int, end: End) -> Bool {
  if @erased.has(name.contents()) { return true }
  replaced = file_at(@all, neighbor, name.path) else return false
  file_at(@left, neighbor, name.path) is none
    or (@erased.has(replaced[..1]) and @followed.has((end, name.path, replaced)))
}

fn file_at(names: [Name], day: Int, path: Str) -> Text? {
  names.first_where(name => name.day == day and name.path == path)?.file
}

fn Staged.go_through(edit self, stage: Stage) {
  match stage {
    :approve(owner) => for item, clue in @list.requests[Int(owner)].traced() {
      if clue is not none { @decide(owner, item, :erase) }
    }
    :decide(owner, item, decision) => {
      count = @list.requests[Int(owner)].items.size
      if count > 0 { @decide(owner, Int(item) % count, decision) }
    }
    :erase(owner) => @erase(owner, @left)
    :erase_partly(owner, spared) => {
      of_day = @left.filter(name => name.day == spared)
      @erase(owner, @left)
      for name in of_day { @left.push_unique(name) }
    }
    :erase_with_gap(owner, unread) => {
      @erase(owner, @left.filter(name => name.path != unread.name))
      @has_had_gap = true
    }
    :expire(day) => if day < @days {
      @has_expired = true
      if 0 < day < @days - 1 { @is_thinned = true }
      @days -= 1
      @all = without_day(@all, day)
      @left = without_day(@left, day)
      _ = @erased_before.remove(day)
    }
    :restore(day) => for name in @all.filter(name => name.day == day) { @left.push_unique(name) }
    :restore_all => @left = @all
    :change_disk => @device += 1
    :back_up(end, cells) => @back_up(end, cells)
    :rotate => {
      @days += 1
      @all = rotated(@all)
      @left = rotated(@left)
      @erased_before.insert(0, @erased_before.first() else Set())
    }
  }
}

data Replacements { moves: Set<Pair>, edits: Set<Pair> }

fn replacements(all: [Name]) -> Replacements {
  var moves = Set<Pair>(), edits = Set<Pair>()
  for from in all {
    for to in all.filter(name => name.path == from.path and name.day == from.day + 1) {
      edit kind = if leads_to(all, from, to) { edits } else { moves }
      kind.add((from.item(), to.item()))
    }
  }

  Replacements { moves, edits }
}

// Returns false if a real version may be flagged, because it can't be told from a move any more.
fn Staged.is_exact(self) -> Bool {
  Replacements { moves, edits } = replacements(@all)
  is_remembered = edits.any(pair => @moves.has(pair) and @has_erased_contents(pair))
  not @has_had_gap
    and not @is_thinned
    and not @has_late_change
    and not moves.has_any(edits)
    and not is_remembered
}

fn Staged.has_erased_contents(self, pair: Pair) -> Bool {
  @erased.any(contents => pair.0.ends_with(contents) or pair.1.ends_with(contents))
}

// The moves that only show in a snapshot which was made after some of their contents had been
// erased. They count as edits, as rule 9 in NOTES.md says.
fn Staged.late_moves(self) -> List<Pair> {
  var pairs = List<Pair>()
  for from in @left {
    for to in @left.filter(name => leads_to(@left, from, name) and not leads_to(@all, from, name)) {
      erased = @erased_before[from.day].union(@erased_before[to.day])
      if erased.has(from.contents()) or erased.has(to.contents()) {
        pairs.push((from.item(), to.item()))
      }
    }
  }

  pairs
}

// The items that have come back: with or without the erased names, after an erasure, or as an
// earlier search has seen for any request.
fn Staged.returns(self) -> Set<Text> {
  var returns = returns_in(@all)

  // The sketched names don't say which way time runs, so such a return has to show both ways.
  if @has_grown_backward {
    backward = @all.map(name => Name { ..name, day: -name.day })
    returns = returns.intersection(returns_in(backward))
  }

  // An old file may look new once a snapshot has expired, but not by a name that was erased.
  if @has_expired {
    returns = returns.difference(Set.of(@erased_items.map(each => each.1)))
  }

  returns.add_all(returns_in(@left))
  for model in @models { returns.add_all(model.returned) }
  for (owner, item) in @erased_items {
    names = @left.filter(name => name.item() == item)
    for name in names.filter(name => not names.any(other => other.day == name.day - 1)) {
      if not @recorded.has((owner, item, @device, name.file)) { returns.add(item) }
    }
  }

  returns
}

// Searches as if nothing had been erased. An edit that an erasure saw stays one, even if thinning
// makes it look like a move. The model only lists its other end at first, so it has to go on.
fn Staged.searched(self, take model: Model) -> Model {
  if @is_thinned { model.seen.add_all(@edits) }
  late_moves = @misread + @late_moves()
  model.seen.extend(late_moves)
  returns = @returns()
  loop {
    count = model.decisions.size
    model.search(@all, returns)
    if (not @is_thinned and late_moves.is_empty()) or model.decisions.size == count { return model }
  }
}

fn Staged.search_and_compare(edit self) {
  @moves.add_all(replacements(@all).moves)
  for at, owner in Owner.all {
    trace_listed(edit @list, at, catalog_of(@left, @days, @device))
    @models[at] = @searched(@models[at])
    shown = shown_as_traced(@list.requests[at])
    expect @models[at].traced().has_all(shown)

    // No search can find what another request has erased.
    if @erasers.all(eraser => eraser == owner) and @is_exact() {
      expect shown == @models[at].traced()
    }
  }
}

// A later request may come to any name that's left, and decide to erase it.
fn Staged.compare_request_for(self, name: Name) {
  var request = Request.new("later"), model = Model { known_paths: [] }
  contents = Contents { size: 5, digest: name.contents() }
  request.add_item("elsewhere", contents, :known_path)
  request.add_item(name.path, contents, :same_contents(0))
  request.decide([0], :keep)
  request.decide([1], :erase)
  model.decisions[name.item()] = :erase
  var list = StandingList { ..@list, requests: @list.requests + [request] }
  trace_listed(edit list, @models.size, catalog_of(@left, @days, @device))
  model = @searched(model)
  shown = shown_as_traced(list.requests[@models.size])
  expect model.traced().has_all(shown)
  is_whole = @all.all(each => @left.has(each) or not model.traced().has(each.item()))
  if is_whole and @is_exact() { expect shown == model.traced() }
}

fn compare_stages(history: [[Sketched; 4]], stages: [Stage]) {
  var staged = Staged.new(history)
  staged.search_and_compare()
  for stage in [Stage.approve(:k)] + stages {
    staged.go_through(stage)
    staged.search_and_compare()
  }

  for name in staged.left { staged.compare_request_for(name) }
}

test "erasing in stages proposes what erasing at the end would" (changes: Changes, stages: Stages) {
  compare_stages(history_of(changes), stages)
}

// Drawn histories seldom have a move with just one sign.
test "erasing in stages matches its model for every history of two names and three days" {
  history = List.filled_by(3, _ => {
    [each(Sketched.nothing, :x1, :y1), each(Sketched.nothing, :x2, :y2, :z1), :nothing, :nothing]
  })

  for day in 0..3 {
    compare_stages(history, [:erase_partly(:k, day), :erase(:k), :rotate])
    compare_stages(history, [:erase(:k), :restore(day), :erase(:k), :restore_all])
  }

  compare_stages(history, [:erase(:k), :expire(1), :change_disk])
}

test "whichever name an erasure couldn't read, the next search proposes no more for it" {
  history = List.filled_by(3, _ => {
    [each(Sketched.nothing, :x1), each(Sketched.nothing, :x2, :y2), :nothing, :nothing]
  })

  for unread in names_in(history) {
    var staged = Staged.new(history)
    staged.search_and_compare()
    staged.go_through(:approve(:k))
    staged.erase(:k, staged.left.filter(name => name != unread))
    staged.has_had_gap = true
    for name in staged.left { staged.compare_request_for(name) }
  }
}
