// The commands that record a decision or a mark. They touch only the standing list in
// `list_folder`.
import io
import system
import ./names
import ./report
import ./requests { Decision, Request }
import ./retention { Mark, Period }
import ./standing_list

// The numbers of some items in a report, written as 7 or 7-12.
pub data Numbers { first: Int, last: Int }

pub Numbers is Shown, FromText {
  fn text(self) -> Text { "{@first}-{@last}" }

  fn read(text: Str) -> Numbers? {
    (low, high) = text.cut('-')
    first = try low.parse_digits(10)
    last = try (high else low).parse_digits(10)
    if first <= last { Numbers { first, last } } else { none }
  }
}

pub type ReviewError = no_such_item(Int) | no_such_mark(Text) | unread(items: Text)

pub ReviewError is Shown {
  fn text(self) -> LogLine {
    match self {
      :no_such_item(number) => "the request has no item {number}"
      :no_such_mark(pattern) => "there is no mark for {pattern}"
      :unread(items) => "nothing was approved. Run `trace` and read what has been proposed since the last report: {system.unquoted_line(items)}"
    }
  }
}

fn position_of(request: Request, number: Int) -> Size {
  if not (1 <= number <= request.items.size) { fail ReviewError.no_such_item(number) }
  number - 1
}

fn change_request(list_folder: Path, name: Str, change: fn(edit Request) fails ReviewError) {
  _lock = standing_list.lock(list_folder)
  var list = standing_list.load(list_folder)
  at = list.position_of(name)
  change(edit list.requests[at])
  standing_list.save(list_folder, list)
  io.write_stdout(report.summary(list.requests[at]))
}

pub fn approve(list_folder: Path, name: Str, up_to: Int) {
  claim before Request.approve(request, reviewed) { request.unread_among(reviewed).is_empty() }

  change_request(list_folder, name, request => {
    reviewed = position_of(request, up_to) + 1
    unread = request.unread_among(reviewed)
    if not unread.is_empty() {
      items = unread.sorted().map(at => "item {at + 1} ({names.show(request.items[at].path)})")
      fail ReviewError.unread(items.join(", "))
    }

    request.approve(reviewed)
  })
}

pub fn decide(list_folder: Path, name: Str, decision: Decision, items: [Numbers]) {
  change_request(list_folder, name, request => {
    var positions = List<Size>()
    for numbers in items {
      for number in numbers.first..=numbers.last { positions.push(position_of(request, number)) }
    }

    request.decide(positions, decision)
  })
}

pub fn retain(list_folder: Path, typed: Str, reason: Str, period: Period) {
  pattern = names.parse(typed)
  standing_list.create_if_missing(list_folder)
  _lock = standing_list.lock(list_folder)
  var list = standing_list.load(list_folder)
  list.marks.retain(mark => mark.pattern != pattern)
  list.marks.push(Mark { pattern, reason, period })
  standing_list.save(list_folder, list)
}

pub fn release(list_folder: Path, typed: Str) {
  pattern = names.parse(typed)
  _lock = standing_list.lock(list_folder)
  var list = standing_list.load(list_folder)
  if not list.marks.any(mark => mark.pattern == pattern) { fail ReviewError.no_such_mark(pattern) }
  list.marks.retain(mark => mark.pattern != pattern)
  standing_list.save(list_folder, list)
}
