// The report on a request, for the review and for the record. It numbers items from 1.
import ./identity { Identity }
import ./names { show }
import ./requests { Clue, Item, Request }
import ./retention { Hold, Mark, Period }
import ./status { Due, Status }
import ./whereabouts { StoredFile }

pub fn full(request: Request) -> Text {
  var report = "Request {show(request.name)}\n"
  for path in request.known_paths { report.add("Known path: {show(path)}\n") }
  if request.last_search is some(search) {
    report.add("Last search: {search.at}\n")
    for area in search.areas { report.add("Searched: {area}\n") }
    for gap in search.gaps { report.add("Not searched: {gap}\n") }
  }

  traced = request.traced()
  for at, each in status.statuses(request) {
    item = request.items[at]
    report.add("\n{at + 1}. {show(item.path)}: {each.label}\n")
    for line in details(item, traced[at], each) { report.add("   {line}\n") }
  }

  "{report}\n{summary(request)}"
}

pub fn overview(requests: [Request], marks: [Mark]) -> Text {
  var report = ""
  for mark in marks {
    period = describe_period(mark.period)
    report.add("Marked for retention: {show(mark.pattern)} ({show(mark.reason)}){period}\n")
  }

  for request in requests { report.add(summary(request)) }
  report
}

pub fn repeated(requests: [Request]) -> Text {
  requests
    .map(request => if request.is_standing {
      summary(request)
    } else {
      "{show(request.name)}: skipped, since it has never been erased\n"
    })
    .join("")
}

pub fn folders_removed(count: Size) -> Text {
  "{count} empty {if count == 1 { "folder" } else { "folders" }} removed\n"
}

pub fn due(requests: [Request], items: [Due]) -> Text {
  var report = ""
  for each in items {
    request = requests[each.request]
    path = show(request.items[each.item].path)
    report.add(
      "{each.last_day} {show(request.name)} {each.item + 1}. {path}: {each.status.label}\n"
    )
  }

  report
}

// Counts the items of each status, in one line.
pub fn summary(request: Request) -> Text {
  statuses = status.statuses(request)
  var parts = List<Text>()
  for each in Status.all {
    count = statuses.count(other => other == each)
    if count > 0 { parts.push("{count} {each.label}") }
  }

  if not status.is_search_complete(request) { parts.push("the search was incomplete") }
  "{show(request.name)}: {parts.join("; ")}\n"
}

fn details(item: Item, traced_by: Clue?, status: Status) -> List<Text> {
  // A decided item keeps the line that the reviewer read.
  lead = if item.decision is :undecided { traced_by } else { item.traced_by }
  var lines: List<Text> = [
    describe(lead else item.clue),
    "{item.contents.size.with_noun("byte", "bytes")}, digest {item.contents.digest.first_bytes(16)}",
  ]

  if item.whereabouts.presence is some(presence) {
    lines.push(
      if presence.snapshots == 1 {
        "in {show(presence.first)}"
      } else {
        "in {presence.snapshots} snapshots, from {show(presence.first)} to {show(presence.last)}"
      }
    )
  } else if item.removed_at() is some(time) {
    lines.push("removed from the searched folders at {time}")
    for file in item.whereabouts.lost {
      lines.push("{describe_file(file.id)} went missing, and may still exist elsewhere")
    }
  } else {
    lines.push("in none of the searched snapshots")
  }

  if item.hold() is some(hold) { lines.push(describe_hold(hold, item.is_retained())) }
  for file in item.whereabouts.files {
    inode = describe_file(file.id)
    if file.names_outside > 0 {
      count = file.names_outside.with_noun("name", "names")
      lines.push("the link count of {inode} showed {count} outside the searched folders")
    }
  }

  if status is :unconfirmed | :retained {
    out_of_sight = item.whereabouts.files.filter(file => not file.is_in_sight)
    for area in Set.of(out_of_sight.flat_map(describe_areas)) {
      lines.push("last seen in a search of {area}")
    }
  }

  lines
}

fn describe_period(period: Period) -> Text {
  match period {
    :endless => ""
    :until(last_day) => ", until {last_day}"
    :years(years) => ", for {years.with_noun("year", "years")}"
  }
}

fn describe_hold(hold: Hold, is_retained: Bool) -> Text {
  last_day = hold.last_day else return "marked for retention: {show(hold.reason)}"
  lead = if is_retained { "marked for retention until" } else { "retention ended on" }
  "{lead} {last_day}: {show(hold.reason)}"
}

fn describe_file(id: Identity) -> Text { "inode {id.inode} of device {id.device}" }

fn describe_areas(file: StoredFile) -> List<Text> {
  file.areas.map(area => show(area) + if file.trees.has(area) { ", as a single tree" } else { "" })
}

fn describe(clue: Clue) -> Text {
  match clue {
    :known_path => "at a known path"
    :hard_link(source) => "a hard link of item {source + 1}"
    :version(source) => "the version just before or after item {source + 1}"
    :same_file(source) => "shares a file with item {source + 1}, but may be another document"
    :same_name(source) => "has the name of item {source + 1}, but may be another document"
    :same_contents(source) => "only its contents match item {source + 1}"
  }
}
