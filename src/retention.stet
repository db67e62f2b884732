// Marks for files that the law requires to be kept.
import time { Date }
import ./calendar
import ./patterns { Name, Pattern }

pub type Years = Int where 1 <= it <= 100

// `until` has the last day of retention. `years` count from the end of the year in which a file was
// modified.
pub type Period = endless | until(Date) | years(Years)

// `pattern` is a file or a folder below each snapshot's top. It may have * and ? in it.
pub data Mark { pattern: Text, reason: Text, period: Period = :endless }

// It's optional so that a claim can tell that the call has returned.
fn Mark.folded(self) -> Pattern? { Pattern.new(@pattern) }

// The list's marks, with their patterns ready for a search.
pub type Marks { pub readonly all: List<Mark>, patterns: List<Pattern> }
  claim @patterns.size == @all.size and every at, mark in @all { mark.folded() == @patterns[at] }

pub fn Marks.new(all: [Mark]) -> Marks {
  claim identical(result.all, all)

  Marks { all, patterns: all.map(mark => Pattern.new(mark.pattern)) }
}

// Returns the marks that cover any of the paths, in their order.
fn Marks.covering(self, paths: [Text]) -> List<Mark> {
  claim every mark in result { @all.has(mark) and mark.covers_any(paths) }
  claim every mark in @all { result.has(mark) or not mark.covers_any(paths) }

  if @all.is_empty() { return [] }
  folded = paths.map(path => Name.new(path))
  prove every at, path in paths { Name.new(path) returns _ and folded[at] == Name.new(path) }
  var covering = List<Mark>()
  for at, pattern in @patterns {
    invariant every mark in @all[..at] { covering.has(mark) or not mark.covers_any(paths) }

    is_covering = folded.any(name => pattern.covers(name))
    prove is_covering == @all[at].covers_any(paths)
    if is_covering { covering.push(@all[at]) }
  }

  covering
}

// Returns the marks that cover none of the paths, in their order.
pub fn Marks.unused_in(self, paths: [Text]) -> List<Mark> {
  var unused = List.filled_by(@all.size, at => at)
  for path in paths {
    if unused.is_empty() { break }
    name = Name.new(path)
    unused.retain(at => not @patterns[at].covers(name))
  }

  unused.map(at => @all[at])
}

// What one mark asks for one file. Without a last day, it has no end.
pub data Hold { reason: Text, last_day: Date? = none }

// Reads a value of the attribute user.retention.
pub fn Hold.from_attribute(value: Str) -> Hold {
  if value.cut_last(' ') is (rest, some(date))
      and rest.strip_suffix(" until") is some(reason)
      and not reason.is_blank()
      and Date.parse(date) is some(last_day) {
    return Hold { reason, last_day }
  }

  Hold { reason: value }
}

// Returns true if there's a hold, and `day` isn't after its last day.
pub fn is_in_force(hold: Hold?, day: Date) -> Bool {
  // No mark lets go on or before its last day, and none keeps anything after it.
  claim if hold?.last_day is some(last) {
    result == ((day.year, day.month, day.day) <= (last.year, last.month, last.day))
  } else {
    result == (hold is not none)
  }

  known = hold else return false
  last_day = known.last_day else return true
  day <= last_day
}

fn Hold.outlasts(self, other: Hold) -> Bool {
  other_day = other.last_day else return false
  last_day = @last_day else return true
  last_day > other_day
}

// Returns the one that ends last, or in a tie the first.
pub fn longer(first: Hold?, second: Hold?) -> Hold? {
  claim every day: Date {
    is_in_force(result, day) == (is_in_force(first, day) or is_in_force(second, day))
  }

  if first is none { return second }
  if first is some(one) and second is some(other) and other.outlasts(one) { second } else { first }
}

// `modified` is the file's time, in seconds.
fn Mark.hold_for(self, modified: Int) -> Hold {
  last_day: Date? = match @period {
    :endless => none
    :until(day) => day
    :years(years) => calendar.year_end_after(modified, years)
  }

  Hold { reason: @reason, last_day }
}

// The attribute user.retention of a folder, which is `levels_up` above the one that holds a file.
pub data FolderMark { hold: Hold, levels_up: Int }

// Returns true if this one ends later, or on the same day and is nearer to the file.
pub fn FolderMark.outranks(self, other: FolderMark?) -> Bool {
  known = other else return true
  @hold.outlasts(known.hold)
    or (@hold.last_day == known.hold.last_day and @levels_up < known.levels_up)
}

// Returns the mark that a folder is under, given its own attribute and the mark that its parent is
// under. That's the one that outranks all others, from the snapshot's top down.
pub fn folder_mark(own: Hold?, of_parent: FolderMark?) -> FolderMark? {
  inherited = of_parent.map(mark => FolderMark { ..mark, levels_up: mark.levels_up + 1 })
  hold = own else return inherited
  mark = FolderMark { hold, levels_up: 0 }
  if mark.outranks(inherited) { mark } else { inherited }
}

// Returns the hold on a file that ends last, given all of its paths, its time and the attribute
// user.retention, which is its own or a folder's.
pub fn longest_hold(paths: [Text], modified: Int, attribute: Hold?, marks: Marks) -> Hold? {
  claim every day: Date {
    is_in_force(result, day) == is_marked(paths, modified, attribute, marks.all, day)
  }

  var longest: Hold? = none
  for mark in marks.covering(paths) {
    hold = mark.hold_for(modified)
    if hold.last_day is none { return hold }
    longest = longer(longest, hold)
  }

  longer(longest, attribute)
}

pub spec fn is_marked(
  paths: [Text],
  modified: Int,
  attribute: Hold?,
  marks: [Mark],
  day: Date,
) -> Bool {
  is_in_force(attribute, day) or any mark in marks {
    is_in_force(mark.hold_for(modified), day) and mark.covers_any(paths)
  }
}

spec fn Mark.covers_any(self, paths: [Text]) -> Bool {
  opaque
  @folded() is some(pattern) and any path in paths { pattern.covers(Name.new(path)) }
}
