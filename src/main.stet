// The command line.
import cli
import io
import time { Date }
import ./areas { Area, Layout }
import ./commands { Outcome }
import ./erasure
import ./removal
import ./requests { Decision }
import ./retention { Period, Years }
import ./review
import ./standing_list
import ./unlocking

// Each step of an erasure has claims about what it passes to the next, so no step may be skipped.
claim never uses erasure.carry_out except [erasure.erase, erasure.repeat]
claim never uses erasure.remove_files except [erasure.carry_out]
claim never uses removal.remove_batch except [erasure.remove_files]
claim never uses removal.remove_name except [removal.remove_batch]
claim never uses erasure.remove_empty_folders except [erasure.carry_out]
claim never uses removal.remove_empty except [erasure.remove_empty_folders]
claim never uses removal.remove_folder except [removal.remove_empty]

// A name is only removed once its folder's mode and time are noted on the disk.
claim before removal.remove_name(_, _, _, _) inside unlocking.edit_under_note {
  io.save_private returned _
}

claim before removal.remove_folder(_, _, _, _) inside unlocking.edit_under_note {
  io.save_private returned _
}

// Nothing else changes any file.
claim never uses files except [
  files.read,
  Area.open,
  removal.remove_name,
  removal.remove_folder,
  unlocking.with_unlocked,
  unlocking.recover,
  standing_list.create_if_missing,
  standing_list.lock,
  standing_list.save,
]

// Removes one customer's files from a series of read-only linked backups.
data Options {
  list: cli.File,  // the folder of the standing list, outside the backups
  command: Command,
}

type Command =
  // find a customer's files, from known paths below a snapshot's top
  | trace(request: Words, paths: List<Text>, Where)
  // show what the last search found, for one request or for all
  | report(request: Text?)
  // decide about the items with these numbers, such as 3 7-12
  | decide(request: Text, decision: Decision, items: SomeNumbers)
  // approve the items that are proposed, but none that's flagged
  | approve(request: Text, Approve)
  // remove what's approved, and restore each folder's mode and time
  | erase(request: Text, Erase)
  // erase again after a restore, for every request that has been erased before
  | repeat(Erase)
  // mark a file, a folder or a pattern for retention, in every request
  | retain(pattern: Text, Retain)
  // take such a mark away
  | release(pattern: Text)
  // list the items whose retention has passed its last day, and that are still there
  | due(Due)

data Approve {
  up_to: Int,  // the last item in the report that you reviewed
}

data Retain {
  reason: Words,  // why it has to be kept
  until: Date?,   // the last day of retention
  years: Years?,  // keep each file for N years after the end of the year in which it was modified
} where until is none or years is none, "give --until or --years, but not both"

data Due {
  on: Date?,  // the day to ask about, in place of today
}

data Where {
  series: List<cli.File>,  // a folder of snapshots
  tree: List<cli.File>,    // a folder to search as one snapshot, such as a restore
} where series.size + tree.size > 0, "name the folders to search, with --series or --tree"

data Erase {
  series: List<cli.File>,      // a folder of snapshots
  tree: List<cli.File>,        // a folder to search as one snapshot, such as a restore
  remove_empty_folders: Bool,  // afterward, remove the empty folders at or below the known paths
} where series.size + tree.size > 0, "name the folders to search, with --series or --tree"

type Words = Text where not it.is_blank(), "can't be blank"
type SomeNumbers = List<review.Numbers> where it.size > 0

Options is cli.Cli { list as "--list FOLDER", command as "COMMAND" }
Approve is cli.Cli { up_to as "--up-to NUMBER" }

Retain is cli.Cli {
  reason as "--reason TEXT", until as "--until YYYY-MM-DD", years as "--years N"
}

Due is cli.Cli { on as "--on YYYY-MM-DD" }
Where is cli.Cli { series as "--series FOLDER", tree as "--tree FOLDER" }
Erase is cli.Cli { series as "--series FOLDER", tree as "--tree FOLDER" }

data ListInBackups {}

ListInBackups is Shown {
  fn text(self) -> LogLine {
    "the standing list has to be outside the searched folders, or a restore would undo it"
  }
}

fn open_area(path: Path, layout: Layout, list_folder: Path) -> Area {
  if io.is_within(list_folder, path) { fail ListInBackups {} }
  Area.open(path, layout)
}

fn Where.open(self, list_folder: Path) -> List<Area> {
  var opened = List<Area>()
  for folder in @series { opened.push(open_area(folder.path(), :series, list_folder)) }
  for folder in @tree { opened.push(open_area(folder.path(), :tree, list_folder)) }
  opened
}

fn Erase.open(self, list_folder: Path) -> List<Area> {
  Where { series: @series, tree: @tree }.open(list_folder)
}

fn Retain.period(self) -> Period {
  if @until is some(last_day) { return :until(last_day) }
  if @years is some(years) { :years(years) } else { :endless }
}

fn run(options: Options) -> Outcome {
  list_folder = options.list.path()
  if options.command is :trace(_, _, _) | :report(_) and unlocking.is_interrupted(list_folder) {
    io.print_error("a folder may be unlocked: an erasure is running, or has to be run again")
  }

  match options.command {
    :trace(request, paths, folders) =>
      return commands.trace(list_folder, request, paths, folders.open(list_folder))
    :report(request) => commands.show_report(list_folder, request)
    :decide(request, decision, items) => review.decide(list_folder, request, decision, items)
    :approve(request, approve) => review.approve(list_folder, request, approve.up_to)
    :erase(request, erase) => return erasure.erase(
      list_folder,
      request,
      erase.open(list_folder),
      erase.remove_empty_folders,
    )
    :repeat(erase) =>
      return erasure.repeat(list_folder, erase.open(list_folder), erase.remove_empty_folders)
    :retain(pattern, retain) => review.retain(list_folder, pattern, retain.reason, retain.period())
    :release(pattern) => review.release(list_folder, pattern)
    :due(due) => return commands.show_due(list_folder, due.on)
  }

  :done
}

fn main() -> u8 {
  options = cli.read<Options>("erase-snapshots") catch e { return cli.report(e) }
  outcome = run(options) catch e { return io.report(2, "erase-snapshots: {e}") }
  outcome.exit_code
}
