// Carries out what the reviewers have approved. `list_folder` holds the standing list.
import io
import sockets
import unix { SignalKind }
import ./areas { Area }
import ./commands { Outcome }
import ./findings { Findings }
import ./identity { Sight }
import ./names
import ./plan { Folder, Target }
import ./removal
import ./report
import ./requests { Request }
import ./retention { Mark, Marks }
import ./search
import ./standing_list { StandingList }
import ./status
import ./survey
import ./unlocking

// `with_folders` is the option --remove-empty-folders.
pub fn erase(list_folder: Path, name: Str, areas: [Area], with_folders: Bool) -> Outcome {
  claim if succeeds { last carry_out returned found and result == found.outcome }
  claim before carry_out(_, given, _, _, option) { is_as_saved(given) and option == with_folders }
  claim before carry_out(_, given, chosen, _, _) {
    every at in chosen { given.requests.get(at)?.name == name }
  }

  _lock = standing_list.lock(list_folder)
  var list = standing_list.load(list_folder)
  at = list.position_of(name)
  list.requests[at].is_standing = true
  erased = carry_out(list_folder, edit list, [at], areas, with_folders)
  commands.print_for_review(list_folder, edit list, at)
  if with_folders { io.write_stdout(report.folders_removed(erased.folders)) }
  erased.outcome
}

// Erases every standing request again, with one search.
pub fn repeat(list_folder: Path, areas: [Area], with_folders: Bool) -> Outcome {
  claim if succeeds { last carry_out returned found and result == found.outcome }
  claim before carry_out(_, given, _, _, option) { is_as_saved(given) and option == with_folders }
  claim before carry_out(_, given, chosen, _, _) {
    every at, request in given.requests { chosen.has(at) == request.is_standing }
  }

  _lock = standing_list.lock(list_folder)
  var list = standing_list.load(list_folder), standing = List<Size>()
  for at, request in list.requests {
    if request.is_standing { standing.push(at) }
  }

  erased = carry_out(list_folder, edit list, standing, areas, with_folders)
  io.write_stdout(report.repeated(list.requests))
  if with_folders { io.write_stdout(report.folders_removed(erased.folders)) }
  erased.outcome
}

// An erasure goes by the decisions, marks and known paths that are saved, and by no others.
spec fn is_as_saved(list: StandingList) -> Bool {
  last standing_list.load returned saved
    and standing_list.approves_nothing(saved, list)
    and list.requests.size == saved.requests.size
    and every at, request in list.requests { request.known_paths == saved.requests[at].known_paths }
}

// `folders` counts the empty folders that were removed.
data Erased { outcome: Outcome, folders: Size }

// Searches afresh, and removes what's approved in the requests at the positions `chosen`.
fn carry_out(
  list_folder: Path,
  edit list: StandingList,
  chosen: [Size],
  areas: [Area],
  with_folders: Bool,
) -> Erased {
  // The link counts and the moves are saved first, since removing the names destroys the only sign
  // of them.
  claim before remove_files(_, _, _, _) { standing_list.save returned _ }
  claim before standing_list.save(_, _) { Findings.remember_moves returned _ }
  claim before remove_files(_, removed, _, _) { Findings.remember_moves(_, _, removed) returned _ }
  claim before standing_list.save(_, saved) { standing_list.approves_nothing(old list, saved) }

  // There's only one note of an unlocked folder, so the last run's has to be dealt with first.
  claim before remove_files(_, _, _, _) { unlocking.recover returned _ }

  // It only reports success once nothing is left open.
  claim if succeeds and result.outcome is not :work_is_open {
    every at in chosen {
      list.requests.get(at) is some(request) and every each in status.statuses(request) {
        not each.is_open and (each is not :name_outside or result.outcome is :names_outside)
      }
    }
  }

  // Whatever is removed had been approved in one of the chosen requests before this run began.
  claim before remove_files(_, removed, found, _) { are_approved(removed, old list, chosen, found) }

  // Folders only go if that's asked for, and only by the known paths of the chosen requests.
  claim before remove_empty_folders(_, known, _, _) {
    with_folders and every path in known {
      any at in chosen {
        (old list).requests.get(at) is some(request) and request.known_paths.has(path)
      }
    }
  }

  // They go last, once the files have been removed and that's on record.
  claim before remove_files(_, _, _, _) { remove_empty_folders never called }
  claim before remove_empty_folders(_, _, _, _) {
    after remove_files returned _ { standing_list.save returned _ }
  }

  claim before standing_list.save(_, _) { remove_empty_folders never called }

  known_paths = chosen.flat_map(at => copy list.requests[at].known_paths)
  marks = Marks.new(list.marks)
  unlocking.recover(list_folder, areas)
  var findings = Findings.gather(areas, list), progress = Progress { with_folders }
  targets = plan_and_save(list_folder, edit list, chosen, marks, edit findings)
  remove_files(list_folder, targets, edit findings, edit progress)
  save_removals(list_folder, edit list, chosen, marks, edit findings)

  // The removed files are on record by now, so nothing that happens here can change a status.
  if with_folders and progress.ending is not :stopped {
    remove_empty_folders(list_folder, known_paths, findings, edit progress)
  }

  outcome = outcome_of(list, chosen, findings, progress.ending)
  Erased { outcome, folders: progress.folders_removed }
}

// Returns the names to remove, once the list has been saved with all that their removal would hide.
fn plan_and_save(
  list_folder: Path,
  edit list: StandingList,
  chosen: [Size],
  marks: Marks,
  edit findings: Findings,
) -> List<Target> {
  proved require identical(marks.all, list.marks)
  claim standing_list.approves_nothing(old list, list)
  claim if succeeds { are_approved(result, old list, chosen, findings) }

  findings.warn_of_unused(marks)
  targets = findings.apply_to(
    edit list,
    (found, updated) => prepare(edit updated, chosen, marks, edit found),
  )
  for gap in findings.gaps { io.print_error("not searched: {gap}") }
  standing_list.save(list_folder, list)
  targets
}

// Saves where the chosen requests' items are, now that the catalog shows which names have gone.
fn save_removals(
  list_folder: Path,
  edit list: StandingList,
  chosen: [Size],
  marks: Marks,
  edit findings: Findings,
) {
  for at in chosen {
    // The prover can find this by itself, but only by a long search.
    invariant standing_list.approves_nothing(old list, list)

    findings.update(edit list.requests[at], marks)
  }

  standing_list.save(list_folder, list)
}

fn outcome_of(list: StandingList, chosen: [Size], findings: Findings, ending: Ending) -> Outcome {
  statuses = chosen.flat_map(at => status.statuses(list.requests[at]))
  if ending is not :finished or not findings.gaps.is_empty() or statuses.any(each => each.is_open) {
    return :work_is_open
  }

  if statuses.has(:name_outside) { :names_outside } else { :done }
}

// Brings the chosen requests up to date, and returns the names to remove. It changes nothing on the
// disk, so it can be undone and run again.
fn prepare(
  edit list: StandingList,
  chosen: [Size],
  marks: Marks,
  edit findings: Findings,
) -> List<Target> {
  proved require identical(marks.all, list.marks)
  claim standing_list.approves_nothing(old list, list)
  claim are_approved(result, old list, chosen, findings)

  var targets = List<Target>()
  for at in chosen {
    invariant standing_list.approves_nothing(old list, list)
    invariant are_approved(targets, old list, chosen, findings)

    findings.update(edit list.requests[at], marks)
    of_request = begin_removals(edit list.requests[at], findings, proof_only(marks.all))
    begin_removals_of_rewritten(edit list.requests[at], of_request, findings)
    targets.append(of_request)
  }

  findings.remember_moves(edit list.memory, targets)
  targets
}

spec fn are_approved(
  targets: [Target],
  list: StandingList,
  chosen: [Size],
  found: Findings,
) -> Bool {
  every target in targets {
    any at in chosen {
      at < list.requests.size
        and plan.may_remove(
          target,
          list.requests[at].items,
          list.marks,
          found.catalog,
          found.evidence,
          found.today(),
        )
    }
  }
}

// Returns the names to remove for one request, and records that their items' removal has begun.
fn begin_removals(
  edit request: Request,
  findings: Findings,
  marks: ProofOnly<[Mark]>,
) -> List<Target> {
  proved require every item in request.items {
    survey.is_retention_current(item, findings.catalog, findings.evidence, marks, findings.today())
  }

  claim every target in result {
    plan.may_remove(
      target,
      (old request).items,
      marks,
      findings.catalog,
      findings.evidence,
      findings.today(),
    )
  }

  var targets = List<Target>()
  for at in 0..request.items.size {
    of_item = plan.targets_of(
      request.items[at],
      findings.catalog,
      findings.evidence,
      marks,
      proof_only(findings.today()),
    )
    if not of_item.is_empty() { request.begin_removal(at, Clock.now()) }
    targets.append(of_item)
  }

  targets
}

// A file that has been written to goes as another item, which also removes the one that it was.
fn begin_removals_of_rewritten(edit request: Request, targets: [Target], findings: Findings) {
  going = Set.of(targets.map(target => target.file))
  sight = Sight { catalog: findings.catalog, evidence: findings.evidence }
  for at in 0..request.items.size {
    item = request.items[at]
    if item.decision is :erase
        and not item.is_retained()
        and sight.rewritten(item).any(file => going.has(file)) {
      request.begin_removal(at, Clock.now())
    }
  }
}

// How the removals are going: first those of the files, and then any of the empty folders.
type Progress { with_folders: Bool, ending: Ending = :finished, folders_removed: Size = 0 }
type Ending = finished | left_some | stopped

// Reports something that should have gone, and may be left.
fn Progress.leave(edit self, message: Str) {
  io.print_error(message)
  @ending = :left_some
}

const stop_signals: List<SignalKind> = [:int, :term, :hup, :quit]

// Stops the removals, and says so, if a signal has come. It's only called between two folders, so
// that neither is left unlocked.
fn Progress.heed(edit self, signals: sockets.SignalQueue) {
  if signals.next(wait: 0s) is none { return }
  io.print_error("stopped by a signal. Run the command again to finish")
  @ending = :stopped
}

fn remove_files(
  list_folder: Path,
  targets: [Target],
  edit findings: Findings,
  edit progress: Progress,
) {
  claim before removal.remove_batch(_, _, batch, catalog, _) {
    catalog.has_same_files((old findings).catalog)
      and every target in batch.targets { targets.has(target) }
  }

  today = findings.today()
  sockets.receive_signals(stop_signals, signals => {
    for batch in plan.by_folder(targets) {
      progress.heed(signals)
      if progress.ending is :stopped { return }
      problems =
        removal.remove_batch(list_folder, findings.areas, batch, edit findings.catalog, today)
      for problem in problems { progress.leave("not removed: {problem}") }
    }

    // A signal that came during the last batch has to stop the empty folders' removal too.
    if progress.with_folders { progress.heed(signals) }
  })
}

// Removes the empty folders at or below the known paths, apart from those kept for retention.
fn remove_empty_folders(
  list_folder: Path,
  known_paths: [Text],
  findings: Findings,
  edit progress: Progress,
) {
  claim before removal.remove_empty(_, _, _, siblings, _) {
    every path in siblings.paths {
      any known in known_paths { names.is_at_or_below(path, known) }
    }
  }

  var gaps = List<Text>()
  folders = folders_within(known_paths, findings, edit gaps)
  for gap in Set.of(gaps) { progress.leave("not searched for empty folders: {gap}") }
  today = findings.today()
  sockets.receive_signals(stop_signals, signals => {
    for siblings in plan.deepest_first(folders) {
      progress.heed(signals)
      if progress.ending is :stopped { return }
      snapshot = findings.catalog.snapshots[siblings.snapshot]
      area = findings.areas[snapshot.series]
      sweep = removal.remove_empty(list_folder, area, snapshot.name, siblings, today)
      progress.folders_removed += sweep.removed
      for path in sweep.retained {
        io.print_error("empty folder kept for retention: {names.show(path)}")
      }

      for problem in sweep.problems { progress.leave("folder not removed: {problem}") }
    }
  })
}

// Returns the folders that the searched snapshots now have at or below the known paths.
fn folders_within(known_paths: [Text], findings: Findings, edit gaps: List<Text>) -> List<Folder> {
  claim every folder in result {
    any known in known_paths { names.is_at_or_below(folder.path, known) }
  }

  var folders = List<Folder>()
  for at, snapshot in findings.catalog.snapshots {
    area = findings.areas[snapshot.series]
    for known in known_paths {
      for path in search.folders_within(area, snapshot.name, known, edit gaps) {
        folders.push(Folder { snapshot: at, path })
      }
    }
  }

  folders
}
