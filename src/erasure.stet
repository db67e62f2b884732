// Carries out what the reviewers have approved. `folder` is the standing list's.
import io
import sockets
import ./areas { Area }
import ./commands { Outcome }
import ./findings { Findings }
import ./plan { Target }
import ./removal
import ./report
import ./requests { Request }
import ./retention { Mark }
import ./standing_list { StandingList }
import ./status
import ./survey
import ./unlocking

pub fn erase(folder: Path, name: Str, areas: [Area]) -> Outcome {
  claim if succeeds { last carry_out returned found and result == found }
  claim before carry_out(_, given, _, _) { is_as_saved(given) }
  claim before carry_out(_, given, chosen, _) {
    every at in chosen { given.requests.get(at)?.name == name }
  }

  _lock = standing_list.lock(folder)
  var list = standing_list.load(folder)
  at = list.position_of(name)
  list.requests[at].is_standing = true
  outcome = carry_out(folder, edit list, [at], areas)
  commands.print_for_review(folder, edit list, at)
  outcome
}

// Erases every standing request again, with one search.
pub fn repeat(folder: Path, areas: [Area]) -> Outcome {
  claim if succeeds { last carry_out returned found and result == found }
  claim before carry_out(_, given, _, _) { is_as_saved(given) }
  claim before carry_out(_, given, chosen, _) {
    every at, request in given.requests { chosen.has(at) == request.is_standing }
  }

  _lock = standing_list.lock(folder)
  var list = standing_list.load(folder), standing = List<Size>()
  for at, request in list.requests {
    if request.is_standing { standing.push(at) }
  }

  outcome = carry_out(folder, edit list, standing, areas)
  io.write_stdout(report.repeated(list.requests))
  outcome
}

// An erasure goes by the decisions and marks that are saved, and by no others.
spec fn is_as_saved(list: StandingList) -> Bool {
  last standing_list.load returned saved and standing_list.approves_nothing(saved, list)
}

// Searches afresh, and removes what's approved in the requests at the positions `chosen`.
fn carry_out(folder: Path, edit list: StandingList, chosen: [Size], areas: [Area]) -> Outcome {
  // The link counts and the moves are saved first, since removing the names destroys the only sign
  // of them.
  claim before remove_all(_, _, _) { standing_list.save returned _ }
  claim before standing_list.save(_, _) { Findings.remember_moves returned _ }
  claim before remove_all(_, removed, _) { Findings.remember_moves(_, _, removed) returned _ }
  claim before standing_list.save(_, saved) { standing_list.approves_nothing(old list, saved) }

  // There's only one note of an unlocked folder, so the last run's has to be dealt with first.
  claim before remove_all(_, _, _) { unlocking.recover returned _ }

  // It only reports success once nothing is left open.
  claim if succeeds and result is not :work_is_open {
    every at in chosen {
      list.requests.get(at) is some(request) and every each in status.statuses(request) {
        not each.is_open and (each is not :name_outside or result is :names_outside)
      }
    }
  }

  // Whatever is removed had been approved in one of the chosen requests before this run began.
  claim before remove_all(_, removed, found) { are_approved(removed, old list, chosen, found) }

  unlocking.recover(folder, areas)
  var findings = Findings.gather(areas, list)
  findings.warn_of_unused(list.marks)
  targets =
    findings.apply_to(edit list, (found, updated) => prepare(edit updated, chosen, edit found))
  for gap in findings.gaps { io.print_error("not searched: {gap}") }
  standing_list.save(folder, list)
  is_finished = remove_all(folder, targets, edit findings)
  for at in chosen {
    // The prover can find this by itself, but only by a long search.
    invariant standing_list.approves_nothing(old list, list)

    findings.update(edit list.requests[at], list.marks)
  }

  standing_list.save(folder, list)

  statuses = chosen.flat_map(at => status.statuses(list.requests[at]))
  if not is_finished or not findings.gaps.is_empty() or statuses.any(each => each.is_open) {
    return :work_is_open
  }

  if statuses.has(:name_outside) { :names_outside } else { :done }
}

// Brings the chosen requests up to date, and returns the names to remove.
fn prepare(edit list: StandingList, chosen: [Size], edit findings: Findings) -> List<Target> {
  claim standing_list.approves_nothing(old list, list)
  claim are_approved(result, old list, chosen, findings)

  var targets = List<Target>()
  for at in chosen {
    invariant standing_list.approves_nothing(old list, list)
    invariant are_approved(targets, old list, chosen, findings)

    findings.update(edit list.requests[at], list.marks)
    targets.append(begin(edit list.requests[at], findings, proof_only(list.marks)))
  }

  findings.remember_moves(edit list.memory, targets)
  targets
}

spec fn are_approved(
  targets: [Target],
  list: StandingList,
  chosen: [Size],
  found: Findings,
) -> Bool {
  every target in targets {
    any at in chosen {
      at < list.requests.size
        and plan.may_remove(
          target,
          list.requests[at].items,
          list.marks,
          found.catalog,
          found.evidence,
          found.today(),
        )
    }
  }
}

fn begin(edit request: Request, findings: Findings, marks: ProofOnly<[Mark]>) -> List<Target> {
  proved require every item in request.items {
    survey.is_retention_current(item, findings.catalog, findings.evidence, marks, findings.today())
  }

  claim every target in result {
    plan.may_remove(
      target,
      (old request).items,
      marks,
      findings.catalog,
      findings.evidence,
      findings.today(),
    )
  }

  var targets = List<Target>()
  for at in 0..request.items.size {
    of_item = plan.targets_of(
      request.items[at],
      findings.catalog,
      findings.evidence,
      marks,
      proof_only(findings.today()),
    )
    if not of_item.is_empty() { request.begin_removal(at, Clock.now()) }
    targets.append(of_item)
  }

  targets
}

// Returns false if any name wasn't removed. A signal stops it between two folders, so that neither
// is left unlocked.
fn remove_all(folder: Path, targets: [Target], edit findings: Findings) -> Bool {
  claim before removal.remove_batch(_, _, batch, catalog, _) {
    catalog.has_same_files((old findings).catalog)
      and every target in batch.targets { targets.has(target) }
  }

  today = findings.today()
  sockets.receive_signals([:int, :term, :hup, :quit], signals => {
    var is_finished = true
    for batch in plan.by_folder(targets) {
      if signals.next(wait: 0s) is not none {
        io.print_error("stopped by a signal. Run the command again to finish")
        return false
      }

      for problem in removal.remove_batch(
        folder,
        findings.areas,
        batch,
        edit findings.catalog,
        today,
      ) {
        io.print_error("not removed: {problem}")
        is_finished = false
      }
    }

    is_finished
  })
}
