// Solves each case of a failure study in turn.
import cores
import ./building { Name }
import ./cases { Case, Cases }
import ./refusal { Refusal }
import ./report { is_judged_on, Report, Verdict }
import ./solution { Room }
import ./solve { Problem, solve }
import ./summary { Added, Summary }

// How one case ended. It's a solve's report without the solution.
pub data CaseReport {
  number: Int,
  total: Int,
  name: Text,
  verdict: Verdict,
  reversed: List<Name>? = none,
  stagnant: List<Name>? = none,
  weak: List<Name>? = none,
  sealed_rooms: List<Name>? = none,
}

// Calls `on_case` as each case ends, and doesn't begin the next until that returns. The work is
// done on helper threads. Returns none if the task is canceled.
pub fn study(base: Problem, cases: Cases, on_case: fn(take CaseReport)) -> Summary? fails Refusal {
  // The summary has every case, in order, each judged on its own building.
  claim if succeeds and result is some(summary) {
    wanted = cases.for_building(base.building)
    summary.added.size == wanted.size
      and every i, case in wanted { is_for(summary.added[i], case, base) }
  }

  // A study passes only if every one of its cases converged and passed, with none left out.
  claim if succeeds and result is some(summary) and summary.verdict() is :passed {
    every i in 0..cases.for_building(base.building).size {
      summary.added[i].report.verdict is :passed and summary.added[i].report.solution is not none
    }
  }

  all = cases.for_building(base.building)

  // A refusal has to come before any report. The buildings are too large to keep until their turn.
  for case in all {
    if case is :listed(_) { _ = try cores.compute(() => case.applied_to(base.building)) }
  }

  var summary = Summary(), start = base.start
  for at, case in all {
    invariant summary.added.size == at
    invariant every i in 0..at { is_for(summary.added[i], all[i], base) }

    report = try solve_case(base, case, start)
    if at == 0 and report.solution is some(found) { start = Frozen.of(found.rooms) }

    name = case.name()
    summary.add(name, report)
    on_case(CaseReport {
      number: at + 1,
      total: all.size,
      name,
      verdict: report.verdict,
      reversed: report.reversed,
      stagnant: report.stagnant,
      weak: report.weak,
      sealed_rooms: report.sealed_rooms,
    })
  }

  summary
}

fn solve_case(base: Problem, case: Case, start: Frozen<List<Room>>?) -> Report? fails Refusal {
  claim if succeeds and result is some(report) { is_report_on(case, base, report) }

  building = try cores.compute(() => case.applied_to(base.building))
  prove case.applied_to(base.building) returns changed and identical(changed, building)
  outcome = try solve(Problem { ..base, building, start }, (_, _) => {})
  outcome.report
}

spec fn is_for(added: Added, case: Case, base: Problem) -> Bool {
  added.case == case.name() and is_report_on(case, base, added.report)
}

spec fn is_report_on(case: Case, base: Problem, report: Report) -> Bool {
  opaque
  case.applied_to(base.building) returns building
    and is_judged_on(report, building)
    and if report.solution is some(found) {
      found.tolerance == base.tolerance and solution.covers(found, building)
    }
}
