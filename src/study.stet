// Solves each case of a failure study in turn.
import cores
import ./building { Name }
import ./cases { Cases }
import ./refusal { Refusal }
import ./report { Verdict }
import ./solve { Problem, solve }
import ./summary { Summary }

// How one case ended. It's a solve's report without the solution.
pub data CaseReport {
  number: Int,
  total: Int,
  name: Text,
  verdict: Verdict,
  reversed: List<Name>? = none,
  stagnant: List<Name>? = none,
  sealed_rooms: List<Name>? = none,
}

// Calls `on_case` as each case ends, and doesn't begin the next until that returns. The work is
// done on helper threads. Returns none if the task is canceled.
pub fn study(base: Problem, cases: Cases, on_case: fn(take CaseReport)) -> Summary? fails Refusal {
  all = cases.for_building(base.building)

  // A refusal has to come before any report. The buildings are too large to keep until their turn.
  for case in all {
    if case is :listed(_) { _ = try cores.compute(() => case.applied_to(base.building)) }
  }

  var summary = Summary(), start = base.start
  for at, case in all {
    building = try cores.compute(() => case.applied_to(base.building))
    outcome = try solve(Problem { ..base, building, start }, (_, _) => {})
    report = outcome.report
    if at == 0 and report.solution is some(found) { start = Frozen.of(found.rooms) }

    name = case.name()
    summary.add(name, report)
    on_case(CaseReport {
      number: at + 1,
      total: all.size,
      name,
      verdict: report.verdict,
      reversed: report.reversed,
      stagnant: report.stagnant,
      sealed_rooms: report.sealed_rooms,
    })
  }

  summary
}
