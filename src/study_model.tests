// A study as a client would work it out from forks and solves, written from README.md's words. It
// uses the server's changes and solver, and none of its code for studies.
import ./building { Description, Name }
import ./changes { applied, Change }
import ./report { Report }
import ./solution { Solution }
import ./solve { Problem, solve }
import ./study { CaseReport }
import ./summary { Counts, StudyVerdict, Worst }

pub data PlainStudy {
  cases: List<CaseReport>,
  verdict: StudyVerdict,
  counts: Counts,
  worst: List<Worst>,
}

pub fn plain_default_cases(parts: Description) -> List<(Text, List<Change>)> {
  var cases = List<(Text, List<Change>)>()
  for fan in parts.fans {
    if fan.is_running { cases.push(("stop " + fan.name, [:stop(fan.name)])) }
  }

  for opening in parts.openings {
    if opening.is_open or opening.open_coefficient is none { continue }
    cases.push(("open " + opening.name, [:open(opening.name)]))
  }

  cases
}

pub fn plain_study(base: Problem, others: [(Text, List<Change>)]) -> PlainStudy {
  var reports: List<(Text, Report)> = [("as is", report_of(base))], next = copy base
  if reports[0].1.solution is some(found) { next.start = Frozen.of(found.rooms) }
  for (name, changes) in others {
    next.building = applied(base.building, changes) catch _ { panic("{name} can be forked") }
    reports.push((name, report_of(next)))
  }

  var cases = List<CaseReport>(), rates = List<Worst>(), names = List<Name>()
  for (name, report) in reports {
    cases.push(CaseReport {
      number: cases.size + 1,
      total: others.size + 1,
      name,
      verdict: report.verdict,
      reversed: report.reversed,
      stagnant: report.stagnant,
      weak: report.weak,
      sealed_rooms: report.sealed_rooms,
    })

    if report.solution is some(found) { rates.append(required_rates(name, found)) }
  }

  for each in rates { _ = names.push_unique(each.name) }
  rates.sort_by(each => each.rate)  // A sort is stable.
  worst = names.map(name => rates.filter(each => each.name == name)[0])
  counts = Counts {
    passed: cases.count(case => case.verdict is :passed),
    failed: cases.count(case => case.verdict is :failed),
    not_converged: cases.count(case => case.verdict is :not_converged),
    sealed: cases.count(case => case.verdict is :sealed),
  }

  var verdict = StudyVerdict.incomplete
  if counts.passed == cases.size { verdict = :passed }
  if counts.failed != 0 { verdict = :failed }
  PlainStudy { cases, verdict, counts, worst }
}

fn report_of(problem: Problem) -> Report {
  solve(problem, (_, _) => {})?.report else panic("it wasn't canceled")
}

fn required_rates(case: Str, found: Solution) -> List<Worst> {
  found.flows.filter(flow => flow.required is not none).map(flow => {
    sign = if flow.required == :forward { 1 } else { -1 }
    drop = pressure_in(found, flow.from) - pressure_in(found, flow.to)
    Worst { name: flow.name, case, rate: flow.rate * sign, drop: drop * F64(sign) }
  })
}

fn pressure_in(found: Solution, place: Name) -> F64 {
  found.rooms.first_where(room => room.name == place)?.pressure else 0.0
}
