// What a study's cases add up to.
import ./building { Name }
import ./report { Report }
import ./solution { Flow, LitersPerSecond, Solution }

pub type StudyVerdict =
  | passed
  | failed
  | incomplete  // No case failed, but one is sealed or didn't converge.

pub data Counts { passed: Int, failed: Int, not_converged: Int, sealed: Int }

// An opening's least rate. That and its drop are measured in the direction that the case requires.
pub data Worst { name: Name, case: Text, rate: LitersPerSecond, drop: F64 }

pub data Added { case: Text, report: Report }

pub type Summary {
  pub readonly counts: Counts = Counts { passed: 0, failed: 0, not_converged: 0, sealed: 0 },
  pub readonly worst: Map<Name, Worst> = Map(),  // In order of first appearance.
  pub readonly added: ProofOnly<List<Added>> = proof_only([]),
}
  claim @counts.passed == @added.count(each => each.report.verdict is :passed)
  claim @counts.failed == @added.count(each => each.report.verdict is :failed)
  claim @counts.not_converged == @added.count(each => each.report.verdict is :not_converged)
  claim @counts.sealed == @added.count(each => each.report.verdict is :sealed)

  // No case that passed or failed has a lower required rate through an opening than `worst` gives.
  claim every each in @added {
    if each.report.solution is some(found) { is_no_better(@worst, found.flows) }
  }

  // Each worst rate is one that the case it names really had.
  claim every name, least in @worst {
    least.name == name and any each in @added {
      each.report.solution is some(found) and comes_from(least, each.case, found.flows)
    }
  }

spec fn required_rate(flow: Flow) -> Int {
  if flow.required == :backward { -flow.rate.units } else { flow.rate.units }
}

spec fn is_no_better(worst: Map<Name, Worst>, flows: [Flow]) -> Bool {
  every flow in flows {
    if flow.required is not none {
      worst.get(flow.name) is some(least) and least.rate.units <= required_rate(flow)
    }
  }
}

spec fn comes_from(least: Worst, case: Text, flows: [Flow]) -> Bool {
  least.case == case and any flow in flows {
    flow.name == least.name
      and flow.required is not none
      and least.rate.units == required_rate(flow)
  }
}

pub fn Summary.new() -> Summary { Summary {} }

pub fn Summary.add(edit self, case: Text, report: Report) {
  claim identical(@added, old @added + [Added { case, report }])

  @added = proof_only(@added + [Added { case, report }])
  match report.verdict {
    :passed => @counts.passed += 1
    :failed => @counts.failed += 1
    :not_converged => @counts.not_converged += 1
    :sealed => @counts.sealed += 1
  }

  if report.solution is some(found) { keep_worst(edit @worst, case, found) }
}

pub fn Summary.verdict(self) -> StudyVerdict {
  claim (result is :passed) == every each in @added { each.report.verdict is :passed }
  claim (result is :failed) == any each in @added { each.report.verdict is :failed }

  if @counts.failed > 0 { return :failed }
  if @counts.not_converged > 0 or @counts.sealed > 0 { :incomplete } else { :passed }
}

fn keep_worst(edit worst: Map<Name, Worst>, case: Text, found: Solution) {
  claim is_no_better(worst, found.flows)

  // An entry gives way only to a lower rate, so a tie goes to the earlier case.
  claim every name, was in old worst {
    worst.get(name) is some(now) and (identical(now, was) or now.rate < was.rate)
  }

  claim every name, now in worst {
    identical((old worst).get(name), some(now))
      or (now.name == name and comes_from(now, case, found.flows))
  }

  pressures = found.pressures()
  for flow in found.flows {
    required = flow.required else continue
    rate = required.measure(flow.rate)
    if worst.get(flow.name) is some(earlier) and earlier.rate <= rate { continue }
    drop = required.measure(pressures[flow.from] - pressures[flow.to])
    worst[flow.name] = Worst { name: flow.name, case, rate, drop }
  }
}
