// What a study's cases add up to.
import ./building { Name, outside }
import ./report { Report }
import ./solution { LitersPerSecond, Solution }

pub type StudyVerdict =
  | passed
  | failed
  | incomplete  // No case failed, but one is sealed or didn't converge.

pub data Counts { passed: Int, failed: Int, not_converged: Int, sealed: Int }

// An opening's least rate. That and its drop are measured in the direction that the case requires.
pub data Worst { name: Name, case: Text, rate: LitersPerSecond, drop: F64 }

pub type Summary {
  pub readonly counts: Counts = Counts { passed: 0, failed: 0, not_converged: 0, sealed: 0 },
  pub readonly worst: Map<Name, Worst> = Map(),  // In order of first appearance.
}

pub fn Summary.new() -> Summary { Summary {} }

pub fn Summary.add(edit self, case: Str, report: Report) {
  match report.verdict {
    :passed => @counts.passed += 1
    :failed => @counts.failed += 1
    :not_converged => @counts.not_converged += 1
    :sealed => @counts.sealed += 1
  }

  if report.solution is some(found) { keep_worst(edit @worst, case, found) }
}

pub fn Summary.verdict(self) -> StudyVerdict {
  if @counts.failed > 0 { return :failed }
  if @counts.not_converged > 0 or @counts.sealed > 0 { :incomplete } else { :passed }
}

fn keep_worst(edit worst: Map<Name, Worst>, case: Str, found: Solution) {
  var pressures = Map.of(found.rooms, room => (room.name, room.pressure))
  pressures[outside] = 0.0
  for flow in found.flows {
    (rate, drop) = match flow.required else continue {
      :forward => (flow.rate, pressures[flow.from] - pressures[flow.to])
      :backward => (-flow.rate, pressures[flow.to] - pressures[flow.from])
    }

    if worst.get(flow.name) is some(earlier) and earlier.rate <= rate { continue }
    worst[flow.name] = Worst { name: flow.name, case, rate, drop }
  }
}
