// How a solve ended. No other module can make a Report, so the claims here cover every one.
import json { Json }
import ./building { Name }
import ./solution { Flow, Solution, Tolerance }

pub type Verdict =
  | passed
  | failed         // The flows balance, but one doesn't run as it's required to.
  | not_converged  // The iterations ran out.
  | sealed         // Fans move air into or out of rooms that have no opening to make up for it.

pub type Report {
  pub readonly verdict: Verdict,
  pub readonly reversed: List<Name>? = none,
  pub readonly stagnant: List<Name>? = none,
  pub readonly sealed_rooms: List<Name>? = none,
  pub readonly solution: Solution? = none,
}
  // A scenario that hasn't converged is never reported as passing.
  claim (@verdict is :passed | :failed) == (@solution is not none)

  // Nor is one in which air runs the wrong way through a door, or stands still in it.
  claim if @verdict is :passed and @solution is some(solution) {
    every flow in solution.flows { not is_unsafe(flow) }
  }

  // It passes exactly when every required flow runs its way by more than the tolerance.
  claim if @solution is some(solution) {
    (@verdict is :passed) == every flow in solution.flows {
      (if flow.required == :forward { flow.rate > solution.tolerance })
        and (if flow.required == :backward { flow.rate < -solution.tolerance })
    }
  }

pub Report is Json

spec fn is_unsafe(flow: Flow) -> Bool {
  (flow.required == :forward and flow.rate <= 0) or (flow.required == :backward and flow.rate >= 0)
}

spec fn running_the_wrong_way(solution: Solution) -> List<Name> {
  solution.flows
    .filter(
      flow => (flow.required == :forward and flow.rate < -solution.tolerance)
        or (flow.required == :backward and flow.rate > solution.tolerance)
    )
    .map(flow => flow.name)
}

spec fn standing_still(solution: Solution) -> List<Name> {
  solution.flows
    .filter(
      flow => flow.required is not none and -solution.tolerance <= flow.rate <= solution.tolerance
    )
    .map(flow => flow.name)
}

pub fn not_converged() -> Report { Report { verdict: :not_converged } }
pub fn sealed(take rooms: List<Name>) -> Report { Report { verdict: :sealed, sealed_rooms: rooms } }

pub fn judge(take solution: Solution) -> Report {
  claim identical(result.solution, some(old solution))
  claim result.reversed == running_the_wrong_way(old solution)
  claim result.stagnant == standing_still(old solution)
  claim (result.verdict is :passed)
    == every flow in (old solution).flows { course_of(flow, (old solution).tolerance) is :allowed }

  // Every door whose air goes the wrong way is listed, however slight the flow.
  claim result.reversed is some(reversed)
    and result.stagnant is some(stagnant)
    and every flow in (old solution).flows {
      if is_unsafe(flow) { reversed.has(flow.name) or stagnant.has(flow.name) }
    }

  (reversed, stagnant) = (names_of(solution, :reversed), names_of(solution, :stagnant))
  verdict: Verdict = if reversed.is_empty() and stagnant.is_empty() { :passed } else { :failed }
  Report { verdict, reversed, stagnant, solution }
}

fn names_of(solution: Solution, course: Course) -> List<Name> {
  solution.flows
    .filter(flow => course_of(flow, solution.tolerance) == course)
    .map(flow => flow.name)
}

type Course = allowed | reversed | stagnant

// A rate may be off by as much as the tolerance, so a smaller one could really run either way.
fn course_of(flow: Flow, tolerance: Tolerance) -> Course {
  claim (result is :reversed)
    == ((flow.required == :forward and flow.rate < -tolerance)
      or (flow.required == :backward and flow.rate > tolerance))
  claim (result is :stagnant)
    == (flow.required is not none and -tolerance <= flow.rate <= tolerance)

  required = flow.required else return :allowed
  if -tolerance <= flow.rate <= tolerance { return :stagnant }
  if (flow.rate > 0) == (required is :forward) { :allowed } else { :reversed }
}
