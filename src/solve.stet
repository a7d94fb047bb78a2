// Runs the solver on a building until it converges or gives up, and says how that ended.
import cores
import ./building { Building, Name }
import ./report { Report }
import ./solution { Room, Solution, Tolerance }
import ./solver { Estimate, Solver }

pub type IterationLimit = Int where 0 <= it <= 200, "must be 0 to 200"

pub data Problem {
  building: Building,
  start: Frozen<List<Room>>? = none,
  tolerance: Tolerance,
  max_iterations: IterationLimit,
}

pub data Outcome { iterations: Int, report: Report }

// What's judged is the whole of the problem's building, at its tolerance. The solver takes no more
// steps than it's allowed, and doesn't give up sooner.
pub spec fn answers(outcome: Outcome, problem: Problem) -> Bool {
  0 <= outcome.iterations <= problem.max_iterations
    and (if outcome.report.verdict is :not_converged {
      outcome.iterations == problem.max_iterations
    })
    and report.is_judged_on(outcome.report, problem.building)
    and if outcome.report.solution is some(found) {
      found.tolerance == problem.tolerance and solution.covers(found, problem.building)
    }
}

// Calls `on_progress` with the imbalance at the start, which is iteration 0, and after each step.
// The work is done on helper threads. Returns none if the task is canceled.
pub fn solve<E>(problem: Problem, on_progress: fn(Int, F64) fails E) -> Outcome? {
  claim if succeeds and result is some(outcome) { answers(outcome, problem) }

  // It never passes a building in which a required flow doesn't clearly run its way.
  claim if succeeds and result is some(outcome) and outcome.report.verdict is :passed {
    outcome.report.solution is some(found) and every i, opening in problem.building.parts.openings {
      (if opening.required == :forward { found.flows[i].rate > problem.tolerance })
        and (if opening.required == :backward { found.flows[i].rate < -problem.tolerance })
    }
  }

  solver = try cores.compute(() => Frozen.of(Solver(problem.building)))
  var estimate = try cores.compute(() => solver.start(starting_pressures(problem)))
  var iterations = 0
  loop {
    invariant 0 <= iterations <= problem.max_iterations

    on_progress(iterations, estimate.imbalance())
    if try cores.compute(() => conclusion(problem, solver, estimate, iterations)) is some(report) {
      return Outcome { iterations, report }
    }

    estimate = try cores.compute(() => solver.round_off(solver.step(estimate), problem.tolerance))
    iterations += 1
  }
}

fn starting_pressures(problem: Problem) -> Map<Name, F64> {
  rooms = problem.start else return Map()
  Map.of(rooms.value, room => (room.name, room.pressure))
}

// Returns none if the solver should take another step.
fn conclusion(problem: Problem, solver: Solver, estimate: Estimate, iterations: Int) -> Report? {
  // What's judged is the whole of this building, at the tolerance that was asked for.
  claim if result?.solution is some(found) {
    found.tolerance == problem.tolerance and solution.covers(found, problem.building)
  }

  claim if result is some(ended) { report.is_judged_on(ended, problem.building) }
  claim if iterations >= problem.max_iterations { result is not none }
  claim if result?.verdict == :not_converged { iterations >= problem.max_iterations }

  Problem { building, tolerance, max_iterations, .. } = problem
  imbalance = estimate.imbalance()
  sealed_rooms = solver.rooms_that_cannot_balance(tolerance)
  if not sealed_rooms.is_empty() { return report.sealed(sealed_rooms, imbalance) }

  if imbalance <= F64(tolerance)
      and Solution.check(building, estimate.room_pressures(), estimate.flows, tolerance)
        is some(found) {
    return report.judge(building, found, imbalance)
  }

  if iterations >= max_iterations { report.not_converged(imbalance) } else { none }
}
