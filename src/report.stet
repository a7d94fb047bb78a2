// How a solve ended. No other module can make a Report, so the claims here cover every one.
import json { Json }
import ./building { Building, Name, Opening }
import ./law
import ./solution { covers, Flow, Solution, Tolerance }

// An opening has to hold this much of its min_drop, so one that's designed for just that passes.
const min_drop_share = 0.999

pub type Verdict =
  | passed
  | failed         // The flows balance, but an opening is reversed, stagnant or weak.
  | not_converged  // The iterations ran out.
  | sealed         // Fans move air into or out of rooms that have no opening to make up for it.

pub type Report {
  pub readonly imbalance: F64,  // What was left when the solver stopped.
  pub readonly verdict: Verdict,
  pub readonly reversed: List<Name>? = none,
  pub readonly stagnant: List<Name>? = none,
  pub readonly weak: List<Name>? = none,
  pub readonly sealed_rooms: List<Name>? = none,
  pub readonly solution: Solution? = none,
}
  // A scenario that hasn't converged is never reported as passing.
  claim (@verdict is :passed | :failed) == (@solution is not none)

  // Nor is one in which air runs the wrong way through a door, or stands still in it.
  claim if @verdict is :passed and @solution is some(solution) {
    every flow in solution.flows { not is_surely_reversed_or_stagnant(flow) }
  }

  // It passes exactly when every required flow runs its way by more than the tolerance, and no
  // opening is weak.
  claim if @solution is some(solution) {
    (@verdict is :passed)
      == (@weak is some([]) and every flow in solution.flows {
        (if flow.required == :forward { flow.rate > solution.tolerance })
          and (if flow.required == :backward { flow.rate < -solution.tolerance })
      })
  }

  claim (@verdict is :passed | :failed) == (@weak is not none)

pub Report is Json

pub fn not_converged(imbalance: F64) -> Report { Report { imbalance, verdict: :not_converged } }

pub fn sealed(take rooms: List<Name>, imbalance: F64) -> Report {
  Report { imbalance, verdict: :sealed, sealed_rooms: rooms }
}

pub fn judge(building: Building, take solution: Solution, imbalance: F64) -> Report {
  proved require covers(solution, building)

  claim identical(result.solution, some(old solution)) and identical(result.imbalance, imbalance)
  claim result.reversed == reversed_names(old solution)
  claim result.stagnant == stagnant_names(old solution)
  claim result.weak == weak_names(building, old solution, imbalance)
  claim (result.verdict is :passed)
    == (result.weak is some([]) and every flow in (old solution).flows {
      tolerance = (old solution).tolerance
      not counts_as_reversed(flow, tolerance) and not counts_as_stagnant(flow, tolerance)
    })

  claim if result.verdict is :passed { holds_every_min_drop(building, old solution, imbalance) }

  // Every door whose air goes the wrong way is listed, however slight the flow.
  claim result.reversed is some(reversed)
    and result.stagnant is some(stagnant)
    and every flow in (old solution).flows {
      if is_surely_reversed_or_stagnant(flow) { reversed.has(flow.name) or stagnant.has(flow.name) }
    }

  (reversed, stagnant) = (names_of(solution, :reversed), names_of(solution, :stagnant))
  weak = weak_openings(building, solution, imbalance)
  is_sound = reversed.is_empty() and stagnant.is_empty() and weak.is_empty()
  verdict: Verdict = if is_sound { :passed } else { :failed }
  Report { imbalance, verdict, reversed, stagnant, weak, solution }
}

fn weak_openings(building: Building, solution: Solution, imbalance: F64) -> List<Name> {
  // The flows begin with those of the building's openings, in the same order.
  proved require covers(solution, building)

  var weak = List<Name>()
  for i, opening in building.parts.openings {
    if is_weak(opening, solution.flows[i], imbalance) { weak.push(opening.name) }
  }

  weak
}

// This goes by the rate, since that's off by at most the imbalance. A pressure has no such limit.
fn is_weak(opening: Opening, flow: Flow, imbalance: F64) -> Bool {
  claim result == counts_as_weak(opening, flow, imbalance)

  min_drop = opening.min_drop else return false
  if opening.is_open { return false }  // An open door is excused from its min_drop.

  required = opening.required else panic("a min_drop has a required direction")
  needed = law.of_opening(opening).flow(min_drop_share * min_drop)
  is_enough = required.measure(F64(flow.rate)) - imbalance >= needed
  not is_enough
}

fn names_of(solution: Solution, course: Course) -> List<Name> {
  solution.flows
    .filter(flow => course_of(flow, solution.tolerance) == course)
    .map(flow => flow.name)
}

type Course = allowed | reversed | stagnant

// A rate may be off by as much as the tolerance, so a smaller one could really run either way.
fn course_of(flow: Flow, tolerance: Tolerance) -> Course {
  claim (result is :reversed) == counts_as_reversed(flow, tolerance)
  claim (result is :stagnant) == counts_as_stagnant(flow, tolerance)

  required = flow.required else return :allowed
  rate = required.measure(flow.rate)
  if rate > tolerance { :allowed } else if rate < -tolerance { :reversed } else { :stagnant }
}

// The rest of this file defines the terms that the claims above use. They spell out each direction,
// so that a slip in `Direction.measure` can't change them too.

spec fn counts_as_reversed(flow: Flow, tolerance: Tolerance) -> Bool {
  (flow.required == :forward and flow.rate < -tolerance)
    or (flow.required == :backward and flow.rate > tolerance)
}

spec fn counts_as_stagnant(flow: Flow, tolerance: Tolerance) -> Bool {
  flow.required is not none and -tolerance <= flow.rate <= tolerance
}

spec fn counts_as_weak(opening: Opening, flow: Flow?, imbalance: F64) -> Bool {
  opening.min_drop is some(least)
    and not opening.is_open
    and not (flow?.rate is some(rate)
      and (if opening.required == :backward { -F64(rate) } else { F64(rate) }) - imbalance
        >= law.of_opening(opening).flow(0.999 * least))
}

spec fn reversed_names(solution: Solution) -> List<Name> {
  solution.flows.filter(flow => counts_as_reversed(flow, solution.tolerance)).map(flow => flow.name)
}

spec fn stagnant_names(solution: Solution) -> List<Name> {
  solution.flows.filter(flow => counts_as_stagnant(flow, solution.tolerance)).map(flow => flow.name)
}

spec fn weak_names(building: Building, solution: Solution, imbalance: F64) -> List<Name> {
  range_list(0, building.parts.openings.size).filter_map(i => {
    opening = building.parts.openings[i]
    if counts_as_weak(opening, solution.flows.get(i), imbalance) { opening.name } else { none }
  })
}

// No air runs the required way, so it's one or the other whatever the tolerance is.
spec fn is_surely_reversed_or_stagnant(flow: Flow) -> Bool {
  (flow.required == :forward and flow.rate <= 0) or (flow.required == :backward and flow.rate >= 0)
}

// Every leak and every shut door passes the air that it would at 99.9% of its min_drop, even if its
// rate is too high by all of the imbalance.
spec fn holds_every_min_drop(building: Building, solution: Solution, imbalance: F64) -> Bool {
  every i, opening in building.parts.openings {
    if opening.min_drop is some(least)
        and (opening.open_coefficient is none or not opening.is_open) {
      needed = law.Law.power(opening.coefficient, opening.exponent).flow(0.999 * least)
      solution.flows.get(i) is some(flow)
        and ((opening.required == :forward and F64(flow.rate) - imbalance >= needed)
          or (opening.required == :backward and -F64(flow.rate) - imbalance >= needed))
    }
  }
}

// A report doesn't hold its building, so this can't be among the claims on its type.
pub spec fn is_judged_on(report: Report, building: Building) -> Bool {
  if report.solution is some(solution) {
    report.weak == weak_names(building, solution, report.imbalance)
      and if report.verdict is :passed {
        holds_every_min_drop(building, solution, report.imbalance)
      }
  }
}
