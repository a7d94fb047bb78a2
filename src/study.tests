import random
import ./building { Building, Description, Direction, MinDrop, Opening }
import ./changes { applied, Change }
import ./study_model { plain_default_cases, plain_study }
import ./samples { case_of, problem_of, suite, tangle, with_min_drops }
import ./solution { Room }

fn solved_rooms(problem: Problem) -> Frozen<List<Room>> {
  found = solve(problem, (_, _) => {})?.report.solution else panic("it converged")
  Frozen.of(found.rooms)
}

fn verdicts_of(problem: Problem, cases: List<List<Change>>) -> List<Verdict> {
  var verdicts = List<Verdict>()
  listed = List.filled_by(cases.size, i => case_of("case {i}", cases[i]))
  _ = study(problem, Cases(listed), case => verdicts.push(case.verdict))
  verdicts
}

test "if the first case has no solution, the others start where it did" {
  base = problem_of(Building(suite()))
  start = solved_rooms(Problem { ..base, building: applied(base.building, [:stop("exhaust")]) })
  expect verdicts_of(Problem { ..base, start, max_iterations: 0 }, [[:stop("exhaust")], []])
    == [:not_converged, :failed, :not_converged]
}

test "the first case that a fork would refuse is named before any is reported" {
  base = problem_of(Building(suite()))
  cases = Cases([
    case_of("fine", []),
    case_of("typo", [:stop("exhuast")]),
    case_of("odd", [:open("lobby")]),
  ])
  var reported = 0
  expect study(base, cases, _ => reported += 1) fails :not_found(
    "in the case typo, there is no fan named exhuast"
  )
  expect reported == 0
}

// These seal rooms, add openings, and give, alter or take away required directions and min_drops.
fn draw_changes(edit rng: random.Rng, parts: Description) -> List<Change> {
  opening = parts.openings[rng.below(parts.openings.size)]
  required = Direction.all.get(rng.below(3))
  min_drop: MinDrop? = if required is not none and rng.chance(0.5) { 2.5 } else { none }
  match rng.below(5) {
    0 => [:put_opening(Opening { ..opening, required, min_drop })]
    1 => [:put_opening(Opening { ..opening, name: "new-{rng.below(2)}", required, min_drop })]
    2 => parts.openings.filter(_ => rng.chance(0.4)).map(each => Change.remove_opening(each.name))
    3 => parts.fans.filter(_ => rng.chance(0.5)).map(fan => Change.stop(fan.name))
    else => [:add_room("store"), :open(opening.name)]
  }
}

test "a study gives what a client would work out from a fork and a solve for each case" (
  seed: u32,
) {
  var rng = random.new(seed)
  var parts = tangle(edit rng, rng.between(1, 5))
  if rng.chance(0.5) { parts = with_min_drops(edit rng, parts) }
  other = Problem { ..problem_of(Building(tangle(edit rng, 3))), tolerance: 1 }
  base = Problem {
    building: Building(parts),
    start: if rng.chance(0.5) { solved_rooms(other) } else { none },
    tolerance: if rng.chance(0.5) { 0.000001 } else { 2 },
    max_iterations: [0, 3, 5, 50][rng.below(4)],
  }

  drawn = List.filled_by(6, i => ("case {i}", draw_changes(edit rng, parts)))
  for (cases, plain_cases) in [
    (Cases.defaults, plain_default_cases(parts)),
    (Cases(drawn.map(((name, changes)) => case_of(name, changes))), drawn),
  ] {
    var reports = List<CaseReport>()
    summary = study(base, cases, case => reports.push(case)) else panic("it wasn't canceled")
    plain = plain_study(base, plain_cases)
    expect reports == plain.cases
    expect summary.verdict() == plain.verdict and summary.counts == plain.counts
    expect summary.worst.values() == plain.worst
  }
}
