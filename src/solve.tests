import json
import random
import ./building { Description, Fan, MinDrop, Opening }
import ./changes { applied, Change }
import ./model { plain_flows }
import ./samples { problem_of, suite, tangle, with_min_drops }
import ./solution { LitersPerSecond }

fn outcome_of(problem: Problem) -> Outcome {
  solve(problem, (_, _) => {}) else panic("it wasn't canceled")
}

fn suite_report(changes: [Change]) -> Report {
  outcome_of(problem_of(applied(Building(suite()), changes))).report
}

test "the suite passes, with the pressures and flows that were worked out by hand" {
  // 30 * 9^0.5 = 90, 20 * (9 + 16)^0.5 = 100 and 5 * 16^0.5 = 20.
  passed = suite_report([])
  found = passed.solution else panic("it converged")
  expect passed.verdict is :passed
  expect found.rooms.map(room => room.pressure.to_fixed(2)) == ["9.00", "-16.00"]
  expect found.flows.map(flow => F64(flow.rate).to_fixed(1)).join(" ")
    == "100.0 90.0 20.0 190.0 300.0 420.0"
}

test "the suite passes with its door open, and fails when its exhaust stops" {
  expect suite_report([:open("door")]).verdict is :passed
  outage = suite_report([:stop("exhaust")])
  expect outage.verdict is :failed and outage.reversed == ["door"]
}

test "a door into a dead end is stagnant" {
  dead_end = suite_report([:stop("exhaust"), :stop("lab-supply"), :remove_opening("window")])
  expect dead_end.verdict is :failed and dead_end.stagnant == ["door"]
}

test "a start from other pressures changes the work, and not the verdict" {
  base = problem_of(Building(suite()))
  start = Frozen.of((outcome_of(base).report.solution else panic("it converged")).rooms)
  expect outcome_of(Problem { ..base, start }).iterations == 0

  nudge = Fan { name: "exhaust", from: "lab", to: "outside", flow: 425.0 }
  nudged = problem_of(applied(base.building, [:put_fan(nudge)]))
  expect outcome_of(Problem { ..nudged, start }).iterations < outcome_of(nudged).iterations

  // The door's flow dwindles from the required side, which mustn't be taken for a pass.
  stops = [Change.stop("exhaust"), Change.stop("lab-supply"), Change.stop("corridor-supply")]
  still = Problem { ..problem_of(applied(base.building, stops)), start }
  expect outcome_of(still).report.stagnant == ["door"]
}

test "a sealed room is named, unless its fans match" {
  sealing = [Change.remove_opening("door"), Change.remove_opening("window")]
  sealed = suite_report(sealing)
  expect sealed.verdict is :sealed and sealed.sealed_rooms == ["lab"]

  matching = Fan { name: "exhaust", from: "lab", to: "outside", flow: 300.0 }
  expect suite_report([sealing[0], sealing[1], :put_fan(matching)]).verdict is :passed
}

test "a sealed room that its fans fill is named too" {
  filled = suite_report([:remove_opening("door"), :remove_opening("window"), :stop("exhaust")])
  expect filled.verdict is :sealed and filled.sealed_rooms == ["lab"]
}

test "sealed rooms are named when only their gaps together are over the tolerance" {
  fan = Fan { name: "transfer", from: "a", to: "b", flow: 0.75 }
  problem = problem_of(Building(Description { rooms: ["a", "b", "store"], fans: [fan] }))
  expect outcome_of(Problem { ..problem, tolerance: 1 }).report.sealed_rooms == ["a", "b"]
  expect outcome_of(Problem { ..problem, tolerance: 1.5 }).report.sealed_rooms == ["a", "b"]
  expect outcome_of(Problem { ..problem, tolerance: 1.50000000001 }).report.verdict is :passed
}

test "fans that match but for rounding don't get their room named beside another" {
  fans: List<Fan> = [
    Fan { name: "first", from: "outside", to: "a", flow: 0.1 },
    Fan { name: "second", from: "outside", to: "a", flow: 0.2 },
    Fan { name: "transfer", from: "a", to: "b", flow: 0.3 },
  ]

  problem = problem_of(Building(Description { rooms: ["a", "b"], fans }))
  expect outcome_of(problem).report.sealed_rooms == ["b"]
}

test "it gives up after exactly the iterations allowed" {
  limit: IterationLimit = each(0, 1, 2)
  var seen = List<Int>()
  problem = Problem { ..problem_of(Building(suite())), max_iterations: limit }
  outcome = solve(problem, (iteration, _) => seen.push(iteration)) else panic("it wasn't canceled")
  expect outcome.report.verdict is :not_converged and outcome.iterations == limit
  expect seen == List.filled_by(limit + 1, i => i)
}

test "a rough answer's rates are all within its tolerance of a fine one's" (seed: u32) {
  var rng = random.new(seed)
  problem = problem_of(Building(tangle(edit rng, rng.between(0, 30))))
  fine = outcome_of(problem).report.solution else panic("it didn't converge")
  rough = outcome_of(Problem { ..problem, tolerance: 20 }).report.solution
    else panic("it didn't converge")
  for i, flow in rough.flows {
    expect (flow.rate - fine.flows[i].rate).abs() <= rough.tolerance + fine.tolerance
  }
}

test "absurd buildings end in a report that can be sent" (seed: u32) {
  var rng = random.new(seed)
  var parts = tangle(edit rng, rng.between(1, 12))
  parts.openings = parts.openings.filter(_ => rng.chance(0.9))
  for edit opening in parts.openings { opening.coefficient = [0.001, 100_000.0][rng.below(2)] }
  for edit fan in parts.fans { fan.flow = [0.0, 0.001, 100_000.0][rng.below(3)] }

  outcome = outcome_of(problem_of(Building(parts)))
  expect outcome.report.imbalance.is_finite()
  expect json.decode_strict<Report>(json.encode(outcome.report), accepts_non_finite: false)
    == outcome.report
}

// Has so few openings that groups of rooms are often sealed. Its fans move whole liters.
fn sparse(edit rng: random.Rng) -> Description {
  var parts = Description { rooms: ["a", "b", "c", "d", "e"] }
  var places: List<Name> = parts.rooms + ["outside"]
  for i in 0..rng.between(1, 9) {
    rng.shuffle(edit places)
    (name, from, to) = ("link-{i}", places[0], places[1])
    if rng.chance(0.3) {
      parts.openings.push(Opening { name, from, to, coefficient: 1.0 })
      continue
    }

    parts.fans.push(Fan {
      name,
      from,
      to,
      flow: F64(rng.below(4)),
      stall_pressure: if rng.chance(0.2) { 50.0 } else { none },
      is_running: rng.chance(0.8),
    })
  }

  parts
}

// The places that a difference in pressure can move air to, from this room.
fn plain_group(parts: Description, room: Name) -> Set<Name> {
  var paths = parts.openings.map(opening => (opening.from, opening.to)), group = Set.of([room])
  for fan in parts.fans {
    if fan.is_running and fan.flow > 0.0 and fan.stall_pressure is not none {
      paths.push((fan.from, fan.to))
    }
  }

  while paths.first_where(((from, to)) => group.has(from) != group.has(to)) is some((from, to)) {
    group.extend([from, to])
  }

  group
}

// How much more air the fans move one way than the other, if the room's group is sealed.
fn plain_mismatch(parts: Description, room: Name) -> F64 {
  group = plain_group(parts, room)
  if group.has("outside") { return 0.0 }
  running = parts.fans.filter(fan => fan.is_running)
  blown_in = running.filter(fan => group.has(fan.to)).sum(fan => F64(fan.flow))
  drawn_out = running.filter(fan => group.has(fan.from)).sum(fan => F64(fan.flow))
  (blown_in - drawn_out).abs()
}

test "just the sealed rooms whose fans don't match are named, or else it converges" (seed: u32) {
  var rng = random.new(seed)
  parts = sparse(edit rng)
  unmatched = parts.rooms.filter(room => plain_mismatch(parts, room) > 0.0)
  outcome = outcome_of(problem_of(Building(parts)))
  if unmatched.is_empty() {
    expect outcome.report.solution is not none
  } else {
    expect outcome.report.verdict is :sealed and outcome.report.sealed_rooms == unmatched
    expect outcome.iterations == 0
  }
}

test "at a loose tolerance too, a building converges or has rooms to blame" (seed: u32) {
  var rng = random.new(seed)
  parts = sparse(edit rng)
  tolerance: Tolerance = each(1.5, 2.5, 4.5)
  ended = outcome_of(Problem { ..problem_of(Building(parts)), tolerance }).report
  named = ended.sealed_rooms else []
  expect named.is_empty() == (ended.solution is not none)
  for room in parts.rooms {
    mismatch = plain_mismatch(parts, room)
    expect if named.has(room) { mismatch > 0.0 } else { mismatch <= F64(tolerance) }
  }
}

test "many rooms converge at the finest tolerance, though each one's rates have to be rounded" {
  var parts = Description { rooms: List.filled_by(1_500, i => "lab-{i}") }
  for room in copy parts.rooms {
    parts.fans.push(Fan { name: "{room}-exhaust", from: room, to: "outside", flow: 100.0 })
    for i in 0..3 {
      parts.openings.push(Opening {
        name: "{room}-{i}",
        from: "outside",
        to: room,
        coefficient: 9.0,
      })
    }
  }

  outcome = outcome_of(Problem { ..problem_of(Building(parts)), tolerance: 0.000001 })
  expect outcome.report.imbalance < 0.000001
  expect outcome.report.verdict is :passed
}

test "a wing whose doors stand open converges at the finest tolerance" {
  var parts = suite()
  parts.fans[2].is_running = false
  for i in 0..200 {
    room = "lab-{i}"
    parts.rooms.push(room)
    parts.openings.push(Opening { ..parts.openings[0], name: "door-{i}", to: room, is_open: true })
    parts.openings.push(Opening { name: "crack-{i}", from: room, to: "outside", coefficient: 0.01 })
  }

  outcome = outcome_of(Problem { ..problem_of(Building(parts)), tolerance: 0.000001 })
  expect outcome.report.verdict is :failed and outcome.report.reversed == ["door"]
}

// Has sizes from all of the range that a client may give.
fn extreme(edit rng: random.Rng, room_count: Size) -> Description {
  sizes = [0.001, 0.03, 1.0, 70.0, 3_000.0, 100_000.0]
  var parts = tangle(edit rng, room_count)
  for edit opening in parts.openings { opening.coefficient = sizes[rng.below(sizes.size)] }
  for edit fan in parts.fans { fan.flow = sizes[rng.below(sizes.size)] }
  parts
}

test "any unsealed building converges at the finest tolerance, even from another's" (seed: u32) {
  var rng = random.new(seed), start: Frozen<List<Room>>? = none
  for _ in 0..4 {
    building = Building(extreme(edit rng, rng.between(1, 20)))
    outcome = outcome_of(Problem { ..problem_of(building), start, tolerance: 0.000001 })
    found =
      outcome.report.solution else panic("it stalled at an imbalance of {outcome.report.imbalance}")
    start = Frozen.of(found.rooms)
  }
}

test "a sealed room whose gap is exactly the tolerance has one verdict, whatever its fans' size" {
  verdicts = [(10.001, 10.0), (100.001, 100.0)].map(((supply, exhaust)) => {
    fans: List<Fan> = [
      Fan { name: "supply", from: "outside", to: "lab", flow: supply },
      Fan { name: "exhaust", from: "lab", to: "outside", flow: exhaust },
    ]

    outcome_of(problem_of(Building(Description { rooms: ["lab"], fans }))).report.verdict
  })

  expect verdicts[0] == verdicts[1]
}

// The gaps of all the sealed groups, each of which is counted at its first room.
fn plain_total_mismatch(parts: Description) -> F64 {
  parts.rooms
    .filter(room => plain_group(parts, room).all(other => room <= other))
    .sum(room => plain_mismatch(parts, room))
}

// Whole liters add up exactly as floats, and tenths and thousandths don't.
test "a building converges just if its sealed gaps are under the tolerance, at any scale" (
  seed: u32,
) {
  var rng = random.new(seed)
  whole = sparse(edit rng)
  for divisor in [1, 10, 1_000] {
    var parts = copy whole
    for edit fan in parts.fans { fan.flow = fan.flow / F64(divisor) }
    problem = problem_of(Building(parts))
    for liters in 1..=4 {
      tolerance = LitersPerSecond(liters).div(divisor, :half_even)
      ended = outcome_of(Problem { ..problem, tolerance }).report
      if plain_total_mismatch(whole) < F64(liters) {
        expect ended.solution is not none
      } else {
        expect ended.verdict is :sealed and ended.sealed_rooms != []
      }
    }
  }
}

test "a solve that starts from its own solution gives it back unaltered" {
  var rng = random.new(each(0..20))
  problem = problem_of(Building(tangle(edit rng, 10)))
  first = outcome_of(problem)
  found = first.report.solution else panic("it converged")
  again = outcome_of(Problem { ..problem, start: Frozen.of(found.rooms) })
  expect again == Outcome { ..first, iterations: 0 }
}

test "setting a min_drop changes no pressure and no flow, from any start" (seed: u32) {
  var rng = random.new(seed), start: Frozen<List<Room>>? = none
  for _ in 0..2 {
    parts = tangle(edit rng, rng.between(1, 12))
    problem = Problem { ..problem_of(Building(parts)), start }
    plain = outcome_of(problem)
    strict = outcome_of(Problem { ..problem, building: Building(with_min_drops(edit rng, parts)) })
    found = plain.report.solution else panic("it converged")
    expect strict.report.solution == found and strict.iterations == plain.iterations
    expect strict.report.reversed == plain.report.reversed
    expect strict.report.stagnant == plain.report.stagnant
    start = Frozen.of(found.rooms)
  }
}

// An opening's drop in its required direction, as a client would work it out.
fn plain_drop(opening: Opening, rooms: [Room]) -> F64 {
  var drop = 0.0
  for room in rooms {
    if room.name == opening.from { drop += room.pressure }
    if room.name == opening.to { drop -= room.pressure }
  }

  if opening.required == :forward { drop } else { -drop }
}

test "the weak openings are those that a client would find from the rates sent" (seed: u32) {
  var rng = random.new(seed)
  var parts = tangle(edit rng, rng.between(1, 8)), weak = List<Name>()
  before = json.decode<Report>(json.encode(outcome_of(problem_of(Building(parts))).report))
  sent = before.solution else panic("it converged")
  for i, edit opening in parts.openings {
    if opening.required is none { continue }
    drop = plain_drop(opening, sent.rooms)
    min_drop = MinDrop.of(drop.abs() * [0.5, 1.0, 1.001, 1.0011, 2.0][rng.below(5)]) else continue
    opening.min_drop = min_drop
    rate = F64(sent.flows[i].rate) * if opening.required == :forward { 1.0 } else { -1.0 }
    needed = opening.coefficient * (0.999 * min_drop).pow(opening.exponent)
    if rate - before.imbalance < needed and not opening.is_open { weak.push(opening.name) }
  }

  after = outcome_of(problem_of(Building(parts))).report
  expect after.weak == weak
  expect after.verdict == if weak.is_empty() { before.verdict } else { :failed }
}

// Returns a building and its real pressures, which owe nothing to the solver. They're drawn first,
// and then each opening gets a fan that carries its air back.
fn with_known_pressures(edit rng: random.Rng) -> (Description, List<Room>) {
  var parts = Description { ..tangle(edit rng, rng.between(1, 6)), fans: [] }
  for edit opening in parts.openings {
    if rng.chance(0.3) { opening.coefficient = 0.01 }
  }

  pressures = parts.rooms.map(_ => F64(rng.between(-120, 120)) / 4.0)
  for i, flow in plain_flows(parts, pressures) {
    opening = parts.openings[i]
    (from, to) = if flow > 0.0 { (opening.to, opening.from) } else { (opening.from, opening.to) }
    parts.fans.push(Fan { name: "return-{i}", from, to, flow: flow.abs() })
    parts.openings[i].required = if flow > 0.0 { :forward } else { :backward }
  }

  rooms = List.filled_by(pressures.size, i => Room { name: parts.rooms[i], pressure: pressures[i] })
  (parts, rooms)
}

test "a really weak opening is always listed, and a sound one isn't at a fine tolerance" (
  seed: u32,
) {
  var rng = random.new(seed), really_weak = List<Name>()
  (drawn, real) = with_known_pressures(edit rng)
  var parts = drawn
  for edit opening in parts.openings {
    share_held = [0.5, 0.95, 0.998, 1.0, 2.0][rng.below(5)]
    opening.min_drop = MinDrop.of(plain_drop(opening, real) / share_held) else continue
    if share_held < 0.999 and not opening.is_open { really_weak.push(opening.name) }
  }

  problem = problem_of(Building(parts))
  tolerances: List<Tolerance> = [0.000001, 0.001, 1, 100]
  for tolerance in tolerances {
    for scale in [0.0, 0.9, 1.003, 1.1, 3.0] {
      start = Frozen.of(real.map(room => Room { ..room, pressure: room.pressure * scale }))
      ended = outcome_of(Problem { ..problem, start, tolerance }).report
      weak = ended.weak else panic("it converged")
      expect really_weak.all(name => weak.has(name))
      if not really_weak.is_empty() { expect ended.verdict is :failed }
      if tolerance == 0.000001 { expect weak == really_weak }
    }
  }
}
