// A plain version of one connection, written from README.md and NOTES.md. It shares the server's
// messages and none of its code, but for what study_model.tests uses. It knows only the suite, and
// the changes that `draw_request` makes.
import format { Flat }
import random
import ./building { Building, Description, Name }
import ./changes { Change }
import ./protocol {
  CallId, Cancel, CaseEnded, Create, Described, Done, Edit, Fork, Refused, Reply, Request, Solve,
  Solved, Studied, Study, Target,
}
import ./samples { case_of, suite }
import ./solution { Room, Tolerance }
import ./solve { Problem }
import ./study_model { plain_default_cases, plain_study }

pub const handles: List<Name> = ["a", "b", "c", "d"]
const tolerances: List<Tolerance> = [0.000001, 0.0001, 0.001, 0.5, 20]

const some_changes: List<Change> = [
  :open("door"),
  :close("door"),
  :stop("exhaust"),
  :start("exhaust"),
  :add_room("store"),  // This is refused the second time.
  :stop("missing"),
]

// There are so few handles and ids that requests often meet.
pub fn draw_request(edit rng: random.Rng) -> (CallId, Request) {
  (id, scenario, parent) = (rng.below(8), pick(edit rng, handles), pick(edit rng, handles))
  changes = rng.sample(some_changes, rng.below(3))
  request: Request = match rng.below(16) {
    0 => :create(Create { id, scenario, building: suite() })
    1..=3 => :fork(Fork { id, scenario, parent, changes })
    4..=5 => :change(Edit { id, scenario, changes })
    6 => :release(Target { id, scenario })
    7 => :describe(Target { id, scenario })
    8..=9 => :cancel(Cancel { id, solve: rng.below(8) })
    10..=11 => :study(Study {
      id,
      scenario,
      cases: if rng.chance(0.7) { [case_of("drawn", changes)] } else { none },
      tolerance: pick(edit rng, tolerances),
      max_iterations: pick(edit rng, [0, 2, 50, 200]),
    })
    else => :solve(Solve {
      id,
      scenario,
      tolerance: pick(edit rng, tolerances),
      max_iterations: pick(edit rng, [0, 2, 50, 200]),
    })
  }

  (id, request)
}

fn pick<T: Copy>(edit rng: random.Rng, items: [T]) -> T { items[rng.below(items.size)] }

data Kept { revision: Int, rooms: List<Room> }
data Scenario { parts: Description, revision: Int, parent: Name?, kept: Kept? = none }

data Running {
  call: Solve,
  scenario: Scenario,
  started_from: Name?,
  start: List<Room>,
  progress_count: Int = 0,
}

data Code { code: Text }

pub type Model {
  scenarios: Map<Name, Scenario> = Map(),
  solves: Map<CallId, Running> = Map(),
  studies: Map<CallId, List<Reply>> = Map(),  // The replies that each has yet to send.
  revision: Int = 0,
}

pub fn Model.new() -> Model { Model {} }
pub fn Model.has_unfinished_jobs(self) -> Bool { not @solves.is_empty() or not @studies.is_empty() }

fn error(id: CallId, code: Str) -> Reply { :error(Refused { id, code, message: "" }) }

// The model has an error's code, but not its wording.
pub fn without_message(reply: Reply) -> Reply {
  if reply is :error(refused) { error(refused.id, refused.code) } else { reply }
}

// Returns the replies that are due at once.
pub fn Model.respond(edit self, id: CallId, request: Request) -> List<Reply> {
  if @solves.has(id) or @studies.has(id) { return [error(id, "exists")] }
  var draft = copy self
  replies = draft.carry_out(id, request) catch e { return [error(id, e.code)] }
  self = draft
  replies
}

fn Model.carry_out(edit self, id: CallId, request: Request) -> List<Reply> {
  match request {
    :create(call) => {
      if @scenarios.has(call.scenario) { fail Code { code: "exists" } }
      @revision += 1
      @scenarios[call.scenario] = Scenario {
        parts: call.building,
        revision: @revision,
        parent: none,
      }

      [:ok(Done { id, revision: @revision })]
    }
    :fork(call) => {
      if @scenarios.has(call.scenario) { fail Code { code: "exists" } }
      parts = changed(@get(call.parent).parts, call.changes)
      @revision += 1
      @scenarios[call.scenario] = Scenario { parts, revision: @revision, parent: call.parent }
      [:ok(Done { id, revision: @revision })]
    }
    :change(call) => {
      was = @get(call.scenario)
      parts = changed(was.parts, call.changes)
      @revision += 1
      @scenarios[call.scenario] = Scenario { ..was, parts, revision: @revision }
      [:ok(Done { id, revision: @revision })]
    }
    :solve(call) => {
      scenario = @get(call.scenario)
      started_from = @source_for(call.scenario)
      @solves[id] = Running { call, scenario, started_from, start: @start_for(call.scenario) }
      []
    }
    :study(call) => {
      scenario = @get(call.scenario)
      start = @start_for(call.scenario)
      @studies[id] = study_replies(call, scenario, start) catch e { [error(id, e.code)] }
      []
    }
    :cancel(call) => {
      if @solves.swap_remove(call.solve) is none and @studies.swap_remove(call.solve) is none {
        fail Code { code: "not_found" }
      }

      [error(call.solve, "canceled"), :ok(Done { id })]
    }
    :describe(call) => {
      Scenario { parts, revision, parent, .. } = @get(call.scenario)
      [:scenario(Described { id, scenario: call.scenario, revision, parent, building: parts })]
    }
    :release(call) => {
      gone = @get(call.scenario)
      @scenarios.swap_remove(call.scenario)
      for _, edit other in @scenarios {
        if other.parent == call.scenario { other.parent = gone.parent }
      }

      [:ok(Done { id })]
    }
  }
}

fn Model.get(self, name: Name) -> Scenario {
  @scenarios.get(name) else fail Code { code: "not_found" }
}

fn changed(take parts: Description, changes: [Change]) -> Description {
  for change in changes {
    match change {
      :open("door") | :close("door") => parts.openings[0].is_open = change is :open(_)
      :start("exhaust") | :stop("exhaust") => parts.fans[2].is_running = change is :start(_)
      :add_room(room) => parts.rooms.push(room)
      else => fail Code { code: "not_found" }
    }
  }

  if Set.of(parts.rooms).size < parts.rooms.size { fail Code { code: "invalid" } }
  parts
}

fn Model.source_for(self, name: Name) -> Name? {
  var line: List<Name> = [name]
  while @scenarios[line[line.size - 1]].parent is some(parent) { line.push(parent) }
  if @scenarios[name].kept?.revision != @scenarios[name].revision { line = line[1..] + [name] }
  line.first_where(each => @scenarios[each].kept is not none)
}

fn Model.start_for(self, name: Name) -> List<Room> {
  if @source_for(name) is some(source) { @scenarios[source].kept?.rooms else [] } else { [] }
}

fn study_replies(call: Study, scenario: Scenario, start: List<Room>) -> List<Reply> {
  Study { id, tolerance, max_iterations, .. } = call
  cases = match call.cases {
    some(listed) => listed.map(case => {
      ("{case.name}", case.changes.decode<List<Change>>() catch _ { panic("it was drawn") })
    })
    none => plain_default_cases(scenario.parts)
  }

  if call.cases is not none {
    for (_, changes) in cases { _ = changed(scenario.parts, changes) }
  }

  building = Building(scenario.parts) catch _ { panic("it's the suite") }
  plain =
    plain_study(Problem { building, start: Frozen.of(start), tolerance, max_iterations }, cases)
  plain.cases.map(case => Reply.case(CaseEnded { id, report: Flat(case) })) + [
    Reply.study(Studied {
      id,
      scenario: call.scenario,
      revision: scenario.revision,
      verdict: plain.verdict,
      counts: plain.counts,
      worst: plain.worst,
    }),
  ]
}

// Returns true if this is the right reply for an unfinished job to send next.
pub fn Model.accepts_news(edit self, reply: Reply) -> Bool {
  for id, due in copy @studies {
    if without_message(reply) != due[0] { continue }
    if due.size == 1 { @studies.swap_remove(id) } else { @studies[id] = due[1..] }
    return true
  }

  if reply is :progress(progress) {
    edit running = @solves.get(progress.id) else return false
    if progress.iteration != running.progress_count { return false }
    running.progress_count += 1
    return progress.iteration > 0 or (progress.imbalance - running.first_imbalance()).abs() < 1e-8
  }

  :result(solved) = reply else return false
  running = @solves.swap_remove(solved.id) else return false
  if solved.report.value.solution is some(found) {
    for _, edit scenario in @scenarios {
      if scenario.revision == running.scenario.revision {
        scenario.kept = Kept { revision: scenario.revision, rooms: found.rooms }
      }
    }
  }

  running.is_answered_by(solved)
}

// This shows which pressures a solve really began with.
fn Running.first_imbalance(self) -> F64 {
  parts = @scenario.parts
  pressures =
    parts.rooms.map(name => @start.first_where(room => room.name == name)?.pressure else 0.0)
  [door, lobby, window, corridor_supply, lab_supply, exhaust] =
    plain_flows(parts, pressures) else panic("it's the suite")
  (corridor_supply - door - lobby).abs() + (door + window + lab_supply - exhaust).abs()
}

fn Running.is_answered_by(self, solved: Solved) -> Bool {
  (parts, report) = (@scenario.parts, solved.report.value)
  is_labeled = solved.scenario == @call.scenario
    and solved.revision == @scenario.revision
    and solved.started_from == @started_from
    and solved.iterations == @progress_count - 1
  if not is_labeled or solved.iterations > @call.max_iterations { return false }

  // The suite always converges within the default limit, and passes just when its exhaust runs.
  found = report.solution
    else return report.verdict is :not_converged
      and solved.iterations == @call.max_iterations
      and solved.iterations < 50

  flows = plain_flows(parts, found.rooms.map(room => room.pressure))
  found.tolerance == @call.tolerance
    and report.weak == []
    and report.imbalance <= F64(@call.tolerance)
    and found.rooms.map(room => room.name) == parts.rooms
    and (every i in 0..flows.size { (F64(found.flows[i].rate) - flows[i]).abs() < 1e-8 })
    and if parts.fans[2].is_running {
      report.verdict is :passed
    } else {
      report.reversed == ["door"]
    }
}

// The laws as README.md gives them.
pub fn plain_flows(parts: Description, pressures: [F64]) -> List<F64> {
  var at = Map.of_pairs([("outside", 0.0)]), flows = List<F64>()
  for i, room in parts.rooms { at[room] = pressures[i] }
  for opening in parts.openings {
    drop = at[opening.from] - at[opening.to]
    (coefficient, exponent): (F64, F64) = if opening.is_open {
      (opening.open_coefficient else panic("it's a door"), 0.5)
    } else {
      (opening.coefficient, opening.exponent)
    }

    size = if drop.abs() < 1e-6 {
      coefficient * 1e-6.pow(exponent) * drop.abs() / 1e-6
    } else {
      coefficient * drop.abs().pow(exponent)
    }

    flows.push(if drop < 0.0 { -size } else { size })
  }

  for fan in parts.fans {
    rise = at[fan.to] - at[fan.from]
    loss = if fan.stall_pressure is some(stall) { fan.flow * rise / stall } else { 0.0 }
    flows.push(if fan.is_running { fan.flow - loss } else { 0.0 })
  }

  flows
}
