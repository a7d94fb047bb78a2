// Carries out one connection's requests, and turns its solves' news into replies. Nothing waits.
import format { Flat }
import server/config
import ./building { Building, Name }
import ./jobs { Job, Jobs, News, Ticket }
import ./protocol { CallId, Described, Done, Progress, Reply, Request, Solve, Solved }
import ./refusal { Refusal }
import ./solve { Outcome, Problem }
import ./workspace { LastSolution, Workspace }

pub const max_unfinished = 100

// A solve is of its scenario as that was when it was asked for.
data Unfinished { id: CallId, scenario: Name, revision: Int, started_from: Name? }

pub type Session {
  workspace: Workspace = Workspace(),
  unfinished: Map<Ticket, Unfinished> = Map(),
  last_ticket: Ticket = 0,
}

pub fn Session.new() -> Session { Session {} }

pub fn Session.is_empty(self) -> Bool { @workspace.scenarios.is_empty() and not @is_solving() }
pub fn Session.is_solving(self) -> Bool { not @unfinished.is_empty() }

// Returns the replies that can be sent at once.
pub fn Session.respond(edit self, id: CallId, take request: Request) -> List<Reply> fails Refusal {
  if @ticket_of(id) is not none { fail Refusal.exists("an unfinished solve has the id {id}") }
  if request is :create(_) | :fork(_) | :change(_) | :solve(_)
      and not config.has_memory_for_growth() {
    fail Refusal.full("the server is short of memory")
  }

  match take request {
    :create(call) => {
      revision = @workspace.create(call.scenario, Building(call.building))
      [:ok(Done { id, revision })]
    }
    :fork(call) => {
      revision = @workspace.fork(call.scenario, call.parent, call.changes)
      [:ok(Done { id, revision })]
    }
    :change(call) => {
      revision = @workspace.change(call.scenario, call.changes)
      [:ok(Done { id, revision })]
    }
    :solve(call) => {
      @begin_solve(call)
      []
    }
    :cancel(call) => {
      @cancel(call.solve)
      [protocol.refused(call.solve, :canceled("call {id} canceled it")), :ok(Done { id })]
    }
    :describe(call) => [@describe(id, call.scenario)]
    :release(call) => {
      @workspace.release(call.scenario)
      [:ok(Done { id })]
    }
  }
}

fn Session.ticket_of(self, id: CallId) -> Ticket? {
  for ticket, call in @unfinished {
    if call.id == id { return ticket }
  }

  none
}

fn Session.describe(self, id: CallId, name: Name) -> Reply {
  scenario = @workspace.get(name)
  :scenario(Described {
    id,
    scenario: name,
    revision: scenario.revision,
    parent: scenario.parent,
    building: scenario.building.parts.value,
  })
}

fn Session.begin_solve(edit self, call: Solve) {
  Solve { id, scenario: name, tolerance, max_iterations } = call
  scenario = @workspace.get(name)
  start = @workspace.start_for(name)
  if @unfinished.size >= max_unfinished {
    fail Refusal.busy("a connection has at most {max_unfinished} unfinished solves")
  }

  @last_ticket += 1
  @unfinished[@last_ticket] = Unfinished {
    id,
    scenario: name,
    revision: scenario.revision,
    started_from: start?.scenario,
  }

  problem = Problem { building: scenario.building, start: start?.rooms, tolerance, max_iterations }
  Jobs.submit(Job { ticket: @last_ticket, problem })
}

fn Session.cancel(edit self, id: CallId) {
  ticket = @ticket_of(id) else fail Refusal.not_found("no unfinished solve has the id {id}")
  @unfinished.swap_remove(ticket)
  Jobs.cancel(ticket)
}

pub fn Session.hear(edit self, ticket: Ticket, take news: News) -> Reply {
  call = copy @unfinished[ticket]
  if news is not :progress(_, _) { @unfinished.swap_remove(ticket) }
  match take news {
    :progress(iteration, imbalance) => :progress(Progress { id: call.id, iteration, imbalance })
    :finished(outcome) => @finish(call, outcome)
    :stopped(reason) => protocol.refused(call.id, :stopped("the solve was stopped: {reason}"))
  }
}

fn Session.finish(edit self, call: Unfinished, take outcome: Outcome) -> Reply {
  Unfinished { id, scenario, revision, started_from } = call
  Outcome { iterations, imbalance, report } = take outcome
  if report.solution is some(found) {
    @workspace.keep_solution(scenario, LastSolution { revision, rooms: Frozen.of(found.rooms) })
  }

  :result(Solved {
    id,
    scenario,
    revision,
    started_from,
    iterations,
    imbalance,
    report: Flat(report),
  })
}
