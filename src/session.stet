// Carries out one connection's requests, and turns its jobs' news into replies. Nothing waits.
import format { Flat }
import ./building { Building, Name }
import ./cases { Cases }
import ./jobs { Job, JobKind, Jobs, News, Ticket }
import ./memory
import ./protocol {
  CallId, CaseEnded, Create, Described, Done, Edit, Fork, Progress, Reply, Request, Solve, Solved,
  Studied, Study,
}
import ./refusal { Refusal }
import ./solution { Room, Tolerance }
import ./solve { IterationLimit, Outcome, Problem }
import ./workspace { LastSolution, Scenario, Workspace }

const max_unfinished_jobs = 100

// The call that a job has yet to answer. It's about the scenario as that was when the call came.
data Unfinished { id: CallId, scenario: Name, revision: Int, started_from: Name? }

pub type Session {
  workspace: Workspace = Workspace(),
  unfinished: Map<Ticket, Unfinished> = Map(),
  last_ticket: Ticket = 0,
}
  // A job's revision stays that of the building it was given, whatever happens while it runs.
  claim every _, call in @unfinished { call.revision <= @workspace.last_revision }
  claim every pub method { workspace.keeps_revisions(old @workspace, @workspace) }

  // No ticket is used twice, and no two unfinished jobs have the same id.
  claim every ticket, _ in @unfinished { ticket <= @last_ticket }
  claim every pub method { @last_ticket >= old @last_ticket }
  claim every ticket, call in @unfinished {
    every other_ticket, other in @unfinished { other.id != call.id or other_ticket == ticket }
  }

pub fn Session.new() -> Session { Session {} }

pub fn Session.has_scenarios(self) -> Bool { not @workspace.scenarios.is_empty() }
pub fn Session.has_unfinished_jobs(self) -> Bool { not @unfinished.is_empty() }
pub fn Session.has_ever_had_a_job(self) -> Bool { @last_ticket > 0 }

// Returns the replies that can be sent at once.
pub fn Session.respond(edit self, id: CallId, take request: Request) -> List<Reply> fails Refusal {
  // A request that is refused changes nothing.
  claim if fails {
    identical(self, old self) and Jobs.submit never called and Jobs.cancel never called
  }

  // A request that adds no data is refused only for its id, or if what it names isn't there.
  spec is_id_free = every _, call in old @unfinished { call.id != id }
  claim if not is_id_free { fails :exists(_) }
  claim if is_id_free {
    match old request {
      :describe(call) | :release(call) => succeeds == (old @workspace).scenarios.has(call.scenario)
      :cancel(call) => succeeds == any _, other in old @unfinished { other.id == call.solve }
      :create(_) | :fork(_) | :change(_) | :solve(_) | :study(_) => true
    }
  }

  // One that's accepted does what it asks for, and nothing else.
  claim if succeeds { has_right_scenarios(old request, old @workspace, @workspace) }
  claim if succeeds { has_right_jobs(id, old request, old self, self) }
  claim if succeeds { has_right_replies(id, old request, @workspace, result) }

  // A solve or a study becomes one job, with the client's building, cases, tolerance and limit on
  // iterations.
  claim before Jobs.submit(job) {
    is_job_for(old request, old @workspace, job) and job.ticket == old @last_ticket + 1
  }

  claim if succeeds and old request is :solve(_) | :study(_) { Jobs.submit.calls.size == 1 }

  // A cancel stops the job that it names.
  claim before Jobs.cancel(ticket) {
    old request is :cancel(call) and (old @unfinished).get(ticket)?.id == call.solve
  }

  claim if succeeds and old request is :cancel(_) { Jobs.cancel called }
  claim never uses Jobs except [Jobs.submit, Jobs.cancel, Jobs.bytes_set_aside]

  if @ticket_of(id) is not none { fail Refusal.exists("an unfinished solve has the id {id}") }
  memory.check_request(request)

  match take request {
    :create(call) => {
      revision = @workspace.create(call.scenario, Building(call.building))
      [:ok(Done { id, revision })]
    }
    :fork(call) => {
      revision = @workspace.fork(call.scenario, call.parent, call.changes)
      [:ok(Done { id, revision })]
    }
    :change(call) => {
      revision = @workspace.change(call.scenario, call.changes)
      [:ok(Done { id, revision })]
    }
    :solve(call) => {
      @begin_job(id, :solve, call.scenario, call.tolerance, call.max_iterations)
      []
    }
    :study(call) => {
      @begin_job(id, :study(Cases(call.cases)), call.scenario, call.tolerance, call.max_iterations)
      []
    }
    :cancel(call) => {
      @cancel(call.solve)
      [protocol.refused(call.solve, :canceled("call {id} canceled it")), :ok(Done { id })]
    }
    :describe(call) => [@describe(id, call.scenario)]
    :release(call) => {
      @workspace.release(call.scenario)
      [:ok(Done { id })]
    }
  }
}

fn Session.ticket_of(self, id: CallId) -> Ticket? {
  claim match result {
    some(ticket) => @unfinished.get(ticket)?.id == id
    none => every _, call in @unfinished { call.id != id }
  }

  for ticket, call in @unfinished {
    if call.id == id { return ticket }
  }

  none
}

fn Session.describe(self, id: CallId, name: Name) -> Reply {
  scenario = @workspace.get(name)
  :scenario(Described {
    id,
    scenario: name,
    revision: scenario.revision,
    parent: scenario.parent,
    building: scenario.building.parts.value,
  })
}

fn Session.begin_job(
  edit self,
  id: CallId,
  take kind: JobKind,
  name: Name,
  tolerance: Tolerance,
  max_iterations: IterationLimit,
) {
  proved require every _, other in @unfinished { other.id != id }

  scenario = @workspace.get(name)
  start = @workspace.start_for(name)
  if @unfinished.size >= max_unfinished_jobs {
    fail Refusal.busy("a connection has at most {max_unfinished_jobs} unfinished solves")
  }

  @last_ticket += 1
  @unfinished[@last_ticket] = Unfinished {
    id,
    scenario: name,
    revision: scenario.revision,
    started_from: start?.scenario,
  }

  problem = Problem { building: scenario.building, start: start?.rooms, tolerance, max_iterations }
  Jobs.submit(Job { ticket: @last_ticket, kind, problem })
}

fn Session.cancel(edit self, id: CallId) {
  ticket = @ticket_of(id) else fail Refusal.not_found("no unfinished solve has the id {id}")
  @unfinished.swap_remove(ticket)
  Jobs.cancel(ticket)
}

pub fn Session.hear(edit self, ticket: Ticket, take news: News) -> Reply {
  spec asked = (old @unfinished).get(ticket)

  // The news goes, unaltered, to its own job's call, under the revision that was solved.
  claim asked is some(call) and is_reply_for(call, old news, result)

  // A solution is kept only by the scenario that was solved, and only if that hasn't changed since.
  claim asked is some(call)
    and if old news is :finished(outcome)
        and outcome.report.solution is some(found)
        and (old @workspace).scenarios.get(call.scenario)?.revision == call.revision {
          is_solution_kept(call, found.rooms, old @workspace, @workspace)
        } else {
          identical(@workspace, old @workspace)
        }

  // Anything but progress or a case ends this job, and no other.
  claim @unfinished.get(ticket) == if old news is :progress(_, _) | :case(_) { asked } else { none }
  claim keeps_jobs_other_than(ticket, old self, self)

  call = copy @unfinished[ticket]
  if news.is_ending() { @unfinished.swap_remove(ticket) }
  match take news {
    :progress(iteration, imbalance) => :progress(Progress { id: call.id, iteration, imbalance })
    :finished(outcome) => @finish(call, outcome)
    :case(report) => :case(CaseEnded { id: call.id, report: Flat(report) })
    :studied(summary) => :study(Studied {
      id: call.id,
      scenario: call.scenario,
      revision: call.revision,
      verdict: summary.verdict(),
      counts: summary.counts,
      worst: summary.worst.values(),
    })
    :refused(refusal) => protocol.refused(call.id, refusal)
    :stopped(reason) => protocol.refused(call.id, :stopped("the solve was stopped: {reason}"))
  }
}

fn Session.finish(edit self, call: Unfinished, take outcome: Outcome) -> Reply {
  Unfinished { id, scenario, revision, started_from } = call
  Outcome { iterations, report } = take outcome
  if report.solution is some(found) {
    @workspace.keep_solution(scenario, LastSolution { revision, rooms: Frozen.of(found.rooms) })
  }

  :result(Solved { id, scenario, revision, started_from, iterations, report: Flat(report) })
}

// The rest of this file defines the terms that the claims above use.

spec fn has_right_scenarios(request: Request, before: Workspace, after: Workspace) -> Bool {
  match request {
    :create(call) => workspace.is_created(call.scenario, call.building, before, after)
    :fork(call) => workspace.is_forked(call.scenario, call.parent, call.changes, before, after)
    :change(call) => workspace.is_changed(call.scenario, call.changes, before, after)
    :release(call) => workspace.is_released(call.scenario, before, after)
    :solve(_) | :study(_) | :cancel(_) | :describe(_) => identical(after, before)
  }
}

spec fn has_right_jobs(id: CallId, request: Request, before: Session, after: Session) -> Bool {
  match request {
    :solve(Solve { scenario, .. }) | :study(Study { scenario, .. }) => after.last_ticket
        == before.last_ticket + 1
      and keeps_jobs_other_than(after.last_ticket, before, after)
      and after.unfinished.get(after.last_ticket) is some(added)
      and added.id == id
      and added.scenario == scenario
      and added.revision == before.workspace.scenarios.get(scenario)?.revision
    :cancel(call) => every ticket: Ticket {
      was = before.unfinished.get(ticket)
      after.unfinished.get(ticket) == if was?.id == call.solve { none } else { was }
    }
    :create(_) | :fork(_) | :change(_) | :release(_) | :describe(_) =>
      identical(after.unfinished, before.unfinished)
  }
}

spec fn keeps_jobs_other_than(ticket: Ticket, before: Session, after: Session) -> Bool {
  every other: Ticket {
    other == ticket or after.unfinished.get(other) == before.unfinished.get(other)
  }
}

spec fn has_right_replies(
  id: CallId,
  request: Request,
  after: Workspace,
  replies: [Reply],
) -> Bool {
  match request {
    :create(Create { scenario, .. })
        | :fork(Fork { scenario, .. })
        | :change(Edit { scenario, .. }) => {
      replies is [:ok(done)]
        and done.id == id
        and done.revision == after.scenarios.get(scenario)?.revision
    }
    :solve(_) | :study(_) => replies.is_empty()
    :cancel(call) =>
      replies is [:error(ending), :ok(done)] and ending.id == call.solve and done.id == id
    :describe(call) => replies is [:scenario(shown)]
      and after.scenarios.get(call.scenario) is some(scenario)
      and shown.id == id
      and shown.scenario == call.scenario
      and shown.revision == scenario.revision
      and shown.parent == scenario.parent
      and identical(shown.building, scenario.building.parts.value)
    :release(_) => replies is [:ok(done)] and done.id == id
  }
}

spec fn is_job_for(request: Request, before: Workspace, job: Job) -> Bool {
  is_kind_for(request, job.kind) and is_problem_for(request, before, job.problem)
}

spec fn is_kind_for(request: Request, kind: JobKind) -> Bool {
  match request {
    :solve(_) => kind is :solve
    :study(call) => match call.cases {
      some(given) => kind is :study(:listed(listed)) and identical(listed, given)
      none => kind is :study(:defaults)
    }
    else => false
  }
}

spec fn is_problem_for(request: Request, before: Workspace, problem: Problem) -> Bool {
  match request {
    :solve(Solve { scenario, tolerance, max_iterations, .. })
        | :study(Study { scenario, tolerance, max_iterations, .. }) => {
      before.scenarios.get(scenario) is some(asked)
        and identical(problem.building, asked.building)
        and problem.tolerance == tolerance
        and problem.max_iterations == max_iterations
    }
    else => false
  }
}

spec fn is_reply_for(call: Unfinished, news: News, reply: Reply) -> Bool {
  match news {
    :progress(iteration, imbalance) =>
      identical(reply, :progress(Progress { id: call.id, iteration, imbalance }))
    :finished(outcome) => reply is :result(solved)
      and solved.id == call.id
      and solved.scenario == call.scenario
      and solved.revision == call.revision
      and solved.started_from == call.started_from
      and solved.iterations == outcome.iterations
      and identical(solved.report.value, outcome.report)
    :case(report) =>
      reply is :case(ended) and ended.id == call.id and identical(ended.report.value, report)
    :studied(summary) => reply is :study(studied)
      and studied.id == call.id
      and studied.scenario == call.scenario
      and studied.revision == call.revision
      and studied.verdict == summary.verdict()
      and studied.counts == summary.counts
      and identical(studied.worst, summary.worst.values())
    :refused(_) | :stopped(_) => reply is :error(ending) and ending.id == call.id
  }
}

spec fn is_solution_kept(
  call: Unfinished,
  rooms: List<Room>,
  before: Workspace,
  after: Workspace,
) -> Bool {
  workspace.differs_only_in(call.scenario, before, after)
    and before.scenarios.get(call.scenario) is some(was)
    and after.scenarios.get(call.scenario) is some(now)
    and identical(now, Scenario { ..was, solved: now.solved })
    and now.solved is some(solved)
    and solved.revision == call.revision
    and identical(solved.rooms.value, rooms)
}
