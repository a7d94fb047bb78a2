// Here nothing runs a job until the test does, so it can act while one is unfinished.
import random
import ./building { MinDrop, Opening }
import ./jobs { Board }
import ./model { draw_request, handles, Model, without_message }
import ./protocol { Cancel, Create, Edit, Refused, Target }
import ./samples { suite }
import ./solution { Solution }
import ./study { study }
import ./summary { Worst }

with Jobs = Board()

const ample_bytes = 1 << 30

fn with_base() -> Session {
  var session = Session()
  _ = session.respond(0, :create(Create { id: 0, scenario: "base", building: suite() }))
  session
}

fn Session.ask_to_solve(edit self, id: CallId) {
  replies = @respond(id, :solve(Solve { id, scenario: "base" }))
  expect replies.is_empty()
}

fn Session.run_next_job(edit self) -> Solved {
  job = Jobs.next_job(ample_bytes) else panic("there's no job")
  outcome = solve.solve(job.problem, (_, _) => {}) else panic("it wasn't canceled")
  :result(solved) = @hear(job.ticket, :finished(outcome)) else panic("there's no result")
  solved
}

test "a solve that a change overtakes names the old revision, and its solution isn't kept" {
  var session = with_base()
  session.ask_to_solve(1)
  _ = session.respond(2, :change(Edit { id: 2, scenario: "base", changes: [:stop("exhaust")] }))
  expect session.run_next_job().revision == 1
  expect session.workspace.start_for("base") is none
}

test "a solve outlives its handle, and leaves the next user of that name alone" {
  var session = with_base()
  session.ask_to_solve(1)
  _ = session.respond(2, :release(Target { id: 2, scenario: "base" }))
  _ = session.respond(3, :create(Create { id: 3, scenario: "base", building: suite() }))
  expect session.run_next_job().revision == 1
  expect session.workspace.start_for("base") is none
}

test "an id and a place are taken until the solve ends" {
  var session = with_base()
  for id in 0..100 { session.ask_to_solve(id) }
  expect session.ask_to_solve(0) fails :exists(_)
  expect session.ask_to_solve(100) fails :busy(_)

  _ = session.run_next_job()
  session.ask_to_solve(0)
}

test "a study takes one place among the unfinished jobs" {
  var session = with_base()
  for id in 0..99 { session.ask_to_solve(id) }
  expect session.respond(99, :study(Study { id: 99, scenario: "base" })) == []
  expect session.ask_to_solve(100) fails :busy(_)
  expect session.respond(100, :study(Study { id: 100, scenario: "base" })) fails :busy(_)
}

test "a solve that's stopped ends with an error" {
  var session = with_base()
  session.ask_to_solve(1)
  job = Jobs.next_job(ample_bytes) else panic("there's no job")
  expect session.hear(job.ticket, :stopped("memory"))
    is :error(Refused { id: 1, code: "stopped", .. })
  expect not session.has_unfinished_jobs()
}

test "a canceled solve is never heard from again, even if its id is used for another" {
  var session = with_base()
  session.ask_to_solve(1)
  job = Jobs.next_job(ample_bytes) else panic("there's no job")
  Jobs.post(job.ticket, :progress(0, 310.0))
  expect session.respond(2, :cancel(Cancel { id: 2, solve: 1 }))
    is [:error(Refused { id: 1, code: "canceled", .. }), :ok(Done { id: 2, .. })]
  expect session.respond(3, :cancel(Cancel { id: 3, solve: 1 })) fails :not_found(_)

  session.ask_to_solve(1)
  Jobs.post(job.ticket, :progress(1, 20.0))
  expect not Jobs.has_news()
  expect session.run_next_job().id == 1
}

test "no solve starts while news is waiting to be sent" {
  var session = with_base()
  for id in [1, 2] { session.ask_to_solve(id) }
  job = Jobs.next_job(ample_bytes) else panic("there's no job")
  Jobs.post(job.ticket, :progress(0, 310.0))
  expect Jobs.next_job(ample_bytes) is none

  _ = Jobs.next_news()
  expect session.run_next_job().id == 2
}

fn Session.expect_as_modeled(edit self, edit plain: Model, id: CallId, request: Request) {
  replies = @respond(id, request) catch e { [protocol.refused(id, e)] }
  expected = plain.respond(id, request)
  expect replies.map(without_message) == expected
}

// A job that has begun, with the news that it has yet to post.
data Begun { ticket: Ticket, news: List<News> }

fn begin(job: Job) -> Begun {
  var news = List<News>()
  ending = work_on(job, edit news) catch e { News.refused(e) }
  news.push(ending else panic("it wasn't canceled"))
  Begun { ticket: job.ticket, news }
}

fn work_on(job: Job, edit news: List<News>) -> News? {
  problem = job.problem
  match job.kind {
    :solve => :finished(try solve.solve(problem, (step, gap) => news.push(:progress(step, gap))))
    :study(cases) => :studied(try study(problem, cases, case => news.push(:case(case))))
  }
}

// Begins a job, has one post its next news, or hears some. A job posts even after it's canceled.
fn Session.advance(edit self, edit plain: Model, edit begun: List<Begun>, edit rng: random.Rng) {
  match rng.below(3) {
    0 => if Jobs.next_job(ample_bytes) is some(job) { begun.push(begin(job)) }
    1 => if not begun.is_empty() {
      edit job = begun[rng.below(begun.size)]
      Jobs.post(job.ticket, job.news.remove(0))
    }
    else => if Jobs.next_news() is some((ticket, news)) {
      reply = @hear(ticket, news)
      expect plain.accepts_news(reply)
    }
  }

  begun.retain(job => not job.news.is_empty())
}

test "any sequence of requests and news gets the replies of a plain model" (seed: u32) {
  var rng = random.new(seed), session = Session(), plain = Model(), begun = List<Begun>()
  for _ in 0..100 {
    (id, request) = draw_request(edit rng)
    session.expect_as_modeled(edit plain, id, request)
    for _ in 0..rng.below(8) { session.advance(edit plain, edit begun, edit rng) }
    for scenario in handles {
      session.expect_as_modeled(edit plain, -1, :describe(Target { id: -1, scenario }))
    }

    expect session.has_unfinished_jobs() == plain.has_unfinished_jobs()
  }

  // Every job that wasn't canceled comes to an end.
  for _ in 0..2_000 { session.advance(edit plain, edit begun, edit rng) }
  expect not plain.has_unfinished_jobs() and not session.has_unfinished_jobs()
}

type Airflow = of_solve(Solution?) | of_study(List<Worst>)

// Carries out a request, with all of its job if it has one, and returns the pressures and flows.
fn Session.airflow_after(edit self, id: CallId, request: Request) -> Airflow? {
  _ = @respond(id, request) catch _ { return none }
  job = begin(try Jobs.next_job(ample_bytes))
  match @hear(job.ticket, try job.news.last()) {
    :result(solved) => :of_solve(solved.report.value.solution)
    :study(studied) => :of_study(studied.worst)
    else => none
  }
}

test "min_drops that are set between any requests move no later pressure or flow" (seed: u32) {
  var rng = random.new(seed), plain = Session(), strict = Session()
  min_drops: List<MinDrop?> = [none, 2.5, 30.0]
  for _ in 0..100 {
    (id, request) = draw_request(edit rng)
    expected = plain.airflow_after(id, request)
    expect strict.airflow_after(id, request) == expected

    scenario = handles[rng.below(handles.size)]
    parts = strict.workspace.scenarios.get(scenario)?.building.parts else continue
    door = Opening { ..parts.openings[0], min_drop: min_drops[rng.below(3)] }
    _ = strict.respond(id, :change(Edit { id, scenario, changes: [:put_opening(door)] }))
  }
}
