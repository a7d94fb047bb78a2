// Here nothing runs a job until the test does, so it can act while a solve is unfinished.
import ./jobs { Board }
import ./protocol { Cancel, Create, Edit, Refused, Target }
import ./samples { suite }

with Jobs = Board()

fn with_base() -> Session {
  var session = Session()
  _ = session.respond(0, :create(Create { id: 0, scenario: "base", building: suite() }))
  session
}

fn Session.ask_to_solve(edit self, id: CallId) {
  replies = @respond(id, :solve(Solve { id, scenario: "base" }))
  expect replies.is_empty()
}

fn Session.run_next_job(edit self) -> Solved {
  job = Jobs.next_job() else panic("there's no job")
  outcome = solve.solve(job.problem, (_, _) => {}) else panic("it wasn't canceled")
  :result(solved) = @hear(job.ticket, :finished(outcome)) else panic("there's no result")
  solved
}

test "a solve that a change overtakes names the old revision, and its solution isn't kept" {
  var session = with_base()
  session.ask_to_solve(1)
  _ = session.respond(2, :change(Edit { id: 2, scenario: "base", changes: [:stop("exhaust")] }))
  expect session.run_next_job().revision == 1
  expect session.workspace.start_for("base") is none
}

test "a solve outlives its handle, and leaves the next user of that name alone" {
  var session = with_base()
  session.ask_to_solve(1)
  _ = session.respond(2, :release(Target { id: 2, scenario: "base" }))
  _ = session.respond(3, :create(Create { id: 3, scenario: "base", building: suite() }))
  expect session.run_next_job().revision == 1
  expect session.workspace.start_for("base") is none
}

test "an id and a place are taken until the solve ends" {
  var session = with_base()
  for id in 0..max_unfinished { session.ask_to_solve(id) }
  expect session.ask_to_solve(0) fails :exists(_)
  expect session.ask_to_solve(max_unfinished) fails :busy(_)

  _ = session.run_next_job()
  session.ask_to_solve(0)
}

test "a solve that's stopped ends with an error" {
  var session = with_base()
  session.ask_to_solve(1)
  job = Jobs.next_job() else panic("there's no job")
  expect session.hear(job.ticket, :stopped("memory"))
    is :error(Refused { id: 1, code: "stopped", .. })
  expect not session.is_solving()
}

test "a canceled solve is never heard from again, even if its id is used for another" {
  var session = with_base()
  session.ask_to_solve(1)
  job = Jobs.next_job() else panic("there's no job")
  Jobs.post(job.ticket, :progress(0, 310.0))
  expect session.respond(2, :cancel(Cancel { id: 2, solve: 1 }))
    is [:error(Refused { id: 1, code: "canceled", .. }), :ok(Done { id: 2, .. })]
  expect session.respond(3, :cancel(Cancel { id: 3, solve: 1 })) fails :not_found(_)

  session.ask_to_solve(1)
  Jobs.post(job.ticket, :progress(1, 20.0))
  expect not Jobs.has_news()
  expect session.run_next_job().id == 1
}

test "no solve starts while news is waiting to be sent" {
  var session = with_base()
  for id in [1, 2] { session.ask_to_solve(id) }
  job = Jobs.next_job() else panic("there's no job")
  Jobs.post(job.ticket, :progress(0, 310.0))
  expect Jobs.next_job() is none

  _ = Jobs.next_news()
  expect session.run_next_job().id == 2
}
