// A job is a solve or a study. Each runs in a task of its own, which takes it from a board and
// posts its news there, so only the connection's task touches the scenarios or the socket.
import tasks
import ./cases { Cases }
import ./memory
import ./refusal { Refusal }
import ./solve { answers, Outcome, Problem, solve }
import ./study { CaseReport, study }
import ./summary { Summary }

const max_running = 8  // The others wait their turn.

pub type Ticket = distinct Int

pub type JobKind = solve | study(Cases)

pub data Job { ticket: Ticket, kind: JobKind, problem: Problem }

// A solve posts its progress and a study its cases, and then either posts one ending.
pub type News =
  | progress(iteration: Int, imbalance: F64)
  | finished(Outcome)
  | case(CaseReport)
  | studied(Summary)
  | refused(Refusal)  // A study has a case whose changes can't be made.
  | stopped(reason: Text)

pub fn News.is_ending(self) -> Bool { self is not :progress(_, _) | :case(_) }

pub shared port Jobs = Board {
  submit,
  cancel,
  is_wanted,
  next_job,
  post,
  next_news,
  has_news,
  has_news_of,
  bytes_set_aside,
  notify,
}

// Both queues are bounded by the session's limit on unfinished jobs.
pub type Board {
  changed: tasks.Notify,
  wanted: Set<Ticket> = Set(),  // The jobs that have neither ended nor been canceled.
  waiting: List<Job> = [],
  news: Deque<(Ticket, News)> = Deque(),
  set_aside: Map<Ticket, Int> = Map(),  // The bytes of memory for each study that's running.
}

pub fn Board.new() -> Board { Board { changed: tasks.Notify.new() } }

pub fn Board.submit(edit self, take job: Job) {
  claim identical(@waiting, old @waiting + [old job])
  claim identical(@news, old @news) and @is_wanted((old job).ticket)

  @wanted.add(job.ticket)
  @waiting.push(job)
  @changed.wake_all()
}

// No more of the job's news comes out after this, even if it has already been posted.
pub fn Board.cancel(edit self, ticket: Ticket) {
  claim every other: Ticket {
    @is_wanted(other) == (other != ticket and (old self).is_wanted(other))
  }

  claim identical(@waiting, (old @waiting).filter(job => job.ticket != ticket))
  claim identical(@news.items(), (old @news).items().filter(item => item.0 != ticket))

  @wanted.swap_remove(ticket)
  @set_aside.swap_remove(ticket)
  @waiting.retain(job => job.ticket != ticket)
  @news.retain(item => item.0 != ticket)
  @changed.wake_all()
}

pub fn Board.post(edit self, ticket: Ticket, take news: News) {
  claim if (old self).is_wanted(ticket) {
    identical(@news.items(), (old @news).items() + [(ticket, old news)])
  } else {
    identical(self, old self)
  }

  // Nothing follows a job's ending.
  claim if old news is not :progress(_, _) | :case(_) { not @is_wanted(ticket) }

  if not @is_wanted(ticket) { return }
  if news.is_ending() {
    @wanted.swap_remove(ticket)
    @set_aside.swap_remove(ticket)
  }

  @news.push_back((ticket, news))
  @changed.wake_all()
}

// No job starts while there's news to send, so results don't pile up for a client that isn't
// reading. Cases don't count, since a study has only one here at a time, and may always have one.
pub fn Board.next_job(edit self, bytes_left: Int) -> Job? {
  // It's the first job that there's memory for, and the others stay in line.
  claim if result is some(job) {
    line = old @waiting
    set_aside = (old self).bytes_set_aside()
    line.find_where(each => memory.can_start(each, set_aside, bytes_left)) is some(at)
      and identical(job, line[at])
      and identical(@waiting, line[..at] + line[at + 1..])
  }

  if @news.any(item => item.1 is not :case(_)) { return none }
  set_aside = @bytes_set_aside()
  at = try @waiting.find_where(each => memory.can_start(each, set_aside, bytes_left))
  job = @waiting.remove(at)
  if job.kind is :study(_) {
    @set_aside[job.ticket] = memory.bytes_to_study(job.problem.building)
  }

  job
}

pub fn Board.next_news(edit self) -> (Ticket, News)? {
  claim if result is some(item) { identical((old @news).items(), [item] + @news.items()) }

  next = try @news.pop_front()
  if next.1 is :case(_) or not @waiting.is_empty() { @changed.wake_all() }
  next
}

pub fn Board.is_wanted(self, ticket: Ticket) -> Bool { @wanted.has(ticket) }
pub fn Board.has_news(self) -> Bool { not @news.is_empty() }
pub fn Board.has_news_of(self, ticket: Ticket) -> Bool { @news.any(item => item.0 == ticket) }
pub fn Board.bytes_set_aside(self) -> Int { @set_aside.values().sum() }
pub fn Board.notify(self) -> tasks.Notify { @changed }

// Works on the jobs that are submitted, until it's canceled.
pub fn work() {
  tasks.workers(
    max_tasks: max_running,
    () => Jobs.notify().wait_for_item(() => Jobs.next_job(memory.bytes_left_for_jobs())),
    job => tasks.isolated(() => run(job)) catch stop {
      Jobs.post(job.ticket, :stopped("{stop.reason}"))
    },
  )
}

fn run(job: Job) {
  // It posts only under its own ticket, and the outcome that it posts is for its own problem.
  claim before Jobs.post(posted, news) {
    posted == job.ticket and if news is :finished(ended) { answers(ended, job.problem) }
  }

  // Only a solve posts an outcome, so a study gives the session no solution to keep.
  claim before Jobs.post(_, news) {
    if news is :finished(_) { job.kind is :solve }
  }

  Job { ticket, kind, problem } = job
  ending = tasks.cancel_when(
    () => match kind {
      :solve => run_solve(ticket, problem)
      :study(cases) => run_study(ticket, problem, cases)
    },
    () => {
      _ = Jobs.notify().wait_until(() => not Jobs.is_wanted(ticket))
    },
  )
  Jobs.post(ticket, ending else :stopped("interrupted"))
}

fn run_solve(ticket: Ticket, problem: Problem) -> News? {
  :finished(try solve(problem, (step, imbalance) => Jobs.post(ticket, :progress(step, imbalance))))
}

fn run_study(ticket: Ticket, problem: Problem, cases: Cases) -> News? {
  summary = study(problem, cases, case => post_case(ticket, case)) catch e { return :refused(e) }
  :studied(try summary)
}

// Returns once the case has been taken for sending, so a study keeps to its reader's pace.
fn post_case(ticket: Ticket, take case: CaseReport) {
  Jobs.post(ticket, :case(case))
  _ = Jobs.notify().wait_until(() => not Jobs.has_news_of(ticket))
}
