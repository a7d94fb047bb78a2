// The solves of one connection run in tasks of their own. They get their work from a board and
// post their news to it, so only the connection's task touches the scenarios or the socket.
import tasks
import ./solve { Outcome, Problem, solve }

const max_running = 8  // The others wait their turn.

pub type Ticket = distinct Int
pub data Job { ticket: Ticket, problem: Problem }

// A job posts its progress, and then one of the other two.
pub type News = progress(iteration: Int, imbalance: F64) | finished(Outcome) | stopped(reason: Text)

pub shared port Jobs = Board { submit, next_job, post, next_news, has_news, notify }

// Both queues are bounded by the session's limit on unfinished solves.
pub type Board {
  changed: tasks.Notify,
  waiting: Deque<Job> = Deque(),
  news: Deque<(Ticket, News)> = Deque(),
}

pub fn Board.new() -> Board { Board { changed: tasks.Notify.new() } }

pub fn Board.submit(edit self, take job: Job) {
  @waiting.push_back(job)
  @changed.wake_all()
}

pub fn Board.post(edit self, ticket: Ticket, take news: News) {
  @news.push_back((ticket, news))
  @changed.wake_all()
}

pub fn Board.next_job(edit self) -> Job? { @waiting.pop_front() }
pub fn Board.next_news(edit self) -> (Ticket, News)? { @news.pop_front() }
pub fn Board.has_news(self) -> Bool { not @news.is_empty() }
pub fn Board.notify(self) -> tasks.Notify { @changed }

// Works on the jobs that are submitted, until it's canceled.
pub fn work() {
  tasks.workers(
    max_tasks: max_running,
    () => Jobs.notify().wait_for_item(() => Jobs.next_job()),
    job => tasks.isolated(() => run(job)) catch stop {
      Jobs.post(job.ticket, :stopped("{stop.reason}"))
    },
  )
}

fn run(job: Job) {
  outcome = solve(
    job.problem,
    (iteration, imbalance) => Jobs.post(job.ticket, :progress(iteration, imbalance)),
  ) else return
  Jobs.post(job.ticket, :finished(outcome))
}
