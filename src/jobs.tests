import ./building { Building }
import ./samples { case_of, problem_of, suite }

with Jobs = Board()

fn submit(ticket: Ticket, kind: JobKind) {
  Jobs.submit(Job { ticket, kind, problem: problem_of(Building(suite())) })
}

// Submits a job, and returns its news up to its ending.
fn news_of(ticket: Ticket, kind: JobKind) -> List<News> {
  submit(ticket, kind)
  var heard = List<News>()
  while heard.last() is none | some(:progress(_, _) | :case(_)) {
    expect Jobs.notify().wait_until(() => Jobs.has_news())
    (posted, news) = Jobs.next_news() else panic("there's news")
    expect posted == ticket
    heard.push(news)
  }

  heard
}

test "a job that panics still has one ending, and later jobs are run" {
  kind = each(JobKind.solve, JobKind.study(:defaults))
  _ = tasks.cancel_when(() => {
    _ = simulate(only: [:task_panic], () => news_of(1, kind))
    expect news_of(2, :solve) is [.., :finished(outcome)] and outcome.report.verdict is :passed
    expect not Jobs.has_news()
  }, work)
}

test "a study has only one case waiting to be sent, however long that takes" {
  _ = tasks.cancel_when(() => {
    submit(1, :study(:defaults))
    for number in 1..=5 {
      _ = tasks.sleep(1m)
      expect Jobs.next_news() is some((_, :case(case))) and case.number == number
      expect not Jobs.has_news()
    }
  }, work)
}

test "a solve doesn't wait for studies to end, though their reader is slow" {
  _ = tasks.cancel_when(
    () => simulate(only: [], () => {
      cases = Cases(List.filled_by(30, i => case_of("{i}", []))) catch _ { panic("they're valid") }
      submit(1, :study(cases))
      submit(2, :study(cases))
      _ = tasks.sleep(1s)
      submit(3, :solve)
      loop {
        _ = tasks.sleep(1s)
        (ticket, news) = Jobs.next_news() else panic("there's news")
        if news.is_ending() {
          expect ticket == 3
          break
        }
      }
    }),
    work,
  )
}

fn started(bytes_left: Int) -> List<Ticket> {
  var tickets = List<Ticket>()
  while Jobs.next_job(bytes_left) is some(job) { tickets.push(job.ticket) }
  tickets
}

test "without memory for more, studies run one at a time, and a solve doesn't wait for them" {
  for ticket in 1..=3 { submit(Ticket(ticket), :study(:defaults)) }
  submit(4, :solve)
  expect started(bytes_left: 0) == [1, 4]

  Jobs.cancel(1)
  expect started(bytes_left: 0) == [2]

  Jobs.post(2, :studied(Summary()))
  _ = Jobs.next_news()
  expect Jobs.bytes_set_aside() == 0
  expect started(bytes_left: 0) == [3]
}

test "a study starts beside others only if that leaves as much memory again" {
  each_study = memory.bytes_to_study(Building(suite()))
  for ticket in 1..=3 { submit(Ticket(ticket), :study(:defaults)) }
  expect started(3 * each_study - 1) == [1]
  expect started(3 * each_study) == [2]
  expect Jobs.bytes_set_aside() == 2 * each_study
}
