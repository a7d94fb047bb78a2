import ./building { Building }
import ./samples { suite }

with Jobs = Board()

// Submits a job, and returns its news up to its ending.
fn news_of(ticket: Ticket) -> List<News> {
  problem = Problem { building: Building(suite()), tolerance: 0.001, max_iterations: 50 }
  Jobs.submit(Job { ticket, problem })
  var heard = List<News>()
  while heard.last() is none | some(:progress(_, _)) {
    expect Jobs.notify().wait_until(() => Jobs.has_news())
    (posted, news) = Jobs.next_news() else panic("there's news")
    expect posted == ticket
    heard.push(news)
  }

  heard
}

test "a job that panics still has one ending, and later jobs are run" {
  _ = tasks.cancel_when(() => {
    _ = simulate(only: [:task_panic], () => news_of(1))
    expect news_of(2) is [.., :finished(outcome)] and outcome.report.verdict is :passed
    expect not Jobs.has_news()
  }, work)
}
