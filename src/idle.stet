// When a silent client is dropped: how long it has, and when that time starts.
import server/listener
import ./jobs { Jobs }
import ./session { Session }

// A pause partway through a line has this long, whatever the client holds or is waiting for.
pub const timeout_within_a_line = 1m

table timeout_between_lines(has_unfinished_jobs: Bool, has_scenarios: Bool) -> Duration {
  true  | _     => forever  // A study of the largest building can take days.
  false | true  => 8h       // Scenarios end with their connection, so it gets a working day.
  false | false => 1m
}

// Returns the client's next line, or none if a job has news first. Fails with `:idle` if the client
// is silent for too long. Call it straight after sending a reply.
pub fn wait_for_line(
  edit connection: listener.Connection,
  session: Session,
  max_line_size: Int,
) -> List<u8>? {
  timeout = timeout_between_lines(session.has_unfinished_jobs(), session.has_scenarios())
  connection.idle_timeout = timeout

  // The read below counts silence from the client's last input, which may be long before a job's
  // last reply. So a client that has had a job is first waited for here, which counts from now.
  //
  // Other clients have to skip this. A server with no free connection can close one that has never
  // sent anything, to let a new client in, but only during a read.
  if session.has_ever_had_a_job() {
    waited = connection.wait_for_input_or(Jobs.notify(), timeout, () => Jobs.has_news())
    if waited is :timed_out { fail listener.EndReason.idle }
  }

  connection.read_line_or(max_line_size, Jobs.notify(), () => Jobs.has_news())
}
