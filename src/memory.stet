// The memory budget, which decides when a request gets `full` and when a job has to wait.
//
// A connection that runs out of memory is reset and loses its scenarios. So what's kept, which is
// the frozen buildings, solutions and cases, has to leave enough for the work that's done on it.
// The budget is spent first on what's kept, then on messages, and the rest is for jobs.
import runtime
import ./building { Building }
import ./changes { max_changes }
import ./jobs { Job, Jobs }
import ./protocol { Request }
import ./refusal { Refusal }

// The budget is 70% of the server's memory. A few percent past that, the runtime stops connections.
const budget_in_thousandths = 700

// Reading the longest line or sending the largest building takes 50 to 60 MB. So does any one
// study, or eight solves of the largest building if it's laid out in floors.
const message_bytes = 64 << 20
const min_job_bytes = 64 << 20

// This was measured with the longest names, and rooms that are joined at random.
const study_bytes_per_part = 2_500

const long_line_bytes = 1 << 20
const shortage: Refusal = :full("the server is short of memory")

// Parsing a study can take twice its size, so a long one that couldn't be kept is refused unparsed.
pub fn check_line(line: [u8]) fails Refusal {
  if line.size > long_line_bytes and not can_keep(line.size) and protocol.is_study(line) {
    fail shortage
  }
}

// Only a request that adds data is refused, so a client can always free some memory.
pub fn check_request(request: Request) fails Refusal {
  adds_data = request is :create(_) | :fork(_) | :change(_) | :solve(_) | :study(_)
  if adds_data and not can_keep(0) { fail shortage }
}

// A solve never waits for memory, and nor does a connection's only running study. Another study has
// to leave as much again, so that its start doesn't get the next request refused.
pub fn can_start(job: Job, bytes_set_aside: Int, bytes_left: Int) -> Bool {
  job.kind is :solve
    or bytes_set_aside == 0
    or bytes_set_aside + 2 * bytes_to_study(job.problem.building) <= bytes_left
}

// The most that a study takes, which is set aside while it runs. Each change in a case can add a
// part.
pub fn bytes_to_study(building: Building) -> Int {
  parts = building.parts.value
  (parts.rooms.size + parts.openings.size + parts.fans.size + max_changes) * study_bytes_per_part
}

// What the budget has left for jobs just now, including those that are running.
pub fn bytes_left_for_jobs() -> Int {
  limit = runtime.read(:memory_limit) else return Int.max_value()
  kept = runtime.read(:memory_long_lived) else panic("memory that has a limit is measured")
  limit / 1_000 * budget_in_thousandths - kept - message_bytes
}

// Returns false if keeping this much more would leave too little for this connection's jobs.
fn can_keep(bytes: Int) -> Bool {
  bytes + max(Jobs.bytes_set_aside(), min_job_bytes) < bytes_left_for_jobs()
}
