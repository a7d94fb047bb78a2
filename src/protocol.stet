// The messages on the wire, each of which is a line of JSON. README.md describes them.
// A `cancel` and the errors' messages say "solve" for any job, whether it's a solve or a study.
import format { Flat }
import json { Json }
import ./building { Description, Name }
import ./cases { ListedCase }
import ./changes { Change }
import ./refusal { Refusal }
import ./report { Report }
import ./solution { Tolerance }
import ./solve { IterationLimit }
import ./study { CaseReport }
import ./summary { Counts, StudyVerdict, Worst }

const default_tolerance: Tolerance = 0.001
const default_max_iterations: IterationLimit = 50

// The client gives each request an id, which every reply to it repeats.
pub type CallId = Int

pub type Request =
  | create(Create)
  | fork(Fork)
  | change(Edit)
  | solve(Solve)
  | study(Study)
  | cancel(Cancel)
  | describe(Target)
  | release(Target)

pub Request is Json { tag = :member("op") }

pub data Create { id: CallId, scenario: Name, building: Description }
pub data Fork { id: CallId, scenario: Name, parent: Name, changes: List<Change> = [] }
pub data Edit { id: CallId, scenario: Name, changes: List<Change> }

pub data Solve {
  id: CallId,
  scenario: Name,
  tolerance: Tolerance = default_tolerance,
  max_iterations: IterationLimit = default_max_iterations,
}

pub data Study {
  id: CallId,
  scenario: Name,
  cases: List<ListedCase>? = none,  // Without a list, a study has the default cases.
  tolerance: Tolerance = default_tolerance,
  max_iterations: IterationLimit = default_max_iterations,
}

pub data Cancel { id: CallId, solve: CallId }
pub data Target { id: CallId, scenario: Name }

pub type Reply =
  | ok(Done)
  | progress(Progress)
  | result(Solved)
  | case(CaseEnded)
  | study(Studied)
  | scenario(Described)
  | error(Refused)
  | goodbye(Goodbye)

pub Reply is Json { tag = :member("type") }

pub data Done { id: CallId, revision: Int? = none }

pub data Progress { id: CallId, iteration: Int, imbalance: F64 }

pub data Solved {
  id: CallId,
  scenario: Name,
  revision: Int,
  started_from: Name?,
  iterations: Int,
  report: Flat<Report>,
}

pub data CaseEnded { id: CallId, report: Flat<CaseReport> }

pub data Studied {
  id: CallId,
  scenario: Name,
  revision: Int,
  verdict: StudyVerdict,
  counts: Counts,
  worst: List<Worst>,
}

pub data Described {
  id: CallId,
  scenario: Name,
  revision: Int,
  parent: Name?,
  building: Description,
}

pub data Refused { id: CallId, code: Text, message: Text }
pub data Goodbye { reason: Text }

data AnyRequest is Json { id: CallId }

// Returns none if the line isn't a request at all, so that there's no id to reply to.
pub fn id_of(line: [u8]) -> CallId? { json.try_decode<AnyRequest>(try line.utf8())?.id }

data AnyOperation is Json { op: Text }

// This takes no memory for the line's other fields.
pub fn is_study(line: [u8]) -> Bool {
  line.utf8() is some(text) and json.try_decode<AnyOperation>(text)?.op == "study"
}

// Unknown fields are refused, since a misspelled `required` would let a bad door pass.
pub fn parse(line: [u8]) -> Request fails Refusal {
  json.decode_strict<Request>(line, accepts_non_finite: false) catch e {
    fail Refusal.invalid("{e}")
  }
}

pub fn refused(id: CallId, refusal: Refusal) -> Reply {
  (code, message) = refusal.code_and_message()
  :error(Refused { id, code, message })
}

pub fn Reply.line(self) -> Text { json.encode(self) + "\n" }
