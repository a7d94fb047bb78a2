// The tests in this folder are scenes, which talk to the real server on a simulated network and
// clock. These are the helpers that they share.
import json
import net
import streams
import server/scenarios { write_bytes }
import ../building { Description }
import ../cases { ListedCase }
import ../changes { Change }
import ../protocol { Create, Edit, Fork, Reply, Request, Solve, Solved, Study, Target }

// Requests.

pub fn create(id: Int, scenario: Str, building: Description) -> Request {
  :create(Create { id, scenario, building })
}

pub fn fork(id: Int, scenario: Str, parent: Str, changes: List<Change>) -> Request {
  :fork(Fork { id, scenario, parent, changes })
}

pub fn change(id: Int, scenario: Str, changes: List<Change>) -> Request {
  :change(Edit { id, scenario, changes })
}

pub fn solve(id: Int, scenario: Str) -> Request { :solve(Solve { id, scenario }) }

pub fn study(id: Int, scenario: Str, cases: List<ListedCase>? = none) -> Request {
  :study(Study { id, scenario, cases })
}

pub fn describe(id: Int, scenario: Str) -> Request { :describe(Target { id, scenario }) }

// Talking on a named connection, which reads all that it's sent.

// Sends the requests all at once, and returns the replies.
pub fn call(connection: Str, requests: [Request]) -> List<Reply> {
  replies_in(send(connection, lines_of(requests)))
}

// Sends text on the named connection, which stays open, and returns what arrives until it has been
// quiet for a second. One `write_bytes` stops at a gap of 100 ms, which a simulation can cause.
pub fn send(connection: Str, text: Str) -> Text {
  var received = copy write_bytes(connection, text, 1s).bytes()
  loop {
    more = write_bytes(connection, "", 1s)
    if more.bytes().is_empty() { return received.utf8_lossy() }
    received.extend(more.bytes())
  }
}

pub fn lines_of(requests: [Request]) -> Text {
  requests.map(request => json.encode(request) + "\n").join("")
}

pub fn replies_in(text: Str) -> List<Reply> {
  text.lines().map(line => json.decode_strict<Reply>(line))
}

// Reading from a socket, at the test's own pace.

// Returns none once the server has closed the connection, and fails if it was reset.
pub fn next_reply(client: net.Conn, edit lines: streams.LineReader) -> Reply? {
  if client.next_line(edit lines) { json.decode_strict<Reply>(lines.line()) } else { none }
}

pub fn read_to_end(client: net.Conn) -> List<Reply> {
  var lines = streams.LineReader.new(1 << 20), replies = List<Reply>()
  while next_reply(client, edit lines) is some(reply) { replies.push(reply) }
  replies
}

// Picking replies apart.

pub fn result_of(id: Int, replies: [Reply]) -> Solved {
  for reply in replies {
    if reply is :result(solved) and solved.id == id { return solved }
  }

  panic("call {id} has no result")
}

// Has a line for each case, each ending and each worst rate. It leaves out each `ok`.
pub fn digest(replies: [Reply]) -> List<Text> {
  var lines = List<Text>()
  for reply in replies {
    match reply {
      :ok(_) => {}
      :case(ended) => {
        case = ended.report.value
        var line = "{case.number}/{case.total} {case.name}: {case.verdict.name}"
        for name in case.reversed else [] { line += ", {name} reversed" }
        for name in case.stagnant else [] { line += ", {name} stagnant" }
        for name in case.weak else [] { line += ", {name} weak" }
        for name in case.sealed_rooms else [] { line += ", {name}" }
        lines.push(line)
      }
      :study(studied) => {
        lines.push("{studied.scenario} at revision {studied.revision}: {studied.verdict.name}")
        for each in studied.worst {
          lines.push(
            "{each.name} in {each.case}: {hundredths(F64(each.rate))} L/s, {hundredths(each.drop)} Pa"
          )
        }
      }
      else => lines.push(reply.line())
    }
  }

  lines
}

pub fn hundredths(value: F64) -> F64 { (value * 100.0).round() / 100.0 + 0.0 }
