// What a connection holds, which lines it takes, and how it ends.
import json
import net
import random
import tasks
import server/scenarios { checkpoint, send_sigterm, wait, write_bytes }
import ../main { with_server }
import ../model { draw_request, Model, without_message }
import ../protocol { Done, Goodbye, Refused, Reply, Request }
import ../samples { one_lab, suite }
import ./client { call, create, describe, lines_of, read_to_end, send, solve }

with scenarios

// Jobs run beside later requests, and one that's accepted gets no reply at first. So this looks
// for an order of requests and news in which the model gives these replies and every job ends.
fn explained(before: Model, requests: [(Int, Request)], replies: [Reply]) -> Model? {
  if requests.first() is some((id, request)) {
    var next = copy before
    due = next.respond(id, request)
    if replies.first_items(due.size).map(without_message) == due
        and explained(next, requests[1..], replies[due.size..]) is some(after) {
      return after
    }
  }

  if replies.first() is some(reply) {
    var next = copy before
    return if next.accepts_news(reply) { explained(next, requests, replies[1..]) } else { none }
  }

  if requests.is_empty() and not before.has_unfinished_jobs() { before } else { none }
}

test "a scenario is described as it was created, and only to its own connection" {
  with_server(() => {
    expect call("ann", [create(1, "base", suite())]) is [:ok(Done { id: 1, revision: some(1) })]
    expect call("ann", [create(2, "base", suite())])
      is [:error(Refused { id: 2, code: "exists", .. })]
    expect call("ann", [describe(3, "base")]) is [:scenario(found)] and found.building == suite()
    expect call("bob", [describe(4, "base")]) is [:error(Refused { id: 4, code: "not_found", .. })]
  })
}

test "changing a fork leaves its parent and its sibling as they were" {
  with_server(() => {
    _ = call("ann", [create(1, "base", suite())])
    _ = send("ann", `{"id":2,"op":"fork","scenario":"a","parent":"base"}` + "\n")
    _ = send("ann", `{"id":3,"op":"fork","scenario":"b","parent":"base"}` + "\n")
    before = call("ann", [describe(4, "base"), describe(5, "b")])

    expect send("ann", `{"id":6,"op":"change","scenario":"a","changes":[{"open":"door"}]}` + "\n")
      == `{"type":"ok","id":6,"revision":4}` + "\n"
    expect call("ann", [describe(7, "a")]) is [:scenario(a)] and a.building.openings[0].is_open
    expect send("ann", `{"id":8,"op":"release","scenario":"a"}` + "\n")
      == `{"type":"ok","id":8}` + "\n"
    expect call("ann", [describe(4, "base"), describe(5, "b")]) == before
  })
}

// Each has a model of its own, so neither may see or alter the other's scenarios or jobs.
test "two clients with the same handles and ids each get a plain model's replies" (seed: u32) {
  with_server(() => {
    _ = simulate(only: [], () => tasks.map_index(2, client => {
      var rng = random.new(2 * Int(seed) + client), plain = Model()
      for _ in 0..10 {
        requests = List.filled_by(6, _ => draw_request(edit rng))
        replies = call("client-{client}", requests.map(drawn => drawn.1))
        after = explained(plain, requests, replies)
        plain = after else panic("{json.encode(requests)} got {json.encode(replies)}")
      }

      expect call("client-{client}", []).is_empty()
    }))
  })
}

test "a bad field is refused by name, and the connection carries on" {
  with_server(() => {
    for (fields, message) in [
      (`"coefficient":0`, "coefficient"),
      (`"coefficient":1e999`, "coefficient"),
      (`"coefficient":"NaN"`, "coefficient"),
      (`"coefficient":1,"exponent":2`, "exponent"),
      (`"coefficient":1,"requierd":"forward"`, "requierd"),
    ] {
      reply = send(
        "ann",
        `{"id":7,"op":"create","scenario":"s","building":{"rooms":["a"],"openings":[`
          + `{"name":"gap","from":"a","to":"outside",`
          + fields
          + "}]}}\n",
      )
      expect reply.starts_with(`{"type":"error","id":7,"code":"invalid"`)
      expect reply.contains(message)
    }
  })
}

test "a line may end in a carriage return too, and a last one with no ending is dropped" {
  with_server(() => {
    client = net.connect("127.0.0.1", 8090)
    client.add(lines_of([create(1, "b", one_lab())]))
    client.add(lines_of([describe(2, "b"), solve(3, "b")]).replace("\n", "\r\n"))
    client.add(json.encode(describe(4, "b")))
    Net.shutdown(client)
    expect read_to_end(client).filter(reply => reply is not :progress(_))
        is [:ok(_), :scenario(described), :result(solved)]
      and described.id == 2
      and solved.report.value.verdict is :passed
  })
}

test "a line that isn't a request closes the connection, and later lines aren't run" {
  with_server(() => {
    reply = write_bytes("ann", "hello\n{json.encode(create(1, "base", suite()))}\n", 1s)
    expect reply.bytes() == `{"type":"goodbye","reason":"not_a_request"}` + "\n"
    expect reply.is_closed()
  })
}

test "a silent client is dropped after a minute, or after eight hours if it has scenarios" {
  with_server(() => {
    _ = call("ann", [create(1, "base", suite())])
    _ = call("bob", [describe(1, "base")])
    wait(2m)
    expect call("bob", []) is [:goodbye(Goodbye { reason: "idle" })]
    wait(7h)
    expect call("ann", [describe(2, "base")]) is [:scenario(_)]
    wait(8h + 1m)
    expect call("ann", []) is [:goodbye(Goodbye { reason: "idle" })]
  })
}

test "a shutdown doesn't wait for an idle client" {
  has_solved = each(false, true)
  with_server(() => {
    _ = call("ann", [create(1, "base", suite())])
    if has_solved { _ = call("ann", [solve(2, "base")]) }
    since = checkpoint()
    send_sigterm()
    expect since.exit_codes() == [0]
    expect checkpoint().at - since.at < 1000
    expect call("ann", []) is [:goodbye(Goodbye { reason: "shutting_down" })]
  })
}
