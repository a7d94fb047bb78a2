// These tests run the real main on a simulated network and clock.
import json
import net
import random
import tasks
import server/scenarios { checkpoint, send_sigterm, wait, write_bytes }
import ./model { draw_request, Model, without_message }
import ./protocol { Cancel, Done, Goodbye, Refused, Reply, Request, Solve }
import ./samples { one_lab, suite }
import ./scenes/client {
  call, change, create, describe, fork, lines_of, read_to_end, replies_in, result_of, send, solve,
}

with scenarios

pub fn with_server(scene: fn()) {
  scenarios.run(main, settings: ["--listen", "127.0.0.1:8090"], scene)
}

test "a scenario is described as it was created, and only to its own connection" {
  with_server(() => {
    expect call("ann", [create(1, "base", suite())]) is [:ok(Done { id: 1, revision: some(1) })]
    expect call("ann", [create(2, "base", suite())])
      is [:error(Refused { id: 2, code: "exists", .. })]
    expect call("ann", [describe(3, "base")]) is [:scenario(found)] and found.building == suite()
    expect call("bob", [describe(4, "base")]) is [:error(Refused { id: 4, code: "not_found", .. })]
  })
}

test "a solve streams its progress, and then sends its result" {
  with_server(() => {
    replies = call("ann", [create(1, "base", suite()), solve(2, "base")])
    [:ok(_), .., :result(solved)] = replies else panic("there's no result")
    expect solved.id == 2 and solved.report.value.verdict is :passed
    expect replies.size == solved.iterations + 3
    for i, reply in replies[1..replies.size - 1] {
      expect reply is :progress(progress) and progress.id == 2 and progress.iteration == i
    }
  })
}

test "a solve that runs out of iterations has no flows to be mistaken for an answer" {
  with_server(() => {
    _ = call("ann", [create(1, "base", suite())])
    request = `{"id":2,"op":"solve","scenario":"base","tolerance":1e-06,"max_iterations":0}`
    expect send("ann", request + "\n").lines() == [
      `{"type":"progress","id":2,"iteration":0,"imbalance":310}`,
      `{"type":"result","id":2,"scenario":"base","revision":1,"iterations":0,"imbalance":310,`
        + `"verdict":"not_converged"}`,
    ]
  })
}

test "a solve is judged at the tolerance that the client wrote, or else at 0.001" {
  with_server(() => {
    // So little air is drawn through the door that only a fine tolerance can be sure of it.
    _ = send(
      "ann",
      `{"id":1,"op":"create","scenario":"s","building":{"rooms":["lab"],"openings":[`
        + `{"name":"door","from":"outside","to":"lab","coefficient":0.001,"required":"forward"},`
        + `{"name":"gap","from":"outside","to":"lab","coefficient":0.001}],`
        + `"fans":[{"name":"exhaust","from":"lab","to":"outside","flow":0.001}]}}`
        + "\n",
    )
    for (field, tolerance, verdict) in [
      (`,"tolerance":100`, 100.0, "failed"),
      ("", 0.001, "failed"),
      (`,"tolerance":0.000001`, 0.000001, "passed"),
    ] {
      text = send("ann", `{"id":2,"op":"solve","scenario":"s"` + field + "}\n")
      report = result_of(2, replies_in(text)).report.value
      expect report.solution is some(found) and F64(found.tolerance) == tolerance
      expect report.verdict.name == verdict
    }
  })
}

test "a tolerance or a limit that's out of range is refused, and not rounded into range" {
  with_server(() => {
    _ = call("ann", [create(1, "base", suite())])
    for field in [
      `"tolerance":0.000000999`,
      `"tolerance":100.000000001`,
      `"tolerance":0.000001000005`,
      `"max_iterations":-1`,
      `"max_iterations":201`,
    ] {
      reply = send("ann", `{"id":2,"op":"solve","scenario":"base",` + field + "}\n")
      expect json.decode_strict<Reply>(reply) is :error(Refused { id: 2, code: "invalid", .. })
    }
  })
}

test "a fork starts from its parent's solution, once there is one" {
  with_server(() => {
    _ = call("ann", [create(1, "base", suite()), fork(2, "twin", "base", [])])
    _ = call("ann", [:solve(Solve { id: 3, scenario: "base", max_iterations: 1 })])
    expect result_of(4, call("ann", [solve(4, "base")])).started_from is none

    twin = result_of(5, call("ann", [solve(5, "twin")]))
    expect twin.started_from == "base" and twin.iterations == 0

    // The parent's pass is only a starting point.
    outage =
      result_of(7, call("ann", [fork(6, "outage", "base", [:stop("exhaust")]), solve(7, "outage")]))
    expect outage.started_from == "base" and outage.report.value.reversed == ["door"]
  })
}

// `simulate` runs this many times, with the server's tasks in different orders.
test "solves and changes at the same time each get the answer for their own building" {
  with_server(() => {
    conversations = simulate(only: [], () => tasks.map(["ann", "bob"], client => call(client, [
      create(1, "base", suite()),
      fork(2, "a", "base", []),
      fork(3, "b", "base", [:open("door")]),
      solve(4, "a"),
      change(5, "a", [:stop("exhaust")]),
      solve(6, "a"),
      solve(7, "b"),
      solve(8, "base"),
    ])))

    for replies in conversations {
      for (id, revision, verdict) in [
        (4, 2, "passed"),
        (6, 4, "failed"),
        (7, 3, "passed"),
        (8, 1, "passed"),
      ] {
        solved = result_of(id, replies)
        expect solved.revision == revision and solved.report.value.verdict.name == verdict
        expect replies.count(reply => reply is :progress(progress) and progress.id == id)
          == solved.iterations + 1
      }
    }
  })
}

// Jobs run beside later requests, and one that's accepted gets no reply at first. So this looks
// for an order of requests and news in which the model gives these replies and every job ends.
fn explained(before: Model, requests: [(Int, Request)], replies: [Reply]) -> Model? {
  if requests.first() is some((id, request)) {
    var next = copy before
    due = next.respond(id, request)
    if replies.first_items(due.size).map(without_message) == due
        and explained(next, requests[1..], replies[due.size..]) is some(after) {
      return after
    }
  }

  if replies.first() is some(reply) {
    var next = copy before
    return if next.accepts_news(reply) { explained(next, requests, replies[1..]) } else { none }
  }

  if requests.is_empty() and not before.has_unfinished_jobs() { before } else { none }
}

// Each has a model of its own, so neither may see or alter the other's scenarios or jobs.
test "two clients with the same handles and ids each get a plain model's replies" (seed: u32) {
  with_server(() => {
    _ = simulate(only: [], () => tasks.map_index(2, client => {
      var rng = random.new(2 * Int(seed) + client), plain = Model()
      for _ in 0..10 {
        requests = List.filled_by(6, _ => draw_request(edit rng))
        replies = call("client-{client}", requests.map(drawn => drawn.1))
        after = explained(plain, requests, replies)
        plain = after else panic("{json.encode(requests)} got {json.encode(replies)}")
      }

      expect call("client-{client}", []).is_empty()
    }))
  })
}

test "solves that have to wait their turn all finish" {
  with_server(() => {
    _ = call("ann", [create(0, "base", suite())])
    replies = simulate(only: [], () => call("ann", List.filled_by(12, id => solve(id, "base"))))
    for id in 0..12 {
      expect result_of(id, replies).report.value.verdict is :passed
    }
  })
}

test "a solve that's canceled as it runs has exactly one ending, and the others finish" {
  with_server(() => {
    _ = call("ann", [create(1, "base", suite())])
    replies = simulate(only: [], () => {
      call("ann", [solve(2, "base"), solve(3, "base"), :cancel(Cancel { id: 4, solve: 2 })])
    })

    was_in_time = replies.has(:ok(Done { id: 4 }))
    errors = replies.count(reply => reply is :error(error) and error.id == 2)
    results = replies.count(reply => reply is :result(solved) and solved.id == 2)
    expect (errors, results) == if was_in_time { (1, 0) } else { (0, 1) }
    expect result_of(3, replies).report.value.verdict is :passed
  })
}

test "changing a fork leaves its parent and its sibling as they were" {
  with_server(() => {
    _ = call("ann", [create(1, "base", suite())])
    _ = send("ann", `{"id":2,"op":"fork","scenario":"a","parent":"base"}` + "\n")
    _ = send("ann", `{"id":3,"op":"fork","scenario":"b","parent":"base"}` + "\n")
    before = call("ann", [describe(4, "base"), describe(5, "b")])

    expect send("ann", `{"id":6,"op":"change","scenario":"a","changes":[{"open":"door"}]}` + "\n")
      == `{"type":"ok","id":6,"revision":4}` + "\n"
    expect call("ann", [describe(7, "a")]) is [:scenario(a)] and a.building.openings[0].is_open
    expect send("ann", `{"id":8,"op":"release","scenario":"a"}` + "\n")
      == `{"type":"ok","id":8}` + "\n"
    expect call("ann", [describe(4, "base"), describe(5, "b")]) == before
  })
}

test "a bad field is refused by name, and the connection carries on" {
  with_server(() => {
    for (fields, message) in [
      (`"coefficient":0`, "coefficient"),
      (`"coefficient":1e999`, "coefficient"),
      (`"coefficient":"NaN"`, "coefficient"),
      (`"coefficient":1,"exponent":2`, "exponent"),
      (`"coefficient":1,"requierd":"forward"`, "requierd"),
    ] {
      reply = send(
        "ann",
        `{"id":7,"op":"create","scenario":"s","building":{"rooms":["a"],"openings":[`
          + `{"name":"gap","from":"a","to":"outside",`
          + fields
          + "}]}}\n",
      )
      expect reply.starts_with(`{"type":"error","id":7,"code":"invalid"`)
      expect reply.contains(message)
    }
  })
}

test "a line that isn't a request closes the connection, and later lines aren't run" {
  with_server(() => {
    reply = write_bytes("ann", "hello\n{json.encode(create(1, "base", suite()))}\n", 1s)
    expect reply.bytes() == `{"type":"goodbye","reason":"not_a_request"}` + "\n"
    expect reply.is_closed()
  })
}

test "a silent client is dropped after a minute, or after eight hours if it has scenarios" {
  with_server(() => {
    _ = call("ann", [create(1, "base", suite())])
    _ = call("bob", [describe(1, "base")])
    wait(2m)
    expect call("bob", []) is [:goodbye(Goodbye { reason: "idle" })]
    wait(7h)
    expect call("ann", [describe(2, "base")]) is [:scenario(_)]
    wait(8h + 1m)
    expect call("ann", []) is [:goodbye(Goodbye { reason: "idle" })]
  })
}

test "a shutdown doesn't wait for an idle client" {
  has_solved = each(false, true)
  with_server(() => {
    _ = call("ann", [create(1, "base", suite())])
    if has_solved { _ = call("ann", [solve(2, "base")]) }
    since = checkpoint()
    send_sigterm()
    expect since.exit_codes() == [0]
    expect checkpoint().at - since.at < 1000
    expect call("ann", []) is [:goodbye(Goodbye { reason: "shutting_down" })]
  })
}

test "a line may end in a carriage return too, and a last one with no ending is dropped" {
  with_server(() => {
    client = net.connect("127.0.0.1", 8090)
    client.add(lines_of([create(1, "b", one_lab())]))
    client.add(lines_of([describe(2, "b"), solve(3, "b")]).replace("\n", "\r\n"))
    client.add(json.encode(describe(4, "b")))
    Net.shutdown(client)
    expect read_to_end(client).filter(reply => reply is not :progress(_))
        is [:ok(_), :scenario(described), :result(solved)]
      and described.id == 2
      and solved.report.value.verdict is :passed
  })
}
