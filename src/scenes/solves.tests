// A solve's progress, options and result, alone and beside other solves.
import json
import tasks
import server/scenarios
import ../main { with_server }
import ../protocol { Cancel, Done, Refused, Reply, Solve }
import ../samples { suite }
import ./client { call, change, create, fork, replies_in, result_of, send, solve }

with scenarios

test "a solve streams its progress, and then sends its result" {
  with_server(() => {
    replies = call("ann", [create(1, "base", suite()), solve(2, "base")])
    [:ok(_), .., :result(solved)] = replies else panic("there's no result")
    expect solved.id == 2 and solved.report.value.verdict is :passed
    expect replies.size == solved.iterations + 3
    for i, reply in replies[1..replies.size - 1] {
      expect reply is :progress(progress) and progress.id == 2 and progress.iteration == i
    }
  })
}

test "a solve that runs out of iterations has no flows to be mistaken for an answer" {
  with_server(() => {
    _ = call("ann", [create(1, "base", suite())])
    request = `{"id":2,"op":"solve","scenario":"base","tolerance":1e-06,"max_iterations":0}`
    expect send("ann", request + "\n").lines() == [
      `{"type":"progress","id":2,"iteration":0,"imbalance":310}`,
      `{"type":"result","id":2,"scenario":"base","revision":1,"iterations":0,"imbalance":310,`
        + `"verdict":"not_converged"}`,
    ]
  })
}

test "a solve is judged at the tolerance that the client wrote, or else at 0.001" {
  with_server(() => {
    // So little air is drawn through the door that only a fine tolerance can be sure of it.
    _ = send(
      "ann",
      `{"id":1,"op":"create","scenario":"s","building":{"rooms":["lab"],"openings":[`
        + `{"name":"door","from":"outside","to":"lab","coefficient":0.001,"required":"forward"},`
        + `{"name":"gap","from":"outside","to":"lab","coefficient":0.001}],`
        + `"fans":[{"name":"exhaust","from":"lab","to":"outside","flow":0.001}]}}`
        + "\n",
    )
    for (field, tolerance, verdict) in [
      (`,"tolerance":100`, 100.0, "failed"),
      ("", 0.001, "failed"),
      (`,"tolerance":0.000001`, 0.000001, "passed"),
    ] {
      text = send("ann", `{"id":2,"op":"solve","scenario":"s"` + field + "}\n")
      report = result_of(2, replies_in(text)).report.value
      expect report.solution is some(found) and F64(found.tolerance) == tolerance
      expect report.verdict.name == verdict
    }
  })
}

test "a tolerance or a limit that's out of range is refused, and not rounded into range" {
  with_server(() => {
    _ = call("ann", [create(1, "base", suite())])
    for field in [
      `"tolerance":0.000000999`,
      `"tolerance":100.000000001`,
      `"tolerance":0.000001000005`,
      `"max_iterations":-1`,
      `"max_iterations":201`,
    ] {
      reply = send("ann", `{"id":2,"op":"solve","scenario":"base",` + field + "}\n")
      expect json.decode_strict<Reply>(reply) is :error(Refused { id: 2, code: "invalid", .. })
    }
  })
}

test "a fork starts from its parent's solution, once there is one" {
  with_server(() => {
    _ = call("ann", [create(1, "base", suite()), fork(2, "twin", "base", [])])
    _ = call("ann", [:solve(Solve { id: 3, scenario: "base", max_iterations: 1 })])
    expect result_of(4, call("ann", [solve(4, "base")])).started_from is none

    twin = result_of(5, call("ann", [solve(5, "twin")]))
    expect twin.started_from == "base" and twin.iterations == 0

    // The parent's pass is only a starting point.
    outage =
      result_of(7, call("ann", [fork(6, "outage", "base", [:stop("exhaust")]), solve(7, "outage")]))
    expect outage.started_from == "base" and outage.report.value.reversed == ["door"]
  })
}

// `simulate` runs this many times, with the server's tasks in different orders.
test "solves and changes at the same time each get the answer for their own building" {
  with_server(() => {
    conversations = simulate(only: [], () => tasks.map(["ann", "bob"], client => call(client, [
      create(1, "base", suite()),
      fork(2, "a", "base", []),
      fork(3, "b", "base", [:open("door")]),
      solve(4, "a"),
      change(5, "a", [:stop("exhaust")]),
      solve(6, "a"),
      solve(7, "b"),
      solve(8, "base"),
    ])))

    for replies in conversations {
      for (id, revision, verdict) in [
        (4, 2, "passed"),
        (6, 4, "failed"),
        (7, 3, "passed"),
        (8, 1, "passed"),
      ] {
        solved = result_of(id, replies)
        expect solved.revision == revision and solved.report.value.verdict.name == verdict
        expect replies.count(reply => reply is :progress(progress) and progress.id == id)
          == solved.iterations + 1
      }
    }
  })
}

test "solves that have to wait their turn all finish" {
  with_server(() => {
    _ = call("ann", [create(0, "base", suite())])
    replies = simulate(only: [], () => call("ann", List.filled_by(12, id => solve(id, "base"))))
    for id in 0..12 {
      expect result_of(id, replies).report.value.verdict is :passed
    }
  })
}

test "a solve that's canceled as it runs has exactly one ending, and the others finish" {
  with_server(() => {
    _ = call("ann", [create(1, "base", suite())])
    replies = simulate(only: [], () => {
      call("ann", [solve(2, "base"), solve(3, "base"), :cancel(Cancel { id: 4, solve: 2 })])
    })

    was_in_time = replies.has(:ok(Done { id: 4 }))
    errors = replies.count(reply => reply is :error(error) and error.id == 2)
    results = replies.count(reply => reply is :result(solved) and solved.id == 2)
    expect (errors, results) == if was_in_time { (1, 0) } else { (0, 1) }
    expect result_of(3, replies).report.value.verdict is :passed
  })
}
