// A study's cases, its worst rates and its refusals.
import json
import server/scenarios
import ../building { Description, Fan, Opening }
import ../main { with_server }
import ../protocol { Done, Refused, Request, Study }
import ../samples { case_of, exhaust_at, one_lab, turned }
import ./client {
  call, change, create, digest, fork, lines_of, replies_in, result_of, send, solve, study,
}

with scenarios

const study_of_b: List<Text> = [
  "1/4 as is: passed",
  "2/4 stop supply: passed",
  "3/4 stop exhaust: failed, door reversed",
  "4/4 open door: passed",
  "b at revision 1: failed",
  "door in stop exhaust: -100 L/s, -100 Pa",
]

test "a study finds a door's worst case, whichever way the door is described" {
  var parts = one_lab()
  if each(false, true) { parts.openings[1] = turned(parts.openings[1]) }

  with_server(() => {
    text = send("ann", lines_of([create(1, "b", parts), study(2, "b")]))
    expect digest(replies_in(text)) == study_of_b
    expect text.contains(
      `"counts":{"passed":3,"failed":1,"not_converged":0,"sealed":0},"worst":[{"name":"door","case":"stop exhaust","rate":-`
    )
  })
}

test "a study has no case for a fan that's stopped or a door that's open" {
  with_server(() => {
    _ = call("ann", [
      create(1, "b", one_lab()),
      fork(2, "f", "b", [:stop("supply"), :open("door")]),
    ])
    expect digest(call("ann", [study(3, "f")])) == [
      "1/2 as is: passed",
      "2/2 stop exhaust: failed, door stagnant",
      "f at revision 2: failed",
      "door in stop exhaust: 0 L/s, 0 Pa",
    ]
  })
}

test "each listed case of a study changes the scenario afresh" {
  setback = case_of("setback", [exhaust_at(120.0)])
  with_server(() => {
    expect digest(call("ann", [create(1, "b", one_lab()), study(2, "b", [setback])])) == [
      "1/2 as is: passed",
      "2/2 setback: passed",
      "b at revision 1: passed",
      "door in setback: 20 L/s, 4 Pa",
    ]

    hatch = Opening {
      name: "hatch",
      from: "corridor",
      to: "lab",
      coefficient: 15.0,
      required: :forward,
    }

    power_cut = case_of("power cut", [:stop("supply"), :stop("exhaust")])
    new_hatch = case_of("new hatch", [:put_opening(hatch)])
    expect digest(call("ann", [study(3, "b", [power_cut, setback, new_hatch])])) == [
      "1/4 as is: passed",
      "2/4 power cut: failed, door stagnant",
      "3/4 setback: passed",
      "4/4 new hatch: passed",
      "b at revision 1: failed",
      "door in power cut: 0 L/s, 0 Pa",
      "hatch in new hatch: 30 L/s, 4 Pa",
    ]
  })
}

test "a study with sealed cases is incomplete" {
  fans: List<Fan> = [
    Fan { name: "in", from: "outside", to: "store", flow: 50.0 },
    Fan { name: "out", from: "store", to: "outside", flow: 50.0 },
  ]

  with_server(() => {
    _ = call("ann", [create(1, "b", Description { rooms: ["store"], fans })])
    expect send("ann", `{"id":2,"op":"study","scenario":"b"}` + "\n").lines() == [
      `{"type":"case","id":2,"number":1,"total":3,"name":"as is","verdict":"passed",`
        + `"reversed":[],"stagnant":[],"weak":[]}`,
      `{"type":"case","id":2,"number":2,"total":3,"name":"stop in","verdict":"sealed",`
        + `"sealed_rooms":["store"]}`,
      `{"type":"case","id":2,"number":3,"total":3,"name":"stop out","verdict":"sealed",`
        + `"sealed_rooms":["store"]}`,
      `{"type":"study","id":2,"scenario":"b","revision":1,"verdict":"incomplete",`
        + `"counts":{"passed":1,"failed":0,"not_converged":0,"sealed":2},"worst":[]}`,
    ]
  })
}

test "a case that seals a duct adds nothing to a door's worst" {
  var parts = one_lab()
  parts.rooms.push("duct")
  parts.fans[1].to = "duct"
  parts.fans.push(Fan { name: "roof", from: "duct", to: "outside", flow: 150.0 })
  with_server(() => {
    expect digest(call("ann", [create(1, "b", parts), study(2, "b")])) == [
      "1/5 as is: passed",
      "2/5 stop supply: passed",
      "3/5 stop exhaust: sealed, duct",
      "4/5 stop roof: sealed, duct",
      "5/5 open door: passed",
      "b at revision 1: incomplete",
      "door in as is: 50 L/s, 25 Pa",
    ]
  })
}

test "a study whose cases don't converge is incomplete" {
  with_server(() => {
    hasty = Request.study(Study { id: 2, scenario: "b", max_iterations: 0 })
    expect digest(call("ann", [create(1, "b", one_lab()), hasty])) == [
      "1/4 as is: not_converged",
      "2/4 stop supply: not_converged",
      "3/4 stop exhaust: not_converged",
      "4/4 open door: not_converged",
      "b at revision 1: incomplete",
    ]
  })
}

test "a study with a bad case gets only an error, and leaves its id free" {
  setback = case_of("setback", [exhaust_at(120.0)])
  with_server(() => {
    _ = call("ann", [create(1, "b", one_lab())])
    expect call("ann", [study(2, "b", [setback, case_of("typo", [:stop("exhuast")])])])
        is [:error(Refused { id: 2, code: "not_found", message })]
      and message.contains("typo")
    expect call("ann", [study(2, "b", [setback, setback])])
      is [:error(Refused { id: 2, code: "invalid", .. })]
    expect call("ann", [study(2, "b", some([]))])
      is [:error(Refused { id: 2, code: "invalid", .. })]
  })
}

test "a study is of its scenario at the time, and uses no revision and keeps no solution" {
  with_server(() => {
    _ = call("ann", [create(1, "b", one_lab())])
    replies = simulate(only: [], () => {
      call("ann", [study(2, "b"), change(3, "b", [:stop("exhaust")])])
    })

    expect replies.has(:ok(Done { id: 3, revision: 2 })) and digest(replies) == study_of_b
    solved = result_of(4, call("ann", [solve(4, "b")]))
    expect solved.report.value.verdict is :failed and solved.started_from is none
  })
}

test "a study on a long line is answered like any other, while there's memory" {
  with_server(() => {
    _ = call("ann", [create(1, "b", one_lab())])
    expect digest(replies_in(send("ann", json.encode(study(2, "b")).pad_end(2 << 20) + "\n")))
      == study_of_b
    expect replies_in(send("ann", json.encode(study(3, "missing")).pad_end(2 << 20) + "\n"))
      is [:error(Refused { id: 3, code: "not_found", .. })]
  })
}
