// Setting a min_drop, and which openings a solve or a study then calls weak.
import server/scenarios
import ../building { Description, Fan, MinDrop, Opening }
import ../cases { ListedCase }
import ../changes { Change }
import ../main { with_server }
import ../protocol { Refused, Request, Solve, Solved, Study }
import ../report { Report }
import ../samples { case_of, exhaust_at, lab_holding, one_lab, turned }
import ../solution { Tolerance }
import ./client {
  call, change, create, describe, digest, fork, hundredths, lines_of, replies_in, result_of, send,
  solve, study,
}

with scenarios

// Sends the request, and then solves the scenario.
fn report_after(connection: Str, request: Request, scenario: Str = "b") -> Report {
  result_of(9, call(connection, [request, solve(9, scenario)])).report.value
}

fn solved_at(tolerance: Tolerance, scenario: Str) -> Solved {
  result_of(9, call("ann", [:solve(Solve { id: 9, scenario, tolerance })]))
}

fn door_rate(solved: Solved) -> F64? {
  solved.report.value.solution.map(found => hundredths(F64(found.flows[1].rate)))
}

test "a min_drop is accepted from 0.001 to 1000, and described only where it's set" {
  with_server(() => {
    request = lines_of([create(1, "b", lab_holding(2.5))])
    for number in ["0.001", "1000"] {
      expect replies_in(send(number, request.replace("2.5", number))) is [:ok(_)]
      described = send(number, lines_of([describe(2, "b")]))
      expect described.count("min_drop") == 1 and described.contains(`"min_drop":` + number + "}")
    }

    for number in ["0", "-5", "1000.5"] {
      expect replies_in(send(number, request.replace("2.5", number)))
        is [:error(Refused { code: "invalid", .. })]
    }
  })
}

test "a min_drop with no required direction is refused wherever an opening is given" {
  var parts = one_lab()
  parts.openings[0].min_drop = 2.5
  put = Change.put_opening(parts.openings[0])
  with_server(() => {
    _ = call("ann", [create(1, "b", one_lab())])
    for request in [
      create(2, "other", parts),
      fork(2, "other", "b", [put]),
      change(2, "b", [put]),
      study(2, "b", [case_of("tight facade", [put])]),
    ] {
      expect call("ann", [request]) is [:error(Refused { id: 2, code: "invalid", message })]
        and message.contains("min_drop")
    }
  })
}

test "a fork inherits a min_drop, which is excused while the door is open and goes with a put" {
  with_server(() => {
    _ = call("ann", [create(1, "b", lab_holding(10.0))])
    forked = report_after("ann", fork(2, "f", "b", [exhaust_at(120.0)]), "f")
    expect forked.verdict is :failed and forked.weak == ["door"]
    expect forked.solution?.rooms is some([corridor, lab])
      and hundredths(corridor.pressure - lab.pressure) == 4.0

    opened = report_after("ann", change(3, "f", [:open("door")]), "f")
    expect opened.verdict is :passed and opened.weak == []
    expect opened.solution is some(found) and hundredths(F64(found.flows[1].rate)) == 20.0
    expect report_after("ann", change(4, "f", [:close("door")]), "f").verdict is :failed

    plain_door = Change.put_opening(one_lab().openings[1])
    expect report_after("ann", change(5, "f", [plain_door]), "f").verdict is :passed
    expect call("ann", [describe(6, "f"), describe(7, "b")])
        is [:scenario(child), :scenario(parent)]
      and child.building.openings == one_lab().openings
      and parent.building == lab_holding(10.0)
    expect result_of(8, call("ann", [solve(8, "b")])).report.value.verdict is :passed
  })
}

test "a door with less than its min_drop is weak, whichever way it's described" {
  (min_drop, is_turned): (MinDrop?, Bool) = (each(none, 10.0, 30.0), each(false, true))
  var parts = lab_holding(min_drop)
  if is_turned { parts.openings[1] = turned(parts.openings[1]) }

  with_server(() => {
    hasty = Request.solve(Solve { id: 2, scenario: "b", max_iterations: 0 })
    unsolved = send("bob", lines_of([create(1, "b", parts), hasty]))
    expect unsolved.ends_with(`"verdict":"not_converged"}` + "\n")

    text = send("ann", lines_of([create(1, "b", parts), solve(2, "b")]))
    expect text.contains(
      if min_drop == 30.0 {
        `"verdict":"failed","reversed":[],"stagnant":[],"weak":["door"],`
      } else {
        `"verdict":"passed","reversed":[],"stagnant":[],"weak":[],`
      }
    )

    found = result_of(2, replies_in(text)).report.value.solution else panic("it converged")
    expect found.rooms.map(room => hundredths(room.pressure)) == [-5.0, -30.0]
    expect hundredths(F64(found.flows[1].rate)) == if is_turned { -50.0 } else { 50.0 }
  })
}

test "weak openings are in the building's order, and an open door excuses no other" {
  var parts = lab_holding(30.0)
  parts.openings[0] = Opening { ..parts.openings[0], required: :forward, min_drop: 6.0 }
  with_server(() => {
    shut = report_after("ann", create(1, "b", parts))
    expect shut.verdict is :failed and shut.weak == ["facade", "door"]
    opened = report_after("ann", change(2, "b", [:open("door")]))
    expect opened.verdict is :failed and opened.weak == ["facade"]
  })
}

test "a leak passes with 99.9% of its min_drop" {
  min_drop: MinDrop = each(4.0, 4.001, 4.004, 4.005)
  parts = Description {
    rooms: ["store"],
    openings: [
      Opening {
        name: "vent",
        from: "outside",
        to: "store",
        coefficient: 8.0,
        exponent: 1.0,
        required: :forward,
        min_drop,
      },
    ],
    fans: [Fan { name: "out", from: "store", to: "outside", flow: 32.0 }],
  }

  with_server(() => {
    ended = report_after("ann", create(1, "b", parts))
    expect ended.solution?.rooms is some([store]) and store.pressure == -4.0
    if min_drop < 4.005 {
      expect ended.verdict is :passed and ended.weak == []
    } else {
      expect ended.verdict is :failed and ended.weak == ["vent"]
    }
  })
}

test "a door that's designed for exactly its min_drop passes" {
  var linear = lab_holding(2.5)
  linear.openings[1] = Opening { ..linear.openings[1], coefficient: 10.4, exponent: 1.0 }
  linear.fans[1].flow = 126.0
  with_server(() => {
    ended = report_after("ann", create(1, "b", linear))
    expect ended.verdict is :passed
    expect ended.solution is some(found)
      and found.rooms.map(room => hundredths(room.pressure)) == [-2.6, -5.1]

    expect report_after("bob", create(1, "b", lab_holding(25.0))).verdict is :passed
    expect report_after("cat", create(1, "b", lab_holding(25.02))).verdict is :passed
    short = report_after("dan", create(1, "b", lab_holding(25.03)))
    expect short.verdict is :failed and short.weak == ["door"]
  })
}

test "a min_drop is judged at the flow that a fan's curve gives" {
  min_drop: MinDrop = each(16.0, 16.1)
  var parts = lab_holding(min_drop)
  parts.fans[1] = Fan { ..parts.fans[1], flow: 175.0, stall_pressure: 100.0 }
  with_server(() => {
    ended = report_after("ann", create(1, "b", parts))
    found = ended.solution else panic("it converged")
    expect found.rooms.map(room => hundredths(room.pressure)) == [-4.0, -20.0]
    expect found.flows.map(flow => hundredths(F64(flow.rate))) == [40.0, 40.0, 100.0, 140.0]
    if min_drop == 16.0 {
      expect ended.verdict is :passed
    } else {
      expect ended.verdict is :failed and ended.weak == ["door"]
    }
  })
}

test "a weak door between sealed rooms fails, whichever is listed first" {
  var parts = Description {
    rooms: ["ante", "lab"],
    openings: [Opening { ..lab_holding(2.5).openings[1], from: "ante", open_coefficient: none }],
    fans: [
      Fan { name: "in", from: "outside", to: "ante", flow: 15.5 },
      Fan { name: "out", from: "lab", to: "outside", flow: 16.0 },
    ],
  }

  if each(false, true) { parts.rooms.reverse() }
  with_server(() => {
    _ = call("ann", [create(1, "b", parts)])
    ended = solved_at(1, "b").report.value
    expect ended.verdict is :failed and ended.weak == ["door"]
  })
}

test "a loose tolerance can get a sound door called weak, and a finer one settles it" {
  var parts = lab_holding(2.5)
  parts.fans[1].flow = 116.0
  with_server(() => {
    expect report_after("ann", create(1, "b", parts)).verdict is :passed
    _ = call("ann", [fork(2, "f", "b", [exhaust_at(120.0)])])

    loose = solved_at(5, "f")
    expect loose.iterations == 0 and hundredths(loose.report.value.imbalance) == 4.0
    expect door_rate(loose) == 16.0
    expect loose.report.value.verdict is :failed and loose.report.value.weak == ["door"]

    fine = solved_at(0.001, "f")
    expect fine.report.value.verdict is :passed and door_rate(fine) == 20.0
  })
}

test "a study's case with a weak door fails, and the worst case still goes by the least rate" {
  cases: List<ListedCase> = [
    case_of("setback", [exhaust_at(120.0)]),
    case_of("propped", [:open("door")]),
  ]
  with_server(() => {
    text = send("ann", lines_of([create(1, "b", lab_holding(10.0)), study(2, "b", cases)]))
    expect digest(replies_in(text)) == [
      "1/3 as is: passed",
      "2/3 setback: failed, door weak",
      "3/3 propped: passed",
      "b at revision 1: failed",
      "door in setback: 20 L/s, 4 Pa",
    ]

    expect text.count(`"weak":[]`) == 2
    expect text.contains(`"counts":{"passed":2,"failed":1,"not_converged":0,"sealed":0}`)
  })
}

test "the case in which a door is weak needn't be its worst" {
  parts = lab_holding(10.0)
  worn_door = Opening { ..parts.openings[1], coefficient: 40.0 }
  worn = case_of("worn", [:put_opening(worn_door), exhaust_at(160.0)])
  with_server(() => {
    expect digest(call("ann", [create(1, "b", parts), study(2, "b", [worn])])) == [
      "1/2 as is: passed",
      "2/2 worn: failed, door weak",
      "b at revision 1: failed",
      "door in as is: 50 L/s, 25 Pa",
    ]
  })
}

test "a case that shuts an open door judges its min_drop" {
  var parts = lab_holding(2.5)
  parts.openings[1].is_open = true
  parts.fans[1].flow = 110.0
  with_server(() => {
    replies =
      call("ann", [create(1, "b", parts), study(2, "b", [case_of("shut", [:close("door")])])])
    expect digest(replies)[..3]
      == ["1/2 as is: passed", "2/2 shut: failed, door weak", "b at revision 1: failed"]
  })
}

test "a case's weak door fails, though the pressures that it starts from are close enough" {
  var parts = lab_holding(2.5), tolerance: Tolerance = 5, slower = exhaust_at(112.0)
  parts.fans[1].flow = 116.0
  match each("as it is", "turned", "nearly airtight") {
    "turned" => parts.openings[1] = turned(parts.openings[1])
    "nearly airtight" => {
      parts.openings[1].coefficient = 0.01
      parts.fans[1].flow = 100.016
      tolerance = 0.001
      slower = exhaust_at(100.0151)
    }
    else => {}
  }

  asked = Study { id: 2, scenario: "b", cases: [case_of("setback", [slower])], tolerance }
  with_server(() => {
    expect digest(call("ann", [create(1, "b", parts), :study(asked)]))[..3]
      == ["1/2 as is: passed", "2/2 setback: failed, door weak", "b at revision 1: failed"]
  })
}

test "setting, altering or removing a min_drop leaves a solved fork's pressures and flows" {
  var parts = one_lab()
  parts.fans[1].flow = 116.0
  min_drops: List<MinDrop?> = [2.5, 2.0, none]
  with_server(() => {
    _ = call("ann", [create(1, "b", parts), fork(2, "f", "b", [exhaust_at(115.1)])])
    for scenario in ["f", "b"] { _ = solved_at(1, scenario) }
    before = solved_at(1, "f")
    found = before.report.value.solution else panic("it converged")
    expect found.rooms.map(room => hundredths(room.pressure)) == [-1.51, -3.79]
    expect door_rate(before) == 15.1

    for i, min_drop in min_drops {
      _ = call("ann", [change(3, "f", [:put_opening(lab_holding(min_drop).openings[1])])])
      after = solved_at(1, "f")
      ended = after.report.value
      expect after.revision == 3 + i and ended.solution == found
      if min_drop == 2.5 {
        expect ended.verdict is :failed and ended.weak == ["door"]
      } else {
        expect ended.verdict is :passed
      }
    }
  })
}

test "a change that alters nothing keeps a solution current only if it puts an opening" {
  same_door = Change.put_opening(one_lab().openings[1])
  with_server(() => {
    _ = call("ann", [create(1, "b", one_lab()), fork(2, "f", "b", [exhaust_at(120.0)])])
    for scenario in ["b", "f"] { _ = call("ann", [solve(3, scenario)]) }

    after_put = result_of(5, call("ann", [change(4, "f", [same_door]), solve(5, "f")]))
    expect after_put.revision == 3 and after_put.started_from == "f" and after_put.iterations == 0
    after_empty = result_of(7, call("ann", [change(6, "f", []), solve(7, "f")]))
    expect after_empty.revision == 4 and after_empty.started_from == "b"

    for ended in [after_put.report.value, after_empty.report.value] {
      expect ended.verdict is :passed
      expect ended.solution is some(found)
        and found.rooms.map(room => hundredths(room.pressure)) == [-2.0, -6.0]
    }
  })
}
