import ./building { Building, Description, Direction, Opening }

// Judges a room that air passes straight through at the given rate, with a tolerance of 0.5.
fn judged(rate: F64, required: Direction?) -> Report {
  building = Building(Description {
    rooms: ["lab"],
    openings: [
      Opening { name: "door", from: "outside", to: "lab", coefficient: 1.0, required },
      Opening { name: "vent", from: "lab", to: "outside", coefficient: 1.0 },
    ],
  })

  judge(Solution.check(building, [0.0], [rate, rate], 0.5) else panic("it balances"))
}

test "a flow passes if it clearly runs the required way, or has none" {
  expect judged(0.50000000001, :forward).verdict is :passed
  expect judged(-0.50000000001, :backward).verdict is :passed
  expect judged(each(-9.0, 0.0, 9.0), none).verdict is :passed
}

test "a flow against the required direction is listed as reversed" {
  for report in [judged(-0.50000000001, :forward), judged(0.50000000001, :backward)] {
    expect report.verdict is :failed and report.reversed == ["door"] and report.stagnant == []
  }
}

test "a flow that's too slight to be sure of is listed as stagnant" {
  report = judged(each(-0.5, 0.0, 0.5), each(Direction.all))
  expect report.verdict is :failed and report.reversed == [] and report.stagnant == ["door"]
}
