import ./building { Coefficient, Description, Direction }

// Judges a room that air passes straight through at the given rate, with a tolerance of 0.5. The
// drop is across its door.
pub fn judged(rate: F64, required: Direction?, drop: F64 = 0.0) -> Report {
  building = Building(Description {
    rooms: ["lab"],
    openings: [
      Opening { name: "door", from: "outside", to: "lab", coefficient: 1.0, required },
      Opening { name: "vent", from: "lab", to: "outside", coefficient: 1.0 },
    ],
  })

  found = Solution.check(building, [0.0 - drop], [rate, rate], 0.5) else panic("it balances")
  judge(building, found, imbalance: 0.0)
}

test "a flow passes if it clearly runs the required way, or has none" {
  expect judged(0.50000000001, :forward).verdict is :passed
  expect judged(-0.50000000001, :backward).verdict is :passed
  expect judged(each(-9.0, 0.0, 9.0), none).verdict is :passed
}

test "a flow against the required direction is listed as reversed" {
  for report in [judged(-0.50000000001, :forward), judged(0.50000000001, :backward)] {
    expect report.verdict is :failed and report.reversed == ["door"] and report.stagnant == []
  }
}

test "a flow that's too slight to be sure of is listed as stagnant" {
  report = judged(each(-0.5, 0.0, 0.5), each(Direction.all))
  expect report.verdict is :failed and report.reversed == [] and report.stagnant == ["door"]
}

// Judges a door that has to hold 4 Pa into a lab, whichever way the door is described. The rate is
// into the lab.
fn judged_at(
  rate: F64,
  imbalance: F64 = 0.0,
  coefficient: Coefficient = 1.0,
  is_open: Bool = false,
) -> Report {
  (from, to, required, sign) =
    each(("outside", "lab", Direction.forward, 1.0), ("lab", "outside", Direction.backward, -1.0))
  vent = Opening { name: "vent", from: "lab", to: "outside", coefficient: 1.0 }
  door = Opening {
    ..vent,
    name: "door",
    from,
    to,
    coefficient,
    open_coefficient: 9.0,
    is_open,
    required,
    min_drop: 4.0,
  }

  building = Building(Description { rooms: ["lab"], openings: [door, vent] })
  found = Solution.check(building, [0.0], [sign * rate, rate], 0.5) else panic("it balances")
  judge(building, found, imbalance)
}

test "the air at 99.9% of the min_drop is enough, once the imbalance is taken off the rate" {
  // 3.996^0.5 = 1.998999749874...
  imbalance = each(0.0, 0.25)
  enough = judged_at(1.99899974988 + imbalance, imbalance)
  short = judged_at(1.99899974987 + imbalance, imbalance)
  expect enough.verdict is :passed and enough.weak == []
  expect short.verdict is :failed and short.weak == ["door"]
}

test "a drop the wrong way doesn't count toward a min_drop" {
  report = judged_at(-10.0)
  expect report.reversed == ["door"] and report.weak == ["door"]
}

test "a stagnant door fails, and is weak only if its drop is too small" {
  (still, tight) = (judged_at(0.0), judged_at(0.1, coefficient: 0.03))
  expect still.verdict is :failed and still.stagnant == ["door"] and still.weak == ["door"]
  expect tight.verdict is :failed and tight.stagnant == ["door"] and tight.weak == []
}

test "an open door is excused from its min_drop, but not from its direction" {
  rate = each(-2.0, 0.0, 2.0)
  report = judged_at(rate, is_open: true)
  expect report.weak == [] and (report.verdict is :passed) == (rate > 0.0)
}
