import ./building { Building, Description, Direction, Opening }
import ./report { judge, not_converged, sealed }

// Air passes straight through a room at the given rate, and its door's drop is twice that.
fn through_door(rate: F64, required: Direction?) -> Report {
  building = Building(Description {
    rooms: ["lab"],
    openings: [
      Opening { name: "door", from: "outside", to: "lab", coefficient: 1.0, required },
      Opening { name: "vent", from: "lab", to: "outside", coefficient: 1.0 },
    ],
  })

  judge(
    building,
    Solution.check(building, [-2.0 * rate], [rate, rate], 0.5) else panic("it balances"),
    imbalance: 0.0,
  )
}

// The cases are named 0, 1 and so on.
fn summary_of(reports: [Report]) -> Summary {
  var summary = Summary()
  for i, ended in reports { summary.add("{i}", ended) }
  summary
}

test "a study passes if all its cases do, fails if any does, and is otherwise incomplete" {
  (passed, failed) = (through_door(5.0, :forward), through_door(-5.0, :forward))
  unsure = each(not_converged(9.0), sealed(["lab"], 9.0))
  expect summary_of([passed, passed]).verdict() is :passed
  expect summary_of([passed, unsure, passed]).verdict() is :incomplete
  expect summary_of([unsure, failed, passed]).verdict() is :failed
  expect summary_of([unsure]).worst.is_empty()
}

test "each rate and drop is measured in the direction that its own case requires" {
  reports = [through_door(-3.0, :forward), through_door(4.0, :backward), through_door(-9.0, none)]
  expect summary_of(reports).worst.values()
    == [Worst { name: "door", case: "1", rate: -4, drop: -8.0 }]
}

test "only an exact tie goes to the earlier case" {
  first = through_door(3.0, :forward)
  expect summary_of([first, through_door(-3.0, :backward)]).worst["door"].case == "0"
  expect summary_of([first, through_door(2.99999999999, :forward)]).worst["door"].case == "1"
}
