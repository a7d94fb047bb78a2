import ./building { Direction }
import ./report { judged, not_converged, sealed }

// The cases are named 0, 1 and so on.
fn summary_of(reports: [Report]) -> Summary {
  var summary = Summary()
  for i, ended in reports { summary.add("{i}", ended) }
  summary
}

test "a study passes if all its cases do, fails if any does, and is otherwise incomplete" {
  (passed, failed) = (judged(5.0, :forward), judged(-5.0, :forward))
  unsure = each(not_converged(9.0), sealed(["lab"], 9.0))
  expect summary_of([passed, passed]).verdict() is :passed
  expect summary_of([passed, unsure, passed]).verdict() is :incomplete
  expect summary_of([unsure, failed, passed]).verdict() is :failed
  expect summary_of([unsure]).worst.is_empty()
}

test "each rate and drop is measured in the direction that its own case requires" {
  reports = [
    judged(-3.0, :forward, drop: -6.0),
    judged(4.0, :backward, drop: 8.0),
    judged(-9.0, none, drop: -18.0),
  ]
  expect summary_of(reports).worst.values()
    == [Worst { name: "door", case: "1", rate: -4, drop: -8.0 }]
}

test "only an exact tie goes to the earlier case" {
  first = judged(3.0, :forward)
  expect summary_of([first, judged(-3.0, :backward)]).worst["door"].case == "0"
  expect summary_of([first, judged(2.99999999999, :forward)]).worst["door"].case == "1"
}

test "a drop of zero has no minus sign, whichever direction is required" {
  expect summary_of([judged(0.0, each(Direction.all))]).worst["door"].drop.bits() == 0
}
