import random
import ./samples { suite, tangle }

fn after(parts: Description, changes: [Change]) -> Description {
  applied(Building(parts), changes).parts.value
}

fn suite_after(changes: [Change]) -> Description { after(suite(), changes) }

test "doors open and close, and fans stop and start" {
  var expected = suite()
  expected.openings[0].is_open = true
  expected.fans[2].is_running = false
  expect suite_after([:open("door"), :stop("exhaust")]) == expected
  expect suite_after([:open("door"), :stop("exhaust"), :close("door"), :start("exhaust")])
    == suite()
}

test "a door or a fan that's already as asked stays so" {
  change =
    each(Change.open("door"), Change.close("door"), Change.start("exhaust"), Change.stop("exhaust"))
  expect suite_after([change, change]) == suite_after([change])
}

test "a put replaces what has its name, and otherwise adds" {
  window = Opening { name: "window", from: "outside", to: "lab", coefficient: 9.0 }
  hatch = Opening { name: "hatch", from: "lab", to: "store", coefficient: 2.0 }
  exhaust = Fan { name: "exhaust", from: "lab", to: "outside", flow: 500.0 }
  hood = Fan { name: "hood", from: "store", to: "outside", flow: 50.0 }
  expect suite_after([
    :put_opening(window),
    :put_opening(hatch),
    :put_fan(exhaust),
    :put_fan(hood),
    :add_room("store"),
  ])
    == Description {
      rooms: ["corridor", "lab", "store"],
      openings: [suite().openings[0], suite().openings[1], window, hatch],
      fans: [suite().fans[0], suite().fans[1], exhaust, hood],
    }
}

test "a room can be removed only along with what leads to it" {
  expect suite_after([:remove_room("corridor")]) fails :invalid(_)
  expect suite_after([
    :remove_room("corridor"),
    :remove_opening("door"),
    :remove_opening("lobby"),
    :remove_fan("corridor-supply"),
  ])
    == Description {
      rooms: ["lab"],
      openings: [suite().openings[2]],
      fans: [suite().fans[1], suite().fans[2]],
    }
}

test "a change to the wrong kind of thing is refused" {
  expect suite_after([:open("exhaust")]) fails :not_found(_)
  expect suite_after([:stop("door")]) fails :not_found(_)
  expect suite_after([:remove_room("outside")]) fails :not_found(_)
  expect suite_after([:close("window")]) fails :invalid(_)
}

test "a request can have as many changes as the limit, and no more" {
  _ = suite_after(List.filled(1_000, Change.stop("exhaust")))
  expect suite_after(List.filled(1_001, Change.stop("exhaust"))) fails :too_large(_)
}

test "a change to any opening does what it says, and nothing else" (seed: u32) {
  var rng = random.new(seed)
  (parts, others) = (tangle(edit rng, 5), tangle(edit rng, 5).openings)
  for i, opening in parts.openings {
    name = opening.name
    other = Opening { ..others[rng.below(others.size)], name }
    cases: List<(Change, List<Opening>)> = [
      (:open(name), [Opening { ..opening, is_open: true }]),
      (:close(name), [Opening { ..opening, is_open: false }]),
      (:put_opening(other), [other]),
      (:remove_opening(name), []),
    ]

    for (change, in_its_place) in cases {
      openings = parts.openings[..i] + in_its_place + parts.openings[i + 1..]
      expect after(parts, [change]) == Description { ..parts, openings }
    }
  }
}

test "a change to any fan does what it says, and nothing else" (seed: u32) {
  var rng = random.new(seed)
  parts = tangle(edit rng, 8)
  for i, fan in parts.fans {
    name = fan.name
    other = Fan { ..parts.fans[rng.below(parts.fans.size)], name }
    cases: List<(Change, List<Fan>)> = [
      (:start(name), [Fan { ..fan, is_running: true }]),
      (:stop(name), [Fan { ..fan, is_running: false }]),
      (:put_fan(other), [other]),
      (:remove_fan(name), []),
    ]

    for (change, in_its_place) in cases {
      fans = parts.fans[..i] + in_its_place + parts.fans[i + 1..]
      expect after(parts, [change]) == Description { ..parts, fans }
    }
  }
}

test "removing any room leaves the others in order" {
  parts = Description { rooms: ["a", "b", "c", "d"] }
  for gone in parts.rooms {
    expect after(parts, [:remove_room(gone)]).rooms == parts.rooms.filter(room => room != gone)
  }
}
