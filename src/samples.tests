// Buildings, problems and cases that several modules' tests use.
import json
import random
import ./building { Building, Description, Fan, FanFlow, MinDrop, Name, Opening }
import ./cases { ListedCase }
import ./changes { Change }
import ./solve { Problem }

// Air is blown into a corridor, and drawn through a door into a laboratory and out by its exhaust.
// Both rooms also leak to the outside.
pub fn suite() -> Description {
  Description {
    rooms: ["corridor", "lab"],
    openings: [
      Opening {
        name: "door",
        from: "corridor",
        to: "lab",
        coefficient: 20.0,
        open_coefficient: 1500.0,
        required: :forward,
      },
      Opening { name: "lobby", from: "corridor", to: "outside", coefficient: 30.0 },
      Opening { name: "window", from: "outside", to: "lab", coefficient: 5.0 },
    ],
    fans: [
      Fan { name: "corridor-supply", from: "outside", to: "corridor", flow: 190.0 },
      Fan { name: "lab-supply", from: "outside", to: "lab", flow: 300.0 },
      Fan { name: "exhaust", from: "lab", to: "outside", flow: 420.0 },
    ],
  }
}

// The exhaust takes 50 L/s more than the supply gives, and all of that comes in through the facade
// and the door. So the corridor is at -5 Pa, the lab is at -30 Pa, and the door holds 25 Pa.
pub fn one_lab() -> Description {
  Description {
    rooms: ["corridor", "lab"],
    openings: [
      Opening { name: "facade", from: "outside", to: "corridor", coefficient: 10.0, exponent: 1.0 },
      Opening {
        name: "door",
        from: "corridor",
        to: "lab",
        coefficient: 10.0,
        open_coefficient: 1000.0,
        required: :forward,
      },
    ],
    fans: [
      Fan { name: "supply", from: "outside", to: "lab", flow: 100.0 },
      Fan { name: "exhaust", from: "lab", to: "outside", flow: 150.0 },
    ],
  }
}

// `one_lab`, with this min_drop on its door.
pub fn lab_holding(min_drop: MinDrop?) -> Description {
  var parts = one_lab()
  parts.openings[1].min_drop = min_drop
  parts
}

// Sets the flow of `one_lab`'s exhaust.
pub fn exhaust_at(flow: FanFlow) -> Change { :put_fan(Fan { ..one_lab().fans[1], flow }) }

// Describes an opening that's required to run forward from its other side.
pub fn turned(opening: Opening) -> Opening {
  Opening { ..opening, from: opening.to, to: opening.from, required: :backward }
}

// A tangle of cracks, doors and fans of very different sizes. Every room has a path to the outside.
pub fn tangle(edit rng: random.Rng, room_count: Size) -> Description {
  var parts = Description { rooms: [] }, places: List<Text> = ["outside"]
  for i in 0..room_count {
    room = "room-{i}"
    for j in 0..rng.between(1, 3) {
      parts.openings.push(Opening {
        name: "opening-{i}-{j}",
        from: room,
        to: places[rng.below(places.size)],
        coefficient: 10.0.pow(2.0 * rng.float()),
        exponent: [0.5, 0.5, 0.65, 1.0][rng.below(4)],
        open_coefficient: 500.0 + 3000.0 * rng.float(),
        is_open: rng.chance(0.2),
        required: if rng.chance(0.3) {
          :forward
        } else if rng.chance(0.3) {
          :backward
        } else {
          none
        },
      })
    }

    for j in 0..rng.below(3) {
      other = if rng.chance(0.8) { "outside" } else { places[rng.below(places.size)] }
      is_supply = rng.chance(0.5)
      parts.fans.push(Fan {
        name: "fan-{i}-{j}",
        from: if is_supply { other } else { room },
        to: if is_supply { room } else { other },
        flow: 100.0 * rng.float() + 1.0,
        stall_pressure: if rng.chance(0.3) { 50.0 + 500.0 * rng.float() } else { none },
        is_running: rng.chance(0.8),
      })
    }

    parts.rooms.push(room)
    places.push(room)
  }

  parts
}

// Gives a min_drop to most of the openings that can have one.
pub fn with_min_drops(edit rng: random.Rng, take parts: Description) -> Description {
  for edit opening in parts.openings {
    if opening.required is not none and rng.chance(0.7) {
      opening.min_drop = [0.001, 0.25, 2.5, 30.0, 1_000.0][rng.below(5)]
    }
  }

  parts
}

pub fn problem_of(building: Building) -> Problem {
  Problem { building, tolerance: 0.001, max_iterations: 50 }
}

pub fn case_of(name: Name, changes: List<Change>) -> ListedCase {
  ListedCase { name, changes: Frozen.of(json.encode_raw(changes)) }
}
