import random
import ./building { Description, Fan, Opening }
import ./model { plain_flows }
import ./samples { tangle }

fn settled(parts: Description, known: Map<Name, F64> = Map()) -> Estimate {
  solver = Solver(Building(parts))
  var estimate = solver.start(known)
  for _ in 0..30 {
    if estimate.imbalance() < 1e-5 { return estimate }
    estimate = solver.step(estimate)
  }

  panic("it didn't converge")
}

fn are_close(actual: [F64], expected: [F64]) -> Bool {
  actual.size == expected.size
    and every i in 0..actual.size { (actual[i] - expected[i]).abs() < 1e-3 }
}

fn one_room(opening: Opening, fan: Fan) -> Description {
  Description { rooms: ["lab"], openings: [opening], fans: [fan] }
}

const gap = Opening { name: "gap", from: "outside", to: "lab", coefficient: 10.0 }
const exhaust = Fan { name: "exhaust", from: "lab", to: "outside", flow: 80.0 }

test "one room settles where a calculation by hand puts it" {
  // 10 * 64^0.5 = 80, and 10 * 16^0.75 = 80.
  expect are_close(settled(one_room(gap, exhaust)).room_pressures(), [-64.0])
  expect are_close(settled(one_room(Opening { ..gap, exponent: 0.75 }, exhaust)).room_pressures(), [
    -16.0,
  ])

  // An open door is an orifice, whatever its exponent when shut: 40 * 4^0.5 = 80.
  door = Opening { ..gap, exponent: 0.75, open_coefficient: 40.0, is_open: true }
  expect are_close(settled(one_room(door, exhaust)).room_pressures(), [-4.0])

  // 80 * (1 - 16 / 32) = 40 = 10 * 16^0.5.
  weak = settled(one_room(gap, Fan { ..exhaust, stall_pressure: 32.0 }))
  expect are_close(weak.room_pressures(), [-16.0]) and are_close(weak.flows, [40.0, 40.0])
}

test "a fan runs backward against more than its stall pressure" {
  // 10 * 64^0.5 = 80, and 20 * (1 - 64 / 32) = -20.
  supply = Fan { name: "supply", from: "outside", to: "lab", flow: 100.0 }
  weak = Fan { ..supply, name: "weak", flow: 20.0, stall_pressure: 32.0 }
  parts = Description { rooms: ["lab"], openings: [gap], fans: [supply, weak] }
  expect are_close(settled(parts).flows, [-80.0, 100.0, -20.0])
}

test "a room whose fan stops returns to the pressure outside" {
  stopped = one_room(gap, Fan { ..exhaust, is_running: false })
  expect are_close(settled(stopped, Map.of_pairs([("lab", -64.0)])).flows, [0.0, 0.0])
}

test "in a sealed group of rooms, pressures are relative to the first" {
  parts = Description {
    rooms: ["lab", "plenum"],
    openings: [Opening { ..gap, from: "plenum" }],
    fans: [Fan { ..exhaust, to: "plenum" }],
  }

  expect are_close(settled(parts, Map.of_pairs([("lab", 7.0)])).room_pressures(), [0.0, 64.0])
}

test "any building settles on the same flows from any start, and they obey the laws" (seed: u32) {
  var rng = random.new(seed)
  parts = tangle(edit rng, rng.between(1, 40))
  cold = settled(parts)
  expect are_close(cold.flows, plain_flows(parts, cold.room_pressures()))

  var wild = Map<Name, F64>()
  for room in parts.rooms { wild[room] = 1000.0 * rng.normal() }
  expect are_close(settled(parts, wild).flows, cold.flows)
}
