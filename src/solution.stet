// A solved scenario, in the very numbers that the client is sent. The solver only proposes one.
// This module checks it, and no other can make or alter a Solution.
import json { Json }
import ./building { Building, Direction, max_links, Name, outside }

// Rates are exact decimals, so that no rounding comes between the check and the client.
pub type LitersPerSecond = Decimal(11)
pub type Tolerance = LitersPerSecond where 0.000001 <= it <= 100, "must be 0.000001 to 100"

// Rounding moves a rate by up to half a unit, at both ends of its link. Even in the largest
// building, that leaves most of any tolerance to the solver.
claim every tolerance: Tolerance { max_links <= tolerance.units / 4 }

pub data Room { name: Name, pressure: F64 }

// A negative rate runs from `to` to `from`.
pub data Flow {
  name: Name,
  from: Name,
  to: Name,
  rate: LitersPerSecond,
  required: Direction? = none,
}

pub type Solution {
  pub readonly tolerance: Tolerance,
  pub readonly rooms: List<Room>,
  pub readonly flows: List<Flow>,
}
  // The air entering each room matches the air leaving it, within the tolerance.
  // allow(slow-guard): the server only writes a Solution, and tests read small ones.
  claim every room in @rooms {
    -@tolerance.units
      <= entering(@flows, room.name) - leaving(@flows, room.name)
      <= @tolerance.units
  }

  // All the rooms' gaps together are within it too, so they can't add up to turn a door's flow.
  // allow(slow-guard): as above.
  claim total_gap(@rooms, @flows) <= @tolerance.units

pub Solution is Json

spec fn entering(flows: [Flow], room: Name) -> Int {
  flows.sum(flow => if flow.to == room { flow.rate.units } else { 0 })
}

spec fn leaving(flows: [Flow], room: Name) -> Int {
  flows.sum(flow => if flow.from == room { flow.rate.units } else { 0 })
}

spec fn total_gap(rooms: [Room], flows: [Flow]) -> Int {
  rooms.sum(room => (entering(flows, room.name) - leaving(flows, room.name)).abs())
}

// Returns none unless the rates balance. There's a pressure for each room, and a rate for each
// opening and then each fan.
pub fn Solution.check(
  building: Building,
  pressures: [F64],
  rates: [F64],
  tolerance: Tolerance,
) -> Solution? {
  require pressures.size == building.parts.rooms.size
  require rates.size == building.parts.openings.size + building.parts.fans.size

  // It has the tolerance that was asked for, and leaves nothing of the building out.
  claim if result is some(solution) {
    solution.tolerance == tolerance and covers(solution, building)
  }

  // Each room has its own pressure, and each opening and fan its own rate.
  claim if result is some(solution) {
    (every i, room in solution.rooms { identical(room.pressure, pressures[i]) })
      and every i, flow in solution.flows {
        flow.rate == LitersPerSecond.from_float(rates[i], :half_even)
      }
  }

  rooms = List.filled_by(pressures.size, i => Room {
    name: building.parts.rooms[i],
    pressure: pressures[i],
  })

  var flows = List<Flow>()
  for opening in building.parts.openings {
    rate = try LitersPerSecond.from_float(rates[flows.size], :half_even)
    flows.push(Flow {
      name: opening.name,
      from: opening.from,
      to: opening.to,
      rate,
      required: opening.required,
    })
  }

  for fan in building.parts.fans {
    rate = try LitersPerSecond.from_float(rates[flows.size], :half_even)
    flows.push(Flow { name: fan.name, from: fan.from, to: fan.to, rate })
  }

  if not is_balanced(rooms, flows, tolerance) { return none }
  Solution { tolerance, rooms, flows }
}

// The pressure in each room, and outside.
pub fn Solution.pressures(self) -> Map<Name, F64> {
  claim every place: Name { identical(result.get(place), pressure_in(self, place)) }

  var pressures = Map<Name, F64>()
  for at, room in @rooms {
    invariant every place: Name {
      identical(pressures.get(place), @rooms[..at].last_where(each => each.name == place)?.pressure)
    }

    pressures[room.name] = room.pressure
  }

  pressures[outside] = 0.0
  pressures
}

spec fn pressure_in(solution: Solution, place: Name) -> F64? {
  if place == outside { return 0.0 }
  solution.rooms.last_where(room => room.name == place)?.pressure
}

pub spec fn covers(solution: Solution, building: Building) -> Bool {
  parts = building.parts.value
  solution.rooms.size == parts.rooms.size
    and solution.flows.size == parts.openings.size + parts.fans.size
    and (every i, room in parts.rooms { solution.rooms[i].name == room })
    and (every i, opening in parts.openings {
      flow = solution.flows[i]
      flow.name == opening.name
        and flow.from == opening.from
        and flow.to == opening.to
        and flow.required == opening.required
    })
    and (every i, fan in parts.fans {
      flow = solution.flows[parts.openings.size + i]
      flow.name == fan.name
        and flow.from == fan.from
        and flow.to == fan.to
        and flow.required is none
    })
}

// The gaps of all the rooms together have to be within the tolerance, and not just each one. Gaps
// can add up along a corridor, and it's their total that bounds the error in a door's flow.
fn is_balanced(rooms: [Room], flows: [Flow], tolerance: Tolerance) -> Bool {
  claim result == (total_gap(rooms, flows) <= tolerance.units)
  claim if result {
    every room in rooms {
      (entering(flows, room.name) - leaving(flows, room.name)).abs() <= tolerance.units
    }
  }

  var surpluses = Map<Name, i128>()
  for at, flow in flows {
    invariant every room: Name {
      (surpluses.get(room) else 0) == entering(flows[..at], room) - leaving(flows[..at], room)
    }

    surpluses.get_or_insert(flow.to, 0) += flow.rate.units
    surpluses.get_or_insert(flow.from, 0) -= flow.rate.units
  }

  // A room that no flow touches has no surplus.
  rooms.sum(room => (surpluses.get(room.name) else 0).abs()) <= tolerance.units
}
