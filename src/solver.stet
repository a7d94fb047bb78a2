// Adjusts room pressures, a step at a time, toward those at which the airflows balance.
import graph { UnionFind }
import ./building { Building, Name, outside }
import ./law { Law }
import ./linear { Edge, Plan }
import ./solution { LitersPerSecond, Tolerance }

// Node 0 is the outside, and the rooms follow in order.
data Link { from: Size, to: Size, law: Law }

pub type Solver {
  rooms: List<Name>,
  links: List<Link>,  // The openings in order, and then the fans.

  // Nodes that affect each other's pressure form a group, and the first is the anchor of them all.
  // An anchor stays at 0 Pa, since in a group that's sealed off only differences mean anything.
  anchors: List<Size>,
  plan: Plan,
}

// A pressure is the sum of two floats. The drop through an open door can be so small a part of the
// pressures on each side that one float's places wouldn't give its flow to within the tolerance.
data Pressure { rounded: F64, rest: F64 = 0.0 }

// This is Knuth's two-sum, which finds exactly what an addition rounded off.
fn Pressure.plus(self, rise: F64) -> Pressure {
  added = rise + @rest
  rounded = @rounded + added
  kept = rounded - @rounded
  Pressure { rounded, rest: (@rounded - (rounded - kept)) + (added - kept) }
}

pub type Estimate {
  pressures: List<Pressure>,      // By node.
  pub readonly flows: List<F64>,  // By link, at those pressures.
  surpluses: List<F64>,           // By node, the air that enters less the air that leaves.
  wanted_flows: List<F64>,        // By link, the balanced flows that the last step aimed for.
}

pub fn Solver.new(building: Building) -> Solver {
  parts = building.parts.value
  var nodes = Map<Text, Size>(), links = List<Link>()
  nodes[outside] = 0
  for i, room in parts.rooms { nodes[room] = i + 1 }
  for opening in parts.openings {
    links.push(Link {
      from: nodes[opening.from],
      to: nodes[opening.to],
      law: law.of_opening(opening),
    })
  }

  for fan in parts.fans {
    links.push(Link { from: nodes[fan.from], to: nodes[fan.to], law: law.of_fan(fan) })
  }

  anchors = find_anchors(nodes.size, links)
  is_held = List.filled_by(nodes.size, node => anchors[node] == node)
  edges = links.filter(conducts).map(link => Edge { from: link.from, to: link.to })
  Solver { rooms: parts.rooms, links, anchors, plan: Plan(is_held, edges) }
}

fn conducts(link: Link) -> Bool { link.law is not :constant(_) }

fn find_anchors(node_count: Size, links: [Link]) -> List<Size> {
  var groups = UnionFind(), firsts = Map<Size, Size>(), anchors = List<Size>()
  for link in links {
    if conducts(link) { _ = groups.union(link.from, link.to) }
  }

  for node, group in groups.labels(node_count) { anchors.push(firsts.get_or_insert(group, node)) }
  anchors
}

// Returns the rooms of each sealed group whose fans don't match. No pressures can balance those.
pub fn Solver.rooms_that_cannot_balance(self, tolerance: Tolerance) -> List<Name> {
  var surpluses = List.filled(@anchors.size, i128(0)), rooms = List<Name>()
  for link in @links {
    :constant(flow) = link.law else continue
    rate = LitersPerSecond.from_float(flow, :half_even) else panic("a fan's flow is in range")
    surpluses[@anchors[link.from]] -= rate.units
    surpluses[@anchors[link.to]] += rate.units
  }

  // The tolerance is for all the gaps together, and the other rooms need a little of it. So blame
  // each group that uses up its share.
  gaps = surpluses[1..].map(surplus => surplus.abs())
  if gaps.sum() < tolerance.units { return [] }
  shares = gaps.count(gap => gap > 0)
  for i, room in @rooms {
    anchor = @anchors[i + 1]
    if anchor != 0 and surpluses[anchor].abs() * shares >= tolerance.units { rooms.push(room) }
  }

  rooms
}

// A room that isn't in `known` starts at 0 Pa.
pub fn Solver.start(self, known: Map<Name, F64>) -> Estimate {
  var given: List<F64> = [0.0]
  for room in @rooms { given.push(known.get(room) else 0.0) }
  pressures =
    List.filled_by(given.size, node => Pressure { rounded: given[node] - given[@anchors[node]] })
  var first = @estimate(pressures, [])
  first.wanted_flows = first.flows
  first
}

// Treats each link's law as a straight line, and moves to the pressures that would then balance.
pub fn Solver.step(self, last: Estimate) -> Estimate {
  var slopes = List<F64>(), conductances = List<F64>()
  for i, link in @links {
    slopes.push(link.law.slope(drop_along(link, last.pressures), last.wanted_flows[i]))
    if conducts(link) { conductances.push(slopes[i]) }
  }

  rises = @plan.solve(conductances, last.surpluses)
  added_drops = @links.map(link => rises[link.from] - rises[link.to])
  @estimate(
    List.filled_by(rises.size, node => last.pressures[node].plus(rises[node])),
    List.filled_by(@links.size, i => last.flows[i] + slopes[i] * added_drops[i]),
  )
}

// Only the rounded pressures are sent and kept, so it's best if an answer's flows follow from just
// those. This drops the rest, unless that would cost over half of what's left of the tolerance.
pub fn Solver.round_off(self, take fine: Estimate, tolerance: Tolerance) -> Estimate {
  rough =
    @estimate(fine.pressures.map(each => Pressure { rounded: each.rounded }), fine.wanted_flows)
  if rough.imbalance() <= (fine.imbalance() + F64(tolerance)) / 2.0 { rough } else { fine }
}

fn drop_along(link: Link, pressures: [Pressure]) -> F64 {
  (from, to) = (pressures[link.from], pressures[link.to])
  (from.rounded - to.rounded) + (from.rest - to.rest)
}

fn Solver.estimate(self, take pressures: List<Pressure>, take wanted_flows: List<F64>) -> Estimate {
  flows = @links.map(link => link.law.flow(drop_along(link, pressures)))
  var surpluses = List.filled(pressures.size, 0.0)
  for i, link in @links {
    surpluses[link.from] -= flows[i]
    surpluses[link.to] += flows[i]
  }

  Estimate { pressures, flows, surpluses, wanted_flows }
}

pub fn Estimate.room_pressures(self) -> List<F64> { @pressures[1..].map(each => each.rounded) }

// The gaps between the air that enters and leaves each room, added up over all the rooms.
pub fn Estimate.imbalance(self) -> F64 { @surpluses[1..].sum(surplus => surplus.abs()) }
