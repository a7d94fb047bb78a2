import random

test "pressure drops add up along a chain, and parallel edges share a flow" {
  edges = [Edge { from: 0, to: 1 }, Edge { from: 1, to: 2 }, Edge { from: 2, to: 1 }]
  expect Plan([true, false, false], edges).solve([2.0, 1.0, 3.0], [0.0, 0.0, 8.0])
    == [0.0, 4.0, 6.0]
}

test "a crack beside a huge opening isn't lost to rounding" {
  edges = [Edge { from: 0, to: 1 }, Edge { from: 1, to: 2 }]
  for pressure in Plan([true, false, false], edges).solve([1e-9, 1e9], [0.0, 0.0, 1e-9])[1..] {
    expect (pressure - 1.0).abs() < 1e-12
  }
}

test "it recovers the pressures that the supplies were worked out from" (seed: u32) {
  var rng = random.new(seed)
  count = rng.between(2, 80)
  is_held = List.filled_by(count, node => node == 0 or rng.chance(0.1))
  expected = is_held.map(held => if held { 0.0 } else { rng.normal() })

  var edges = List<Edge>()
  for node in 1..count {
    for _ in 0..rng.between(1, 4) { edges.push(Edge { from: node, to: rng.below(node) }) }
  }

  conductances = edges.map(_ => 0.1 + 10.0 * rng.float())
  var supplies = List.filled(count, 0.0)
  for i, edge in edges {
    flow = conductances[i] * (expected[edge.from] - expected[edge.to])
    supplies[edge.from] += flow
    supplies[edge.to] -= flow
  }

  for node, pressure in Plan(is_held, edges).solve(conductances, supplies) {
    expect (pressure - expected[node]).abs() < 1e-9
  }
}
