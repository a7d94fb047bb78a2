// Finds the pressures in a network whose flows are proportional to pressure differences.
//
// It eliminates one node at a time, which is a sparse Cholesky factorization. An open door can
// conduct a billion times as well as a crack, so iterative methods crawl here. Each pivot is added
// up from positive terms, and not found by subtraction, so that ratio doesn't spoil its accuracy.
import bitset { BitSet }

pub data Edge { from: Size, to: Size }

// Where an edge's conductance goes. An edge is grounded if just one of its ends is held at zero.
type Place = entry(Size) | ground(column: Size) | unused

// The part of the work that depends only on the network's shape. There's a column for each free
// node, with an entry for each later column that it's joined to by the time it's eliminated.
pub type Plan {
  node_count: Size,
  nodes: List<Size>,   // Each column's node.
  starts: List<Size>,  // Column c's entries are starts[c]..starts[c + 1].
  rows: List<u32>,     // Each entry's later column, in rising order within a column.
  places: List<Place>,
}

// Every free node must have a path of edges to a held one.
pub fn Plan.new(is_held: [Bool], edges: [Edge]) -> Plan {
  (nodes, neighbors) = elimination_order(is_held, edges)
  var columns = List<Size?>.filled(is_held.size, none)
  for column, node in nodes { columns[node] = column }

  var starts: List<Size> = [0], rows = List<u32>()
  for node in nodes {
    later = neighbors[node].list().map(other => u32(columns[other] else panic("it's free")))
    rows.append(later.sorted())
    starts.push(rows.size)
  }

  places = edges.map(edge => match (columns[edge.from], columns[edge.to]) {
    (some(a), some(b)) => {
      (first, end) = (starts[min(a, b)], starts[min(a, b) + 1])
      Place.entry(first + rows[first..end].partition_point(row => row < max(a, b)))
    }
    (some(column), none) | (none, some(column)) => Place.ground(column)
    (none, none) => Place.unused
  })

  Plan { node_count: is_held.size, nodes, starts, rows, places }
}

// Eliminating a node joins all its neighbors, so this takes the one with the fewest each time.
// Returns the free nodes in order, and the neighbors that each node had at its turn.
fn elimination_order(is_held: [Bool], edges: [Edge]) -> (List<Size>, List<BitSet>) {
  var neighbors = List.filled(is_held.size, BitSet())
  for edge in edges {
    if is_held[edge.from] or is_held[edge.to] { continue }
    neighbors[edge.from].add(edge.to)
    neighbors[edge.to].add(edge.from)
  }

  var degrees = neighbors.map(set => set.count()), order = List<Size>(), left = List<Size>()
  for node in 0..is_held.size {
    if not is_held[node] { left.push(node) }
  }

  while left.find_min_by(node => degrees[node]) is some(index) {
    node = left.swap_remove(index)
    order.push(node)
    joined = copy neighbors[node]
    for other in joined.iter() {
      edit theirs = neighbors[other]
      theirs.add_all(joined)
      theirs.remove(other)
      theirs.remove(node)
      degrees[other] = theirs.count()
    }
  }

  (order, neighbors)
}

// Returns the pressure at each node that makes the edges carry away each free node's supply. There
// is a positive conductance for each edge, and a supply for each node.
pub fn Plan.solve(self, conductances: [F64], supplies: [F64]) -> List<F64> {
  require conductances.size == @places.size, supplies.size == @node_count

  var weights = List.filled(@rows.size, 0.0), grounds = List.filled(@nodes.size, 0.0)
  for edge, place in @places {
    match place {
      :entry(entry) => weights[entry] += conductances[edge]
      :ground(column) => grounds[column] += conductances[edge]
      :unused => {}
    }
  }

  var loads = @nodes.map(node => supplies[node])
  pivots = @eliminate(edit weights, edit grounds, edit loads)

  var pressures = List.filled(@node_count, 0.0)
  for column, node in reverse @nodes {
    var total = loads[column]
    for entry in @starts[column]..@starts[column + 1] {
      total += weights[entry] * pressures[@nodes[@rows[entry]]]
    }

    pressures[node] = total / pivots[column]
  }

  pressures
}

// Gives each column its share of the weights, grounds and loads of the earlier ones that it's
// joined to. Returns each column's total conductance at the time that it's eliminated.
fn Plan.eliminate(self, edit weights: [F64], edit grounds: [F64], edit loads: [F64]) -> List<F64> {
  var pivots = List<F64>(), gains = List.filled(@nodes.size, 0.0)

  // A finished column waits in the list of the next row that it has an entry for.
  var waiting = List.filled(@nodes.size, List<(Size, Size)>())
  for column in 0..@nodes.size {
    for (earlier, entry) in replace(edit waiting[column], []) {
      share = weights[entry] / pivots[earlier]
      grounds[column] += share * grounds[earlier]
      loads[column] += share * loads[earlier]
      end = @starts[earlier + 1]
      for later in entry + 1..end { gains[@rows[later]] += share * weights[later] }
      if entry + 1 < end { waiting[@rows[entry + 1]].push((earlier, entry + 1)) }
    }

    (first, end) = (@starts[column], @starts[column + 1])
    var pivot = grounds[column]
    for entry in first..end {
      weights[entry] += replace(edit gains[@rows[entry]], 0.0)
      pivot += weights[entry]
    }

    pivots.push(pivot)
    if first < end { waiting[@rows[first]].push((column, first)) }
  }

  pivots
}
