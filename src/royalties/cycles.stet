// The two graph searches that the rules rest on. The graph library has both for named nodes, but
// claims nothing about them.
import graph { Graph, SortResult }

// Whether each node points to the next, and the last to the first.
pub spec fn is_cycle<N: Key>(nodes: [N], edges: [(N, N)]) -> Bool {
  nodes.size > 0
    and edges.has((nodes[nodes.size - 1], nodes[0]))
    and every at in 1..nodes.size { edges.has((nodes[at - 1], nodes[at])) }
}

pub spec fn is_within<N: Key>(nodes: [N], group: [N]) -> Bool {
  every node in nodes { group.has(node) }
}

// Whether each node comes after all that it points to.
pub spec fn is_in_order<N: Key>(order: [N], edges: [(N, N)]) -> Bool {
  every edge in edges {
    order.has(edge.0) and every at, node in order {
      if node == edge.0 { order[..at].has(edge.1) }
    }
  }
}

pub spec fn is_linked<N: Key>(node: N, edges: [(N, N)]) -> Bool {
  any edge in edges { edge.0 == node or edge.1 == node }
}

pub fn dependency_order<N: Key + Copy + Owned>(nodes: [N], edges: [(N, N)]) -> SortResult<N> {
  claim if result is :sorted(order) { is_within(nodes, order) and is_in_order(order, edges) }
  claim if result is :sorted(order) {
    every node in order { nodes.has(node) or is_linked(node, edges) }
  }

  (names, numbered) = number(nodes, edges)
  match numbered_order(names.size, numbered) {
    :sorted(order) => :sorted(order.map(n => names[n]))
    :cycle(cycle) => :cycle(cycle.map(n => names[n]))
  }
}

// Lists each node once, and gives the edges by their positions in that list.
fn number<N: Key + Copy + Owned>(nodes: [N], edges: [(N, N)]) -> (List<N>, List<(Int, Int)>) {
  claim is_within(nodes, result.0) and result.0.all_distinct(node => node)
  claim every node in result.0 { nodes.has(node) or is_linked(node, edges) }
  claim result.1.size == edges.size and every at, edge in result.1 {
    result.0.get(edge.0) == edges[at].0 and result.0.get(edge.1) == edges[at].1
  }

  var names = Set.of(nodes), numbered = List<(Int, Int)>()
  for (from, to) in edges {
    source = number_for(edit names, from)
    numbered.push((source, number_for(edit names, to)))
  }

  (names.keys(), numbered)
}

fn number_for<N: Key + Copy + Owned>(edit names: Set<N>, node: N) -> Int {
  claim (old names).keys().is_prefix_of(names.keys()) and names.keys().get(result) == node
  claim every name in names { name == node or (old names).has(name) }

  if names.position(node) is some(at) { return at }
  names.add(node)
  names.size - 1
}

fn numbered_order(count: Size, edges: [(Int, Int)]) -> SortResult<Int> {
  claim if result is :sorted(order) {
    is_in_order(order, edges) and every n in 0..count { order.has(n) }
  }

  linked = Graph.from_edges(count, edges) else panic("a case has fewer than 2^30 links")
  order = linked.reverse_toposort() catch cycle { return :cycle(cycle.nodes.map(n => Int(n))) }
  sorted = order.map(n => Int(n))
  prove every n in 0..count { sorted.has(n) }

  :sorted(sorted)
}

pub proof fn order_has_no_cycle<N: Key>(order: [N], edges: [(N, N)], cycle: [N]) {
  require is_in_order(order, edges)
  claim not is_cycle(cycle, edges)

  // The first of a cycle's nodes in the order would have to come after another of them.
  if is_cycle(cycle, edges)
      and order.find_where(node => cycle.has(node)) is some(first)
      and cycle.find(order[first]) is some(at) {
    next = cycle[if at + 1 < cycle.size { at + 1 } else { 0 }]
    prove edges.has((cycle[at], next))
    prove order[..first].has(next)
  }
}

pub spec fn hold_every_cycle<N: Key>(all: [List<N>], nodes: [N], edges: [(N, N)]) -> Bool {
  every cycle: List<N> {
    if is_cycle(cycle, edges) and is_within(cycle, nodes) {
      any group in all { is_within(cycle, group) }
    }
  }
}

// Groups of nodes, such that every cycle among `nodes` is within one of them. They only narrow the
// search if every edge starts at one of `nodes`.
pub fn groups<N: Key + Copy + Owned>(nodes: [N], edges: Set<(N, N)>) -> List<List<N>> {
  claim hold_every_cycle(result, nodes, edges.keys())

  listed = edges.keys()
  components = graph.strongly_connected_components(nodes, listed)
  ranks = ranks_of(components)

  // The components aren't proved, so they're checked. A single group is slower, but always right.
  if not listed.all(edge => never_rises(ranks, edge)) { return [copy nodes] }

  prove every cycle: List<N> {
    if is_cycle(cycle, listed) {
      any group in components {
        is_within(cycle, group)
          and (group.size > 1 or (group.size == 1 and edges.has((group[0], group[0]))))
      }
    }
  } by {
    cycle_is_level(ranks, listed, cycle)
    prove is_within(cycle, components[ranks[cycle[0]]])
  }

  components.filter(group => group.size > 1 or edges.has((group[0], group[0])))
}

// The position of each node's group.
fn ranks_of<N: Key + Copy + Owned>(components: [List<N>]) -> Map<N, Int> {
  claim every node, rank in result { components.get(rank) is some(group) and group.has(node) }

  var ranks = Map<N, Int>()
  for rank, group in components {
    for node in group { ranks[node] = rank }
  }

  ranks
}

fn never_rises<N: Key>(ranks: Map<N, Int>, edge: (N, N)) -> Bool {
  ranks.get(edge.0) is some(from) and ranks.get(edge.1) is some(to) and to <= from
}

proof fn cycle_is_level<N: Key>(ranks: Map<N, Int>, edges: [(N, N)], cycle: [N]) {
  require is_cycle(cycle, edges), every edge in edges { never_rises(ranks, edge) }
  claim every node in cycle { ranks.has(node) and ranks.get(node) == ranks.get(cycle[0]) }

  levels = cycle.map(node => ranks.get(node) else 0)
  descent_is_bounded(levels)
}

proof fn descent_is_bounded(levels: [Int]) {
  require every at in 1..levels.size { levels[at] <= levels[at - 1] }
  claim every level in levels { levels[levels.size - 1] <= level <= levels[0] }
}
