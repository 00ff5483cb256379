type Node = Int where 0 <= it <= 7

// The claims would allow searches that always found a cycle, or always made one group.
test "the searches find just what the graph library's do" (
  nodes: List<Node>,
  edges: List<(Node, Node)>,
) {
  // The library only searches from the nodes that it's given.
  all = nodes + edges.flat_map(((from, to)) => [from, to])
  expect dependency_order(nodes, edges) == graph.dependency_order(all, edges)

  payers = nodes + edges.map(((from, _)) => from)
  distinct = Set.of(edges)
  components = graph.strongly_connected_components(payers, distinct.keys())
  expect groups(payers, distinct)
    == components.filter(group => edges.any(((from, to)) => group.has(from) and group.has(to)))
}
