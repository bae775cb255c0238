type Node = a | b | c | d | e

// Lists every path that doesn't come back to a table.
fn all_paths(edges: [Edge], visited: [Text], to: Str) -> List<JoinPath> {
  here = visited[visited.size - 1]
  if here == to { return [[]] }
  var found = List<JoinPath>()
  for edge in edges {
    if edge.from != here or visited.has(edge.to) { continue }
    for rest in all_paths(edges, visited + [edge.to], to) { found.push([edge] + rest) }
  }

  found
}

fn edges_of(links: [(Node, Node, Bool)]) -> List<Edge> {
  var edges = List<Edge>()
  for index, (many, one, is_one_to_one) in links {
    edges.push(Edge { link: "l{index}", from: many.name, to: one.name })
    if is_one_to_one {
      edges.push(Edge { link: "l{index}", from: one.name, to: many.name })
    }
  }

  edges
}

test "the search agrees with a list of all the paths" (links: List<(Node, Node, Bool)>, to: Node) {
  edges = edges_of(links)
  expected = all_paths(edges, ["a"], to.name)
  found = up_to_two(Graph(edges), "a", to.name)
  expect found.size == min(expected.size, 2)
  expect found.all(path => expected.has(path))
}

type FewLinks = List<(Node, Node, Bool)> where it.size <= 8

test "a rival is a shortest one of all the other paths" (links: FewLinks, to: Node) {
  edges = edges_of(links)
  all = all_paths(edges, ["a"], to.name)
  for path in all {
    rivals = all.filter(other => other != path and other.size <= path.size)
    match shortest_rival(Graph(edges), "a", path, to.name) {
      some(found) => expect rivals.has(found) and rivals.all(other => found.size <= other.size)
      none => expect rivals.is_empty()
    }
  }
}

test "2^100 paths don't have to be listed" {
  var edges = List<Edge>()
  for i in 0..200 {
    edges.push(Edge { link: "l{i}", from: "t{i / 2}", to: "t{i / 2 + 1}" })
  }

  expect up_to_two(Graph(edges), "t0", "t100").size == 2
  expect up_to_two(Graph(edges), "t0", "elsewhere").is_empty()
}
