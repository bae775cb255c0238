// Finds the ways from one table to another, and whether there's more than one.

// A link that may be followed in one direction, between two tables.
pub data Edge { link: Text, from: Text, to: Text }

pub fn Edge.reversed(self) -> Edge { Edge { link: @link, from: @to, to: @from } }

pub type JoinPath = List<Edge>

// `outgoing` has the edges from each table, so that a search needn't look at all the others.
pub type Graph { pub readonly edges: List<Edge>, outgoing: Map<Text, List<Edge>> }
  claim every edge in @edges { @outgoing.get(edge.from) is some(group) and group.has(edge) }
  claim every table, group in @outgoing {
    every edge in group { edge.from == table and @edges.has(edge) }
  }

pub fn Graph.new(edges: [Edge]) -> Graph {
  claim result.edges == edges

  Graph { edges, outgoing: edges.group_by(edge => edge.from) }
}

pub data Arrival { table: Text, path: JoinPath }

// Whether `path` goes from one table to the other with no gaps.
pub spec fn is_unbroken(from: Str, path: [Edge], to: Str) -> Bool {
  if path.size == 0 { return from == to }

  path[0].from == from
    and path[path.size - 1].to == to
    and (every i in 1..path.size { path[i - 1].to == path[i].from })
}

// Whether it does so along `edges`.
pub spec fn leads(edges: [Edge], from: Str, path: [Edge], to: Str) -> Bool {
  is_unbroken(from, path, to) and every edge in path { edges.has(edge) }
}

// Whether it never comes back to a table.
pub spec fn has_no_loop(path: [Edge]) -> Bool {
  every j in 0..path.size {
    every i in 0..=j { path[i].from != path[j].to }
  }
}

pub spec fn uses_link(path: [Edge], link: Str) -> Bool {
  any edge in path { edge.link == link }
}

spec fn is_reached(arrivals: [Arrival], table: Str) -> Bool {
  any arrival in arrivals { arrival.table == table }
}

// Whether no edge leads on from these tables to a new one, other than by the avoided link.
spec fn is_closed(edges: [Edge], avoided: Str?, arrivals: [Arrival]) -> Bool {
  every edge in edges {
    if avoided != edge.link and is_reached(arrivals, edge.from) { is_reached(arrivals, edge.to) }
  }
}

spec fn avoids(path: [Edge], avoided: Str?) -> Bool {
  every edge in path { avoided != edge.link }
}

// Returns each table that `start` leads to without the avoided link, and a shortest path to it.
pub fn explore(graph: Graph, start: Str, avoided: Str? = none) -> List<Arrival> {
  claim every arrival in result {
    leads(graph.edges, start, arrival.path, arrival.table) and avoids(arrival.path, avoided)
  }

  claim every arrival in result { has_no_loop(arrival.path) }
  claim is_reached(result, start) and is_closed(graph.edges, avoided, result)

  var arrivals: List<Arrival> = [Arrival { table: start, path: [] }], done = 0
  var reached = Set.of([Text(start)])
  while done < arrivals.size {
    invariant every arrival in arrivals {
      leads(graph.edges, start, arrival.path, arrival.table) and avoids(arrival.path, avoided)
    }

    invariant every arrival in arrivals {
      has_no_loop(arrival.path) and every edge in arrival.path { is_reached(arrivals, edge.from) }
    }

    invariant every table: Text { reached.has(table) == is_reached(arrivals, table) }
    invariant every i in 0..done {
      every edge in graph.edges {
        if avoided != edge.link and edge.from == arrivals[i].table { is_reached(arrivals, edge.to) }
      }
    }

    here = copy arrivals[done]
    if graph.outgoing.get(here.table) is some(group) {
      add_neighbors(edit arrivals, edit reached, group, here, avoided)
    }

    done += 1
  }

  arrivals
}

fn add_neighbors(
  edit arrivals: List<Arrival>,
  edit reached: Set<Text>,
  outgoing: [Edge],
  here: Arrival,
  avoided: Str?,
) {
  claim every edge in outgoing { avoided == edge.link or reached.has(edge.to) }
  claim every table: Text {
    if (old reached).has(table) { reached.has(table) }
  }

  for edge in outgoing {
    if avoided == edge.link or reached.has(edge.to) { continue }
    reached.add(edge.to)
    arrivals.push(Arrival { table: edge.to, path: here.path + [edge] })
  }
}

proof fn paths_stay_inside(
  edges: [Edge],
  avoided: Str?,
  arrivals: [Arrival],
  from: Str,
  path: [Edge],
  to: Str,
) {
  require is_reached(arrivals, from), is_closed(edges, avoided, arrivals)

  claim if leads(edges, from, path, to) and avoids(path, avoided) { is_reached(arrivals, to) }

  if path.last() is some(last) {
    paths_stay_inside(edges, avoided, arrivals, from, path[..path.size - 1], last.from)
  }
}

pub fn shortest(graph: Graph, from: Str, to: Str, avoided: Str? = none) -> JoinPath? {
  claim if result is some(path) { leads(graph.edges, from, path, to) and avoids(path, avoided) }
  claim if result is some(path) { has_no_loop(path) }
  claim if result is none {
    every path: [Edge] {
      not (leads(graph.edges, from, path, to) and avoids(path, avoided))
    }
  }

  arrivals = explore(graph, from, avoided)
  prove every path: [Edge] {
    if leads(graph.edges, from, path, to) and avoids(path, avoided) { is_reached(arrivals, to) }
  } by {
    paths_stay_inside(graph.edges, avoided, arrivals, from, path, to)
  }

  (try arrivals.first_where(arrival => arrival.table == to)).path
}

// Whether every way from one table to the other uses all of this path's links. Any other way is
// then this path with a loop added, which comes back to a table that it had already reached.
pub spec fn is_only_way(edges: [Edge], from: Str, path: [Edge], to: Str) -> Bool {
  every edge in path {
    every other: [Edge] {
      if leads(edges, from, other, to) { uses_link(other, edge.link) }
    }
  }
}

// Returns no paths, the only one, or two if there are at least two. There may be far too many to
// list, so this finds one and then tries to get around each of its links.
pub fn up_to_two(graph: Graph, from: Str, to: Str) -> List<JoinPath> {
  claim every path in result { leads(graph.edges, from, path, to) and has_no_loop(path) }
  claim if result.size == 0 {
    every path: [Edge] { not leads(graph.edges, from, path, to) }
  }

  claim if result.size == 1 { is_only_way(graph.edges, from, result[0], to) }
  claim if result.size > 1 {
    any edge in result[0] { not uses_link(result[1], edge.link) }
  }

  first = shortest(graph, from, to) else return []
  for edge in first {
    if shortest(graph, from, to, edge.link) is some(second) { return [first, second] }
  }

  [first]
}

// Writes a path as a `via` does, such as `buyer.home`.
pub fn spell(path: [Edge]) -> Text { path.map(edge => edge.link).join(".") }
