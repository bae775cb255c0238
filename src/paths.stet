// Finds the ways from one table to another, and whether there's more than one.

// A link that may be followed in one direction, between two tables.
pub data Edge { link: Text, from: Text, to: Text }

pub fn Edge.reversed(self) -> Edge { Edge { link: @link, from: @to, to: @from } }

pub type JoinPath = List<Edge>

// `outgoing` has the edges from each table, so that a search needn't look at all the others.
pub type Graph { pub readonly edges: List<Edge>, outgoing: Map<Text, List<Edge>> }
  claim every edge in @edges { @outgoing.get(edge.from) is some(group) and group.has(edge) }
  claim every table, group in @outgoing {
    every edge in group { edge.from == table and @edges.has(edge) }
  }

pub fn Graph.new(edges: [Edge]) -> Graph {
  claim result.edges == edges

  Graph { edges, outgoing: edges.group_by(edge => edge.from) }
}

pub data Arrival { table: Text, path: JoinPath }

// Whether `path` goes from one table to the other with no gaps.
pub spec fn is_unbroken(from: Str, path: [Edge], to: Str) -> Bool {
  if path.size == 0 { return from == to }

  path[0].from == from
    and path[path.size - 1].to == to
    and (every i in 1..path.size { path[i - 1].to == path[i].from })
}

// Whether it does so along `edges`.
pub spec fn leads(edges: [Edge], from: Str, path: [Edge], to: Str) -> Bool {
  is_unbroken(from, path, to) and every edge in path { edges.has(edge) }
}

// Whether it never comes back to a table.
pub spec fn has_no_loop(path: [Edge]) -> Bool {
  every j in 0..path.size {
    every i in 0..=j { path[i].from != path[j].to }
  }
}

pub spec fn uses_link(path: [Edge], link: Str) -> Bool {
  any edge in path { edge.link == link }
}

spec fn is_reached(arrivals: [Arrival], table: Str) -> Bool {
  any arrival in arrivals { arrival.table == table }
}

spec fn is_reached_within(arrivals: [Arrival], table: Str, links: Int) -> Bool {
  any arrival in arrivals { arrival.table == table and arrival.path.size <= links }
}

// Whether the tables after this one are reached with one more link at most, bar the avoided links.
spec fn is_followed(edges: [Edge], avoided: [Edge], arrivals: [Arrival], here: Arrival) -> Bool {
  every edge in edges {
    if not uses_link(avoided, edge.link) and edge.from == here.table {
      is_reached_within(arrivals, edge.to, here.path.size + 1)
    }
  }
}

spec fn is_allowed(links: Int, max_links: Int?) -> Bool {
  if max_links is some(limit) { links <= limit } else { true }
}

// Whether the search went on from each of these tables, unless that would take too many links.
spec fn is_closed(edges: [Edge], avoided: [Edge], max_links: Int?, arrivals: [Arrival]) -> Bool {
  every here in arrivals {
    if is_allowed(here.path.size + 1, max_links) { is_followed(edges, avoided, arrivals, here) }
  }
}

spec fn avoids(path: [Edge], avoided: [Edge]) -> Bool {
  every edge in path { not uses_link(avoided, edge.link) }
}

// Returns each table that `start` leads to without the avoided links, and a shortest path to it.
// It leaves out those that are more than `max_links` away.
pub fn explore(
  graph: Graph,
  start: Str,
  avoided: [Edge] = [],
  max_links: Int? = none,
) -> List<Arrival> {
  claim every arrival in result {
    leads(graph.edges, start, arrival.path, arrival.table) and avoids(arrival.path, avoided)
  }

  claim every arrival in result { has_no_loop(arrival.path) }
  claim is_reached_within(result, start, 0) and is_closed(graph.edges, avoided, max_links, result)

  var arrivals: List<Arrival> = [Arrival { table: start, path: [] }], done = 0
  var reached = Set.of([Text(start)])
  while done < arrivals.size {
    invariant every arrival in arrivals {
      leads(graph.edges, start, arrival.path, arrival.table) and avoids(arrival.path, avoided)
    }

    invariant every arrival in arrivals {
      has_no_loop(arrival.path) and every edge in arrival.path { is_reached(arrivals, edge.from) }
    }

    invariant every table: Text { reached.has(table) == is_reached(arrivals, table) }
    invariant if done < arrivals.size {
      every arrival in arrivals { arrival.path.size <= arrivals[done].path.size + 1 }
    }

    invariant every j in 0..arrivals.size {
      every i in 0..j { arrivals[i].path.size <= arrivals[j].path.size }
    }

    invariant every i in 0..done { is_followed(graph.edges, avoided, arrivals, arrivals[i]) }

    here = copy arrivals[done]
    if max_links is some(limit) and here.path.size >= limit { break }
    if graph.outgoing.get(here.table) is some(group) {
      add_neighbors(edit arrivals, edit reached, group, here, avoided)
    }

    prove every arrival in arrivals { arrival.path.size <= here.path.size + 1 }
    prove is_followed(graph.edges, avoided, arrivals, here)
    done += 1
  }

  arrivals
}

fn add_neighbors(
  edit arrivals: List<Arrival>,
  edit reached: Set<Text>,
  outgoing: [Edge],
  here: Arrival,
  avoided: [Edge],
) {
  claim every edge in outgoing { uses_link(avoided, edge.link) or reached.has(edge.to) }
  claim every table: Text {
    if (old reached).has(table) { reached.has(table) }
  }

  claim arrivals.size >= (old arrivals).size and arrivals[..(old arrivals).size] == old arrivals

  for edge in outgoing {
    if reached.has(edge.to) or avoided.any(other => other.link == edge.link) { continue }
    reached.add(edge.to)
    arrivals.push(Arrival { table: edge.to, path: here.path + [edge] })
  }
}

proof fn paths_stay_inside(
  edges: [Edge],
  avoided: [Edge],
  max_links: Int?,
  arrivals: [Arrival],
  from: Str,
  path: [Edge],
  to: Str,
) {
  require is_reached_within(arrivals, from, 0), is_closed(edges, avoided, max_links, arrivals)

  claim if leads(edges, from, path, to)
      and avoids(path, avoided)
      and is_allowed(path.size, max_links) {
    is_reached_within(arrivals, to, path.size)
  }

  if path.last() is some(last) {
    paths_stay_inside(edges, avoided, max_links, arrivals, from, path[..path.size - 1], last.from)
  }
}

pub fn shortest(graph: Graph, from: Str, to: Str, avoided: [Edge] = []) -> JoinPath? {
  claim if result is some(path) { leads(graph.edges, from, path, to) and avoids(path, avoided) }
  claim if result is some(path) { has_no_loop(path) }
  claim if result is none {
    every path: [Edge] {
      not (leads(graph.edges, from, path, to) and avoids(path, avoided))
    }
  }

  arrivals = explore(graph, from, avoided)
  prove every path: [Edge] {
    if leads(graph.edges, from, path, to) and avoids(path, avoided) { is_reached(arrivals, to) }
  } by {
    paths_stay_inside(graph.edges, avoided, none, arrivals, from, path, to)
  }

  (try arrivals.first_where(arrival => arrival.table == to)).path
}

// Whether every way from one table to the other uses all of this path's links. Any other way is
// then this path with a loop added, which comes back to a table that it had already reached.
pub spec fn is_only_way(edges: [Edge], from: Str, path: [Edge], to: Str) -> Bool {
  every edge in path {
    every other: [Edge] {
      if leads(edges, from, other, to) { uses_link(other, edge.link) }
    }
  }
}

// Returns no paths, the only one, or two if there are at least two. There may be far too many to
// list, so this finds one and then tries to get around each of its links.
pub fn up_to_two(graph: Graph, from: Str, to: Str) -> List<JoinPath> {
  claim every path in result { leads(graph.edges, from, path, to) and has_no_loop(path) }
  claim if result.size == 0 {
    every path: [Edge] { not leads(graph.edges, from, path, to) }
  }

  claim if result.size == 1 { is_only_way(graph.edges, from, result[0], to) }
  claim if result.size > 1 {
    any edge in result[0] { not uses_link(result[1], edge.link) }
  }

  first = shortest(graph, from, to) else return []
  for edge in first {
    if shortest(graph, from, to, [edge]) is some(second) { return [first, second] }
  }

  [first]
}

// Whether `other` is a different way between the same tables, with as few links or fewer.
pub spec fn is_rival(edges: [Edge], from: Str, path: [Edge], to: Str, other: [Edge]) -> Bool {
  leads(edges, from, other, to) and other.size <= path.size and other != path
}

// Returns the shortest other way between a path's ends, unless that has more links. Such a way has
// to join the path for the last time somewhere, so one search of the tables nearby finds it.
pub fn shortest_rival(graph: Graph, from: Str, path: [Edge], to: Str) -> JoinPath? {
  claim if leads(graph.edges, from, path, to) and result is some(rival) {
    is_rival(graph.edges, from, path, to, rival)
  }

  claim if is_unbroken(from, path, to) and from != to and result is none {
    every other: [Edge] { not is_rival(graph.edges, from, path, to, other) }
  }

  arrivals = explore(graph, from, max_links: path.size - 1)
  rivals = arrivals.flat_map(arrival => rivals_through(graph, path, arrival))
  prove every other: [Edge] {
    if is_unbroken(from, path, to) and from != to and rivals.is_empty() {
      not is_rival(graph.edges, from, path, to, other)
    }
  } by {
    only_the_path_gets_there(graph.edges, arrivals, from, path, path.size, other)
  }

  rivals.min_by(rival => rival.size)
}

// Whether the only edge from this arrival onto the path, in time to rival it, is the path's own.
spec fn never_rejoins(edges: [Edge], path: [Edge], arrival: Arrival) -> Bool {
  every edge in edges {
    every at in arrival.path.size..path.size {
      if edge.from == arrival.table and edge.to == path[at].to {
        edge == path[at] and arrival.path.size == at
      }
    }
  }
}

// Returns the rivals that go from this arrival straight onto the path.
fn rivals_through(graph: Graph, path: [Edge], arrival: Arrival) -> List<JoinPath> {
  claim if result.is_empty() { never_rejoins(graph.edges, path, arrival) }
  claim every from: Text {
    every to: Text {
      if leads(graph.edges, from, path, to)
          and leads(graph.edges, from, arrival.path, arrival.table) {
        every rival in result { is_rival(graph.edges, from, path, to, rival) }
      }
    }
  }

  group = graph.outgoing.get(arrival.table) else return []
  group.filter_map(edge => {
    at = try path.find_last_where(step => step.to == edge.to)
    is_new = arrival.path.size < at or (arrival.path.size == at and edge != path[at])
    if is_new { arrival.path + [edge] + path[at + 1..] } else { none }
  })
}

// If nothing rejoins a path, then its first links are the only way that short to where they lead.
proof fn only_the_path_gets_there(
  edges: [Edge],
  arrivals: [Arrival],
  from: Str,
  path: [Edge],
  size: Int,
  other: [Edge],
) {
  require 0 < size <= path.size, every i in 1..path.size { path[i - 1].to == path[i].from }
  require is_reached_within(arrivals, from, 0), is_closed(edges, [], path.size - 1, arrivals)
  require every arrival in arrivals { never_rejoins(edges, path, arrival) }

  claim if leads(edges, from, other, path[size - 1].to) and 0 < other.size <= size {
    other == path[..size]
  }

  if other.last() is some(last) {
    before = other[..other.size - 1]
    paths_stay_inside(edges, [], path.size - 1, arrivals, from, before, last.from)
    if size > 1 {
      only_the_path_gets_there(edges, arrivals, from, path, size - 1, before)
    }
  }
}

// The name of the path that has no links, by which a table uses its own row.
pub const itself = "itself"

// Writes a path as a `via` does, such as `buyer.home`.
pub fn spell(path: [Edge]) -> Text {
  if path.is_empty() { itself } else { path.map(edge => edge.link).join(".") }
}
