// Chooses the join path from the table that a metric totals to a table that it's grouped or
// filtered by, or says why there isn't exactly one.
import ./lines { Line }
import ./links { Link, Step }
import ./paths { Edge, Graph, JoinPath, is_only_way, is_unbroken, itself, leads, spell, uses_link }

// `graph` has the directions in which the links can be joined without repeating a row.
// `either_way` has both directions of every link, and is only for refusing a path.
pub type Routes {
  pub readonly graph: Graph,
  either_way: Graph,
  pub readonly links: Map<Text, Link>,
}
  claim every edge: Edge {
    @either_way.edges.has(edge) == (@graph.edges.has(edge) or @graph.edges.has(edge.reversed()))
  }
  claim every name, link in @links { link.name == name }

pub data NoRoute { reason: Text }

// Whether the edge names this step's link and tables.
pub spec fn stands_for(edge: Edge, step: Step) -> Bool {
  edge.link == step.link and edge.from == step.from.table.name and edge.to == step.to.table.name
}

spec fn is_direction_of(edge: Edge, link: Link) -> Bool {
  stands_for(edge, link.to_one) or (link.back is some(back) and stands_for(edge, back))
}

pub fn Routes.new(links: [Link]) -> Routes {
  // The search sees every safe direction, since one that it missed could hide a second path.
  claim every edge: Edge {
    result.graph.edges.has(edge) == any link in links { is_direction_of(edge, link) }
  }

  edges = links.flat_map(link => link.steps().map(step => edge_of(step)))
  Routes {
    graph: Graph(edges),
    either_way: Graph(edges + edges.map(edge => edge.reversed())),
    links: Map.of(links, link => (link.name, link)),
  }
}

pub fn edge_of(step: Step) -> Edge {
  Edge { link: step.link, from: step.from.table.name, to: step.to.table.name }
}

// Whether each of these paths goes to `target` with no gaps. One with no links is `itself`.
pub spec fn all_end_at(named: [JoinPath], target: Str) -> Bool {
  every path in named { path.size == 0 or is_unbroken(path[0].from, path, target) }
}

// Reads an optional `via buyer.home, store.location`, whose paths all end at `target`.
pub fn Routes.read_via(self, edit line: Line, target: Str) -> List<JoinPath> {
  claim if succeeds { all_end_at(result, target) }

  var named = List<JoinPath>()
  if not line.eat("via") { return named }
  loop {
    names = line.names("a link", ".")
    if names.size > 1 and names.has(itself) {
      fail line.problem("`itself` can't be part of a longer path")
    }

    named.push(if names.has(itself) { [] } else { @follow_backward(names, target, line) })
    if not line.eat(",") { return named }
  }
}

// Working back from the target settles which way a one-to-one link is meant.
fn Routes.follow_backward(self, names: [Text], target: Str, line: Line) -> JoinPath {
  claim if succeeds {
    result.size == names.size and every i, name in names { result[i].link == name }
  }

  claim if succeeds and names.size > 0 { is_unbroken(result[0].from, result, target) }

  var path = List<Edge>(), here: Text = target
  for at, name in reverse names {
    invariant path.size == names.size - at
    invariant every i, edge in path { edge.link == names[names.size - 1 - i] }
    invariant if path.size == 0 {
      here == target
    } else {
      path[0].to == target and path[path.size - 1].from == here
    }

    invariant every i in 1..path.size { path[i - 1].from == path[i].to }

    link = @links.get(name) else fail line.problem("there's no link named {name}")
    step = link.steps().first_where(step => step.to.table.name == here)
      else fail line.problem(why_link_misses(link, here))
    path.push(edge_of(step))
    here = step.from.table.name
  }

  path.reversed()
}

fn why_link_misses(link: Link, table: Str) -> Text {
  edge = edge_of(link.to_one)
  if edge.from == table {
    "following {link.name} to {table} would repeat rows of {edge.to}"
  } else {
    "{link.name} doesn't lead to {table}: it links {edge.from} to {edge.to}"
  }
}

// Whether this path to `target` starts at the table.
pub spec fn starts_at(path: [Edge], table: Str, target: Str) -> Bool {
  if path.size == 0 { target == table } else { path[0].from == table }
}

pub spec fn passes_through(path: [Edge], table: Str) -> Bool {
  any edge in path { edge.to == table }
}

pub spec fn ends_with(path: [Edge], ending: [Edge]) -> Bool {
  ending.size <= path.size and path[path.size - ending.size..] == ending
}

// Whether `rest` is what's left of `path` when it first arrives at the table.
pub spec fn is_rest_of(path: [Edge], table: Str, rest: [Edge]) -> Bool {
  arrival = path.size - rest.size - 1
  arrival >= 0
    and ends_with(path, rest)
    and path[arrival].to == table
    and every i in 0..arrival { path[i].to != table }
}

pub spec fn is_cut_off(edges: [Edge], from: Str, to: Str) -> Bool {
  every way: [Edge] { not leads(edges, from, way, to) }
}

// Whether `whole` takes a way from a table to the start of `path`, and then takes `path`.
spec fn is_way_onto(edges: [Edge], from: Str, path: [Edge], whole: [Edge]) -> Bool {
  path.size > 0
    and ends_with(whole, path)
    and leads(edges, from, whole[..whole.size - path.size], path[0].from)
}

// Whether that's the only way to its start.
pub spec fn is_only_way_onto(edges: [Edge], from: Str, path: [Edge], whole: [Edge]) -> Bool {
  is_way_onto(edges, from, path, whole)
    and is_only_way(edges, from, whole[..whole.size - path.size], path[0].from)
}

// Whether every other path between the two tables is longer, whichever way it follows its links.
pub spec fn has_no_rival(edges: [Edge], from: Str, path: [Edge], to: Str) -> Bool {
  every other: [Edge] {
    if is_unbroken(from, other, to) and other.size <= path.size and every edge in other {
      edges.has(edge) or edges.has(Edge { link: edge.link, from: edge.to, to: edge.from })
    } {
      other == path
    }
  }
}

// Whether a table can't get to the start of this path without using one of the path's own links.
pub spec fn has_one_reading(edges: [Edge], from: Str, path: [Edge]) -> Bool {
  path.size == 0 or every way: [Edge] {
    if leads(edges, from, way, path[0].from) {
      any edge in way { uses_link(path, edge.link) }
    }
  }
}

// Whether the path comes back to a table only where it's following one of the named paths.
pub spec fn has_only_named_loops(path: [Edge], named: [JoinPath]) -> Bool {
  every i, edge in path {
    if passes_through(path[i..], edge.from) {
      any other in named { ends_with(other, path[i..]) }
    }
  }
}

// Returns the one path that fits the named ones, or if none are named, the only path that there is.
pub fn Routes.choose(self, from: Str, to: Str, named: [JoinPath]) -> JoinPath {
  proved require all_end_at(named, to)

  claim if succeeds { is_unbroken(from, result, to) }
  claim if named.is_empty() {
    succeeds
      == (paths.up_to_two(@graph, from, to) is [only]
        and has_no_rival(@graph.edges, from, only, to))
  }

  claim if succeeds and named.is_empty() {
    leads(@graph.edges, from, result, to) and is_only_way(@graph.edges, from, result, to)
  }

  // A detour loses the rows that have no match along it, so none is taken unless it was asked for.
  claim if succeeds { has_only_named_loops(result, named) }

  // No table falls back on a path that wasn't named, or finds its way to another's `itself`.
  claim if succeeds and not named.is_empty() {
    any path in named {
      ends_with(path, result) or (path.size > 0 and ends_with(result, path))
    }
  }

  // Nor is there a guess: all the named paths that suit the table best give this same result.
  spec has_start = any path in named { starts_at(path, from, to) }
  spec has_passage = any path in named { passes_through(path, from) }
  claim if succeeds {
    every path in named {
      if starts_at(path, from, to) { result == path }
    }
  }

  claim if succeeds and not has_start {
    every path in named {
      if passes_through(path, from) { is_rest_of(path, from, result) }
    }
  }

  claim if succeeds and not has_start and not has_passage {
    every path in named {
      path.size == 0
        or is_cut_off(@graph.edges, from, path[0].from)
        or is_only_way_onto(@graph.edges, from, path, result)
    }
  }

  // A table takes the rest of a path only if it couldn't have been meant to take the whole.
  claim if succeeds and not has_start {
    every path in named {
      if passes_through(path, from) { has_one_reading(@graph.edges, from, path) }
    }
  }

  // What a table finds by itself is the shortest way there, even among those that repeat rows.
  claim if succeeds and named.is_empty() { has_no_rival(@graph.edges, from, result, to) }
  claim if succeeds and not named.is_empty() and not has_start and not has_passage {
    any path in named {
      path.size > 0
        and ends_with(result, path)
        and has_no_rival(@graph.edges, from, result[..result.size - path.size], path[0].from)
    }
  }

  // Naming one path from a table always settles it, and so does naming just one that it can take.
  claim every path in named {
    if starts_at(path, from, to)
        and every other in named { other == path or not starts_at(other, from, to) } {
      succeeds
    }
  }

  claim if named is [path]
      and passes_through(path, from)
      and has_one_reading(@graph.edges, from, path) {
    succeeds
  }

  claim if named is [path]
      and path.size > 0
      and paths.up_to_two(@graph, from, path[0].from) is [approach]
      and has_no_rival(@graph.edges, from, approach, path[0].from)
      and every edge in approach { not passes_through(path, edge.from) } {
    succeeds
  }

  found = if named.is_empty() {
    paths.up_to_two(@graph, from, to)
  } else {
    @fitting(from, to, named)
  }

  match found {
    [only] => {
      @refuse_two_readings(from, to, named)
      refuse_unnamed_loops(only, named)
      unnamed = unnamed_part(only, named)
      prove if not named.is_empty() and not has_start and not has_passage {
        any path in named {
          path.size > 0
            and only == unnamed + path
            and leads(@graph.edges, from, unnamed, path[0].from)
        }
      } by {
        prove not any path in named { ends_with(path, only) }
      }

      @refuse_rival(unnamed, only)
      only
    }
    [first, second, ..] => fail NoRoute {
      reason: "more than one join path leads from {from} to {to}. "
        + "Name one, such as `via {spell(first)}` or `via {spell(second)}`",
    }
    [] => fail NoRoute { reason: @why_unreachable(from, to) }
  }
}

fn start_of(path: [Edge], target: Str) -> Str {
  if path.is_empty() { target } else { path[0].from }
}

// A table that's on a named path may also be able to reach its start, and follow all of it.
fn Routes.refuse_two_readings(self, from: Str, to: Str, named: [JoinPath]) {
  claim succeeds
    == ((any path in named { starts_at(path, from, to) }) or every path in named {
      if passes_through(path, from) { has_one_reading(@graph.edges, from, path) }
    })

  if named.any(path => start_of(path, to) == from) { return }
  for path in named {
    rest = rest_after(path, from) else continue
    approach = paths.shortest(@graph, from, path[0].from, avoided: path) else continue
    fail NoRoute {
      reason: "{from} could follow all of {spell(path)}, or only what comes after {from}. "
        + "Add the path that you mean: `{spell(approach + path)}` or `{spell(rest)}`",
    }
  }
}

// The way to the start of a named path may pass through a table that the path then comes back to.
fn refuse_unnamed_loops(path: [Edge], named: [JoinPath]) {
  claim succeeds == has_only_named_loops(path, named)

  for at, edge in path {
    rest = rest_after(path[at..], edge.from) else continue
    if named.any(other => other.last_items(path.size - at) == path[at..]) { continue }
    start = path[0].from
    fail NoRoute {
      reason: "to follow `via`, {start} would have to pass through {edge.from} twice. "
        + "Add a path that starts at {start}, such as `{spell(path[..at] + rest)}`",
    }
  }
}

// Returns the start of a chosen path, as far as its table had to find the way by itself.
fn unnamed_part(path: [Edge], named: [JoinPath]) -> [Edge] {
  claim result.size <= path.size and result == path[..result.size]
  claim every other in named {
    if ends_with(path, other) { result.size + other.size <= path.size }
  }

  claim if any other in named { ends_with(other, path) } {
    result.size == 0
  } else if any other in named { ends_with(path, other) } {
    any other in named { path == result + other }
  } else {
    result == path
  }

  if named.any(other => other.last_items(path.size) == path) { return path[..0] }
  endings = named.filter(other => path.last_items(other.size) == other)
  longest = endings.max_by(ending => ending.size) else return path
  path[..path.size - longest.size]
}

// A reader may have a path in mind that repeats rows, and take the safe one's numbers for that.
fn Routes.refuse_rival(self, unnamed: [Edge], whole: [Edge]) {
  claim if unnamed.size == 0 { succeeds }
  claim if unnamed is [first, ..]
      and unnamed.last() is some(last)
      and first.from != last.to
      and leads(@graph.edges, first.from, unnamed, last.to) {
    succeeds == has_no_rival(@graph.edges, first.from, unnamed, last.to)
  }

  last = unnamed.last() else return
  from = unnamed[0].from
  rival = paths.shortest_rival(@either_way, from, unnamed, last.to) else return
  fail NoRoute {
    reason: "{@why_rows_repeat(rival)}. There's a safe path from {from} to {last.to}, "
      + "but it's no shorter. If you mean that one, name it: `via {spell(whole)}`",
  }
}

// A table takes a named path that starts at it. Failing that, it takes the rest of one that passes
// through it. Failing that, it finds its own way to the start of one.
fn Routes.fitting(self, from: Str, to: Str, named: [JoinPath]) -> List<JoinPath> {
  proved require all_end_at(named, to)

  var found = named.filter(path => start_of(path, to) == from)
  if found.is_empty() { found = named.filter_map(path => rest_after(path, from)) }
  if found.is_empty() { found = @ways_onto_any(from, to, named) }

  distinct(found)
}

spec fn are_all_the_same(found: [JoinPath]) -> Bool {
  every path in found { path == found[0] }
}

// Two named paths may come to the same thing, as `home` and `buyer.home` do for customers.
fn distinct(found: [JoinPath]) -> List<JoinPath> {
  claim (result.size == 1) == (found.size > 0 and are_all_the_same(found))
  claim if result.size == 1 { result[0] == found[0] }

  Set.of(found).keys()
}

fn rest_after(path: [Edge], table: Str) -> JoinPath? {
  claim (result is not none) == passes_through(path, table)
  claim if result is some(rest) { is_rest_of(path, table, rest) }

  at = try path.find_where(edge => edge.to == table)
  copy path[at + 1..]
}

fn Routes.ways_onto_any(self, from: Str, to: Str, named: [JoinPath]) -> List<JoinPath> {
  proved require all_end_at(named, to)

  claim every whole in result {
    is_unbroken(from, whole, to)
      and any path in named { is_way_onto(@graph.edges, from, path, whole) }
  }

  claim if are_all_the_same(result) {
    every path in named {
      path.size == 0
        or is_cut_off(@graph.edges, from, path[0].from)
        or (result.size > 0 and is_only_way_onto(@graph.edges, from, path, result[0]))
    }
  }

  claim if named is [path] and path.size > 0 {
    result.size == paths.up_to_two(@graph, from, path[0].from).size
  }

  claim if named is [path]
      and path.size > 0
      and paths.up_to_two(@graph, from, path[0].from) is [approach] {
    result[0] == approach + path
  }

  named.flat_map(path => if path.is_empty() { [] } else { @ways_onto(from, to, path) })
}

// Returns up to two ways to reach the start of a path, each followed by that path.
fn Routes.ways_onto(self, from: Str, to: Str, path: [Edge]) -> List<JoinPath> {
  proved require path.size > 0 and is_unbroken(path[0].from, path, to)

  claim every whole in result {
    is_way_onto(@graph.edges, from, path, whole) and is_unbroken(from, whole, to)
  }

  claim if result.size == 0 { is_cut_off(@graph.edges, from, path[0].from) }
  claim if result.size == 1 { is_only_way_onto(@graph.edges, from, path, result[0]) }
  claim if result.size > 1 { result[0] != result[1] }
  claim result.size == paths.up_to_two(@graph, from, path[0].from).size
  claim if paths.up_to_two(@graph, from, path[0].from) is [approach] {
    result[0] == approach + path
  }

  paths.up_to_two(@graph, from, path[0].from).map(approach => approach + path)
}

fn Routes.why_unreachable(self, from: Str, to: Str) -> Text {
  if paths.shortest(@graph, from, to) is some(path) {
    return "no path that `via` names can be reached from {from}. Add one, such as `{spell(path)}`"
  }

  path = paths.shortest(@either_way, from, to) else return "no links connect {from} to {to}"
  @why_rows_repeat(path)
}

fn Routes.why_rows_repeat(self, path: [Edge]) -> Text {
  fan_out = path.first_where(edge => not @graph.edges.has(edge))
    else panic("a safe path would have been found")
  "one row of {fan_out.from} has many rows of {fan_out.to} (link {fan_out.link}), "
    + "so rows of {path[0].from} would be counted more than once"
}

// Returns the joins that follow a path.
pub fn Routes.steps(self, path: [Edge]) -> List<Step> {
  claim result.size == path.size and every i, edge in path { stands_for(edge, result[i]) }

  path.map(edge => {
    @links[edge.link].steps().first_where(step => edge_of(step) == edge)
      else panic("every edge comes from a step")
  })
}
