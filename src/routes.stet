// Chooses the join path from the table that a metric totals to a table that it's grouped or
// filtered by, or says why there isn't exactly one.
import ./lines { Line }
import ./links { Link, Step }
import ./paths { Edge, JoinPath, is_only_way, is_unbroken, leads, spell }

// `edges` has the directions in which the links can be joined without repeating a row.
pub type Routes { pub readonly edges: List<Edge>, links: Map<Text, Link> }

pub data NoRoute { reason: Text }

pub fn Routes.new(links: [Link]) -> Routes {
  Routes {
    edges: links.flat_map(link => link.steps().map(step => edge_of(step))),
    links: Map.of(links, link => (link.name, link)),
  }
}

fn edge_of(step: Step) -> Edge {
  Edge { link: step.link, from: step.from.table.name, to: step.to.table.name }
}

// Whether each of these paths has a link or more, and goes to `target` with no gaps.
pub spec fn all_end_at(named: [JoinPath], target: Str) -> Bool {
  every path in named { path.size > 0 and is_unbroken(path[0].from, path, target) }
}

// Reads an optional `via buyer.home, store.location`, whose paths all end at `target`.
pub fn Routes.read_via(self, edit line: Line, target: Str) -> List<JoinPath> {
  claim if succeeds { all_end_at(result, target) }

  var named = List<JoinPath>()
  if not line.eat("via") { return named }
  loop {
    names = line.names("a link", ".")
    named.push(@follow_backward(names, target, line))
    if not line.eat(",") { return named }
  }
}

// Working back from the target settles which way a one-to-one link is meant.
fn Routes.follow_backward(self, names: [Text], target: Str, line: Line) -> JoinPath {
  claim if succeeds { result.size == names.size }
  claim if succeeds and names.size > 0 { is_unbroken(result[0].from, result, target) }

  var path = List<Edge>(), here: Text = target
  for at, name in reverse names {
    invariant path.size == names.size - at
    invariant if path.size == 0 {
      here == target
    } else {
      path[0].to == target and path[path.size - 1].from == here
    }

    invariant every i in 1..path.size { path[i - 1].from == path[i].to }

    link = @links.get(name) else fail line.problem("there's no link named {name}")
    step = link.steps().first_where(step => step.to.table.name == here)
      else fail line.problem(why_link_misses(link, here))
    path.push(edge_of(step))
    here = step.from.table.name
  }

  path.reversed()
}

fn why_link_misses(link: Link, table: Str) -> Text {
  edge = edge_of(link.to_one)
  if edge.from == table {
    "following {link.name} to {table} would repeat rows of {edge.to}"
  } else {
    "{link.name} doesn't lead to {table}: it links {edge.from} to {edge.to}"
  }
}

// Returns the one path that fits the named ones, or if none are named, the only path that there is.
pub fn Routes.choose(self, from: Str, to: Str, named: [JoinPath]) -> JoinPath {
  proved require all_end_at(named, to)

  claim if succeeds { is_unbroken(from, result, to) }
  claim if named.is_empty() { succeeds == (paths.up_to_two(@edges, from, to).size == 1) }
  claim if succeeds and named.is_empty() {
    leads(@edges, from, result, to) and is_only_way(@edges, from, result, to)
  }

  found = if named.is_empty() {
    paths.up_to_two(@edges, from, to)
  } else {
    @fitting(from, to, named)
  }

  match found {
    [only] => only
    [first, second, ..] => fail NoRoute {
      reason: "more than one join path leads from {from} to {to}. "
        + "Name one, such as `via {spell(first)}` or `via {spell(second)}`",
    }
    [] => fail NoRoute { reason: @why_unreachable(from, to) }
  }
}

// A table takes a named path that starts at it. Failing that, it takes the rest of one that passes
// through it. Failing that, it finds its own way to the start of one.
fn Routes.fitting(self, from: Str, to: Str, named: [JoinPath]) -> List<JoinPath> {
  proved require all_end_at(named, to)

  claim every path in result { is_unbroken(from, path, to) }

  var found = named.filter(path => path[0].from == from)
  if found.is_empty() { found = named.filter_map(path => rest_after(path, from)) }
  if found.is_empty() {
    found = named.flat_map(path => {
      paths.up_to_two(@edges, from, path[0].from).map(approach => approach + path)
    })
  }

  Set.of(found).keys()
}

fn rest_after(path: [Edge], table: Str) -> JoinPath? {
  at = try path.find_where(edge => edge.to == table)
  copy path[at + 1..]
}

fn Routes.why_unreachable(self, from: Str, to: Str) -> Text {
  if paths.shortest(@edges, from, to) is some(path) {
    return "no path that `via` names can be reached from {from}. Add one, such as `{spell(path)}`"
  }

  backward = @edges.map(edge => Edge { link: edge.link, from: edge.to, to: edge.from })
  path = paths.shortest(@edges + backward, from, to) else return "no links connect {from} to {to}"
  fan_out = path.first_where(edge => not @edges.has(edge)) else panic("no safe path was found")
  "one row of {fan_out.from} has many rows of {fan_out.to} (link {fan_out.link}), "
    + "so rows of {from} would be counted more than once"
}

// Returns the joins that follow a path.
pub fn Routes.steps(self, path: [Edge]) -> List<Step> {
  path.map(edge => {
    @links[edge.link].steps().first_where(step => edge_of(step) == edge)
      else panic("every edge comes from a step")
  })
}
