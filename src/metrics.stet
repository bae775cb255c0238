// Metrics: the named calculations that reports share. Each is a total, or arithmetic on others.
import ./blocks { Block }
import ./expressions { Expression, max_size }
import ./lines { Line }
import ./look_backs { Earlier, LookBack }
import ./problems { Place, Problem, Refused, read_each }
import ./routes { Routes }
import ./tables { Tables }
import ./totals { Aggregate, Total }

// If the metric is defined by other metrics, `written` is its formula in terms of those.
// `look_backs` has those in its formula, and in the formulas of the metrics that it uses.
pub type Metric {
  pub readonly name: Text,
  pub readonly about: Text,
  place: Place,
  pub readonly totals: List<Total>,
  pub readonly formula: Expression,
  pub readonly written: Expression? = none,
  pub readonly look_backs: List<Earlier> = [],
}
  // The formula's names are those of its totals, so it can't divide anything else. And no total
  // is there without being used, to restrict the metric's breakdowns for nothing.
  claim every name: Text { @formula.mentions(name) == has_total(@totals, name) }
  // A look back needs a bare period, which needs every total's date, or no report could show it.
  claim if any total in @totals { total.earlier is not none } {
    every total in @totals { total.date is not none }
  }

spec fn has_total(totals: [Total], name: Str) -> Bool {
  any total in totals { total.name == name }
}

pub type Metrics = Map<Text, Frozen<Metric>>

// A metric whose formula uses others, which may not have been read yet. A look back is one name in
// `written`, such as `previous(revenue)`, and `look_backs` says what each of those names means.
data Derived {
  name: Text,
  about: Text,
  place: Place,
  written: Expression,
  look_backs: Map<Text, Earlier>,
}

fn Derived.used_metrics(self) -> List<Text> {
  @written.names().map(name => @look_backs.get(name)?.of else name)
}

type Draft = complete(Metric) | derived(Derived)

// Returns the metrics in the order of their names.
pub fn read_all(blocks: [Block], known_tables: Tables, routes: Routes) -> Metrics {
  names = Set.of(blocks.map(block => block.name))
  var known = Metrics(), waiting = List<Derived>()
  for draft in read_each(blocks, block => read(block, known_tables, routes, names)) {
    match draft {
      :complete(metric) => known[metric.name] = Frozen.of(metric)
      :derived(derived) => waiting.push(derived)
    }
  }

  while not waiting.is_empty() {
    ready = waiting.filter(derived => derived.used_metrics().all(name => known.has(name)))
    if ready.is_empty() { fail Refused { problems: [find_cycle(waiting)] } }
    for metric in read_each(ready, derived => expand(derived, derived.operands(known))) {
      known[metric.name] = Frozen.of(metric)
    }

    waiting.retain(derived => not known.has(derived.name))
  }

  Map.of(names.keys().sorted(), name => (name, known[name]))
}

// metric revenue = sum(orders.amount)
//   where orders.status = 'paid'
//   dated orders.placed_at
// metric revenue_per_customer = revenue / customer_count
fn read(block: Block, known_tables: Tables, routes: Routes, metric_names: Set<Text>) -> Draft {
  var head = copy block.head
  head.skip("=")
  function =
    eat_total_function(edit head) else return :derived(read_derived(edit head, block, metric_names))
  is_average = function == "average"
  aggregate = Aggregate.from_name(if is_average { "sum" } else { function })
    else fail head.problem("{function} isn't sum, count, count_distinct, average, min or max")
  var total = totals.read(edit head, block.name, aggregate, known_tables)
  if head.tokens_left() > 0 { fail total_in_formula(head) }
  total.read_details(block.details, known_tables, routes)

  (parts, formula) = if is_average { as_average(total) } else { ([total], :name(total.name)) }
  :complete(Metric {
    name: block.name,
    about: block.about,
    place: head.place,
    totals: parts,
    formula,
  })
}

// A formula may begin with a function too, if that looks back.
fn eat_total_function(edit line: Line) -> Text? {
  var ahead = copy line
  function = try ahead.eat_function()
  if LookBack.from_name(function) is not none { return none }
  line = ahead
  function
}

fn total_in_formula(line: Line) -> Problem {
  line.problem("a total stands alone. To calculate with it, use its name in another metric")
}

// An average is a ratio of two totals. The space keeps their names apart from any metric's.
fn as_average(summed: Total) -> (List<Total>, Expression) {
  sum = summed.variant("{summed.name} sum", :sum)
  count = summed.variant("{summed.name} count", :count)
  ([sum, count], :operation(:name(sum.name), :divide, :name(count.name)))
}

fn read_derived(edit head: Line, block: Block, metric_names: Set<Text>) -> Derived {
  var look_backs = Map<Text, Earlier>()
  written = expressions.read(edit head, (edit rest) => {
    function = rest.eat_function() else return read_metric_name(edit rest, metric_names)
    kind = LookBack.from_name(function) else fail total_in_formula(rest)
    var ahead = copy rest
    if ahead.eat_word() is none or not ahead.eat(")") {
      fail rest.problem("{block.name} has to give `{function}` just the name of a metric")
    }

    earlier = Earlier { kind, of: read_metric_name(edit rest, metric_names) }
    rest.skip(")")
    look_backs["{earlier}"] = earlier
    "{earlier}"
  })

  head.finish()
  if written.names().is_empty() { fail head.problem("a formula has to use a metric") }
  if block.details.first() is some(detail) {
    fail detail.problem(
      "a formula has only `about` lines. Put a `where` or a `dated` on the totals that it uses"
    )
  }

  Derived { name: block.name, about: block.about, place: head.place, written, look_backs }
}

fn read_metric_name(edit line: Line, metric_names: Set<Text>) -> Text {
  name = line.name("a metric")
  if not metric_names.has(name) { fail line.problem("there's no metric named {name}") }
  name
}

// Returns the metric that each name in the formula stands for.
fn Derived.operands(self, known: Metrics) -> Metrics {
  Map.of(@written.names(), name => {
    earlier = @look_backs.get(name) else return (name, known[name])
    (name, Frozen.of(known[earlier.of].looking_back(earlier.kind, self)))
  })
}

// Writes a formula out in terms of totals.
fn expand(derived: Derived, operands: Metrics) -> Metric {
  formula = derived.written.substitute(name => operands[name].formula)
  if formula.size() > max_size {
    fail derived.place.problem("written out in full, {derived.name} has more than {max_size} parts")
  }

  names = derived.written.names()
  for name in names {
    if derived.written is not :name(_)
        and operands[name].totals.any(total => total.kind() is not :number) {
      fail derived.place.problem("{name} isn't a number")
    }
  }

  used = totals_of(names, operands)
  if used.any(total => total.earlier is not none)
      and used.first_where(total => total.date is none) is some(undated) {
    fail derived.place.problem(
      "{derived.name} looks back, so no report could show it, "
        + "since {undated.metric_name()} has no `dated` line"
    )
  }

  Metric {
    name: derived.name,
    about: derived.about,
    place: derived.place,
    totals: used,
    formula,
    written: derived.written,
    look_backs: Set.of(names.flat_map(name => operands[name].look_backs)).keys(),
  }
}

// Each total looks back, and the formula stays as it is. So a ratio still divides last.
fn Metric.looking_back(self, kind: LookBack, user: Derived) -> Metric {
  claim succeeds == every total in @totals {
    total.earlier is none
      and total.date is not none
      and total.kind() is :number
      and not (kind is :running and total.aggregate is :count_distinct)
  }

  earlier = Earlier { kind, of: @name }
  for total in @totals {
    if why_no_earlier_value(total, kind) is some(reason) {
      fail user.place.problem("{user.name} can't use {earlier}, since {@name} {reason}")
    }
  }

  Metric {
    name: "{earlier}",
    about: @about,
    place: @place,
    totals: @totals.map(total => total.looking_back(kind)),
    formula: @formula.substitute(name => :name("{Earlier { kind, of: name }}")),
    look_backs: [earlier],
  }
}

// Says why no formula may look back at this total, whatever the report.
fn why_no_earlier_value(total: Total, kind: LookBack) -> Text? {
  if total.earlier is not none { return "already looks back" }
  if total.kind() is not :number { return "isn't a number" }
  if total.date is none {
    return "has a total with no `dated` line: {total.metric_name()}"
  }

  if kind is :running and total.aggregate is :count_distinct {
    return "has a distinct count, which can't be added up over periods: {total.name}"
  }

  none
}

// Returns the totals that these metrics use, once each.
fn totals_of(names: [Text], known: Metrics) -> List<Total> {
  claim every wanted: Text {
    has_total(result, wanted) == any name in names {
      known.get(name) is some(metric) and has_total(metric.totals, wanted)
    }
  }

  all = names.flat_map(name => known[name].totals)
  Map.of(all, total => (total.name, total)).values()
}

// Each of these metrics is waiting for another of them, so following those comes back around.
fn find_cycle(waiting: [Derived]) -> Problem {
  by_name = Map.of(waiting, derived => (derived.name, derived))
  var trail = Set<Text>(), name = waiting[0].name
  while not trail.has(name) {
    trail.add(name)
    name = by_name[name].used_metrics().first_where(used => by_name.has(used))
      else panic("a metric waits only for another that's waiting")
  }

  visited = trail.keys()
  start = visited.find(name) else panic("the loop ends at a name in the trail")
  cycle = visited[start..].join(" -> ")
  by_name[name].place.problem("{name} is defined in terms of itself: {cycle} -> {name}")
}
