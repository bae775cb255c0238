import ./helpers { catalog_of, refusal, with_shop }
import ./problems { Place }

const staff = """
  table staff
    key id
    column id number
    column manager_id number
    column store_id number
  table badges
    key staff_id
    column staff_id number
  table shipments
    key order_id
    column order_id number
  table weather
  table countries
    key id
    column id number
  link country: one countries(id) to many regions(id)
  link manager: one staff(id) to many staff(manager_id)
  link workplace: one stores(id) to many staff(store_id)
  link badge: one staff(id) to one badges(staff_id)
  link shipped: one orders(id) to one shipments(order_id)
  """

// Returns the chosen path, or the reason why there's none.
fn route(from: Str, to: Str, via: Str = "", more: Str = "") -> Text {
  routes = Routes(catalog_of(with_shop("{staff}\n{more}")).links)
  var line = Line(Place { file: "test", line: 1 }, via)
  named = routes.read_via(edit line, to) catch problem { return problem.message }
  path = routes.choose(from, to, named) catch refusal { return refusal.reason }
  expect routes.steps(path).map(step => edge_of(step)) == path
  spell(path)
}

test "the only path is found" {
  expect route("orders", "orders") == "itself"
  expect route("items", "customers") == "item_order.buyer"
  expect route("staff", "badges") == "badge" and route("badges", "stores") == "badge.workplace"
}

test "two paths are refused until one is named, however far from the start they split" {
  expect route("orders", "regions")
    == "more than one join path leads from orders to regions. "
      + "Name one, such as `via buyer.home` or `via seller.location`"
  expect route("items", "regions").starts_with("more than one join path")
  expect route("orders", "regions", "via seller.location") == "seller.location"
  expect route("orders", "regions", "via home, location").starts_with("more than one join path")
}

test "one named path serves the tables before it and along it" {
  expect route("items", "regions", "via buyer.home") == "item_order.buyer.home"
  expect route("items", "regions", "via home") == "item_order.buyer.home"
  expect route("customers", "regions", "via buyer.home") == "home"
  expect route("regions", "regions", "via buyer.home") == "itself"
}

test "a table never falls back on a path that wasn't named" {
  expect route("customers", "regions", "via seller.location")
    == "no path that `via` names can be reached from customers. Add one, such as `home`"
  expect route("customers", "regions", "via seller.location, home") == "home"
  expect route("orders", "regions", "via seller.location, home") == "seller.location"
}

test "a link back to the same table is followed only if it's named" {
  expect route("staff", "staff") == "itself" and route("staff", "stores") == "workplace"
  expect route("staff", "staff", "via manager.manager") == "manager.manager"
  expect route("badges", "stores", "via manager.workplace") == "badge.manager.workplace"
}

test "a path that passes through a table twice is taken from its first visit" {
  expect route("staff", "stores", "via badge.manager.workplace") == "manager.workplace"
}

// The items of an order that hasn't been shipped would have no region, though their order has one.
test "the way to a named path's start isn't taken if the path would then come back" {
  expect route("orders", "regions", "via shipped.buyer.home") == "buyer.home"
  expect route("items", "regions", "via shipped.buyer.home")
    == "to follow `via`, items would have to pass through orders twice. "
      + "Add a path that starts at items, such as `item_order.buyer.home`"
  expect route("items", "regions", "via shipped.buyer.home, item_order.buyer.home")
    == "item_order.buyer.home"
  expect route("items", "orders", "via item_order.shipped.shipped") == "item_order.shipped.shipped"
}

test "a named path settles nothing if there are two ways to its start" {
  expect route("orders", "countries", "via country").starts_with("more than one join path")
  expect route("orders", "countries", "via country, home.country")
    .starts_with("more than one join path")
  expect route("items", "countries", "via home.country, buyer.home.country")
    == "item_order.buyer.home.country"
}

test "the only safe path has to be named if one that repeats rows is as short, or shorter" {
  featured = "link featured: one products(id) to many stores(id)"
  expect route("orders", "products", more: featured)
    == "one row of orders has many rows of items (link item_order), "
      + "so rows of orders would be counted more than once. "
      + "There's a safe path from orders to products, but it's no shorter. "
      + "If you mean that one, name it: `via seller.featured`"
  expect route("shipments", "products", "via featured", featured) == "shipped.seller.featured"

  best = "link best: one orders(id) to many regions(id)"
  expect route("customers", "orders", more: best).contains("(link buyer)")
  expect route("customers", "orders", "via home.best", best) == "home.best"
}

test "a longer rival changes nothing" {
  expect route("stores", "products", more: "link featured: one products(id) to many stores(id)")
    == "featured"
}

test "a table that's on a named path, and can also reach its start, has to name its own" {
  latest = "link latest: one orders(id) to many customers(id)"
  expect route("customers", "regions", "via buyer.home", latest)
    == "customers could follow all of buyer.home, or only what comes after customers. "
      + "Add the path that you mean: `latest.buyer.home` or `home`"
  expect route("customers", "regions", "via buyer.home, home", latest) == "home"
  expect route("customers", "regions", "via buyer.home, latest.buyer.home", latest)
    == "latest.buyer.home"

  // The way from customers to shipments ends with `shipped`, which is one of the path's own links.
  expect route("customers", "regions", "via shipped.buyer.home", latest) == "home"
}

test "`itself` is a path that starts at the column's own table" {
  expect route("staff", "staff", "via itself") == "itself"
  expect route("staff", "staff", "via badge.manager, itself") == "itself"
  expect route("staff", "staff", "via itself, manager").starts_with("more than one join path")
}

test "no other table can use `itself`, or find its way to it" {
  expect route("badges", "staff", "via itself")
    == "no path that `via` names can be reached from badges. Add one, such as `badge`"
  expect route("badges", "staff", "via itself, manager") == "badge.manager"
}

test "`itself` isn't a link" {
  expect route(
    "staff",
    "staff",
    each("via manager.itself", "via itself.manager", "via itself.itself"),
  ) == "`itself` can't be part of a longer path"
}

test "a path that ends at the table is suggested as `itself`" {
  expect route("staff", "staff", "via badge, badge.manager")
    == "more than one join path leads from staff to staff. "
      + "Name one, such as `via itself` or `via manager`"
}

// Orders reach products through their items, which repeats them, or by their store's featured one.
const featuring = """
  table categories
    key id
    column id number
    column name text
  table products
    key id
    column id number
    column category_id number
    column name text
  table stores
    key id
    column id number
    column featured_id number
    column name text
  table orders
    key id
    column id number
    column store_id number
    column amount number
  table items
    column order_id number
    column product_id number
  link category: one categories(id) to many products(category_id)
  link featured: one products(id) to many stores(featured_id)
  link seller: one stores(id) to many orders(store_id)
  link item_order: one orders(id) to many items(order_id)
  link item_product: one products(id) to many items(product_id)
  metric revenue = sum(orders.amount)
  metric order_count = count(orders)

  """

test "revenue doesn't go by a store's featured product unless that's named" {
  (definition, safe_path) = each(
    ("report r\n show revenue\n by products.name", "seller.featured"),
    ("report r\n show revenue\n by categories.name via category", "seller.featured.category"),
    ("report r\n show revenue\n where products.name = 'Emma'", "seller.featured"),
    ("metric m = sum(orders.amount)\n where categories.name = 'books'", "seller.featured.category"),
  )
  message = refusal(featuring + definition)
  expect message.contains("(link item_order)") and message.ends_with("`via {safe_path}`")
}

test "revenue goes by a store's featured product if that's named" {
  breakdown = each(
    "products.name via seller.featured",
    "categories.name via featured.category",
    "categories.name via category, featured.category",
    "stores.name",
  )
  expect refusal("{featuring}report r\n show revenue, order_count\n by {breakdown}") == "accepted"
}

// Employees are at the end of `head`, and can also reach its start by their department.
const staffing = """
  table cities
    key id
    column id number
    column name text
  table employees
    key id
    column id number
    column name text
    column department_id number
    column city_id number
  table departments
    key id
    column id number
    column head_id number
    column budget number
  table badges
    key employee_id
    column employee_id number
  link home: one cities(id) to many employees(city_id)
  link department: one departments(id) to many employees(department_id)
  link head: one employees(id) to many departments(head_id)
  link holder: one employees(id) to one badges(employee_id)
  metric headcount = count(employees)
  metric badge_count = count(badges)
  metric budget = sum(departments.budget)
  metric budget_per_head = budget / headcount

  """

test "headcount by department head has to say whose names it means" {
  (definition, readings) = each(
    (
      "report r\n show budget_per_head\n by employees.name via head",
      "`department.head` or `itself`",
    ),
    (
      "report r\n show headcount\n by cities.name via head.home",
      "`department.head.home` or `home`",
    ),
    (
      "report r\n show headcount\n where employees.id = 1 via holder, head",
      "`department.head` or `itself`",
    ),
    (
      "metric m = count(employees)\n where cities.id = 1 via head.home",
      "`department.head.home` or `home`",
    ),
  )
  expect refusal(staffing + definition).ends_with(readings)
}

test "a table that can only reach a path's start by that path has one reading" {
  expect refusal("{staffing}report r\n show badge_count, headcount\n by employees.name via holder")
    == "accepted"
}

test "`itself` doesn't serve a report's other tables" {
  expect refusal("{staffing}report r\n show budget, headcount\n by employees.name via itself")
    .starts_with("budget can't be broken down by employees.name: no path that `via` names")
}

fn offers(refusal: NoRoute) -> List<Text> {
  var found = List<Text>()
  for index, part in refusal.reason.split('`').list() {
    if index % 2 == 1 and part != "via" { found.push(part.trim_prefix("via ")) }
  }

  found
}

test "every path that a refusal suggests is accepted" {
  routes = Routes(catalog_of(with_shop(staff)).links)
  from = each("items", "orders", "shipments", "customers", "staff", "badges")
  to = each("orders", "regions", "countries", "staff")
  last_links = routes.graph.edges.filter(edge => edge.to == to)
  var all = last_links.map(edge => List<Edge>() + [edge])
  for _ in 0..2 {
    all.append(all.flat_map(path => {
      routes.graph.edges.filter(edge => edge.to == path[0].from).map(edge => [edge] + path)
    }))
  }

  var lists: List<List<JoinPath>> = [[]]
  for first in all { lists.append(all.map(second => [first, second])) }

  var suggested = Set<Text>()
  for named in lists {
    _ = routes.choose(from, to, named) catch refusal { suggested.extend(offers(refusal)) }
  }

  for path in suggested { expect not route(from, to, "via {path}").has(' ') }
}

test "a path that would repeat rows is refused, even if it's named" {
  expect route("orders", "products")
    == "one row of orders has many rows of items (link item_order), "
      + "so rows of orders would be counted more than once"
  expect route("orders", "products", "via item_order.item_product")
    == "following item_order to items would repeat rows of orders"
}

test "missing links are refused" {
  expect route("orders", "weather") == "no links connect orders to weather"
  expect route("orders", "regions", "via road") == "there's no link named road"
  expect route("orders", "regions", "via buyer")
    == "buyer doesn't lead to regions: it links orders to customers"
}

type Node = a | b | c | d
type FewLinks = List<(Node, Node, Bool)> where it.size <= 7
type Choices = List<u8> where it.size <= 3
type FewPaths = List<Choices> where it.size <= 3

fn routes_of(links: FewLinks) -> Routes {
  var text = Node.all.map(node => "table {node.name}\n key id\n column id number\n").join("")
  for index, (many, one, is_one_to_one) in links {
    count = if is_one_to_one { "one" } else { "many" }
    text.add("link l{index}: one {one.name}(id) to {count} {many.name}(id)\n")
  }

  Routes(catalog_of(text).links)
}

// Works back from the table, by the link that each number picks.
fn path_to(table: Str, choices: Choices, routes: Routes) -> JoinPath {
  var path = JoinPath(), here: Text = table
  for choice in choices {
    edges = routes.graph.edges.filter(edge => edge.to == here)
    if edges.is_empty() { break }
    path.insert(0, edges[Int(choice) % edges.size])
    here = path[0].from
  }

  path
}

test "an offered path settles its table's, whatever is named for the others" (
  links: FewLinks,
  via: FewPaths,
) {
  routes = routes_of(links)
  for to in Node.all.map(node => node.name) {
    named = via.map(choices => path_to(to, choices, routes))
    for from in Node.all.map(node => node.name) {
      _ = routes.choose(from, to, named) catch refusal {
        others = named.filter(path => (path.first()?.from else to) != from).map(path => spell(path))
        for offer in offers(refusal) {
          var line = Line(Place { file: "test", line: 1 }, "via {(others + [offer]).join(", ")}")
          expect spell(routes.choose(from, to, routes.read_via(edit line, to))) == offer
        }
      }
    }
  }
}
