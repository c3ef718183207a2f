// Looks for other guide curves when a panel's first choice misses its table.
//
// A row is read from the two curves beside it and no others, so a choice matches just when each
// pair of neighbors does. That makes the best choice a cheapest path through the allowed curves.
import ./accuracy { is_matched_between, matches_between, matches_in_bands }
import ./amounts { Amount }
import ./curves { Curve, curve_at, is_read_from, keys_rise }
import ./guides { are_apart, are_spread, fine_step, guide_at, round_keys, separation }
import ./tables { Table }

// The search takes time as the cube of the rows, so a longer table keeps its first choice.
const max_searched_rows = 200

pub spec fn has_key(family: [Curve], key: Amount) -> Bool {
  any curve in family { curve.key == key }
}

// Whether this is the table's own curve for a row or for a round number.
pub spec fn is_allowed_curve(curve: Curve, table: Table) -> Bool {
  table.rows.size > 0
    and table.first_row().key <= curve.key <= table.last_row().key
    and curve_at(table.rows, curve.key) == curve
    and (has_key(table.rows, curve.key) or curve.key.units % fine_step(table).units == 0)
}

pub spec fn is_allowed(choice: [Curve], table: Table, gap: Amount) -> Bool {
  keys_rise(choice)
    and are_spread(choice, table, gap)
    and every curve in choice { is_allowed_curve(curve, table) }
}

// Returns the allowed choice that matches the table and is most like `first_choice`, if there's
// one.
pub fn move_guides(
  table: Table,
  first_choice: [Curve],
  tolerance: Amount,
  min_gap: Amount,
) -> List<Curve>? {
  claim if result is some(moved) {
    is_allowed(moved, table, min_gap) and matches_in_bands(moved, table.rows, tolerance)
  }

  claim if result is some(moved) {
    every guide in moved { is_read_from(guide, table.rows) }
  }

  claim every choice: List<Curve> {
    if table.rows.size <= 200
        and is_allowed(choice, table, min_gap)
        and matches_in_bands(choice, table.rows, tolerance) {
      result is not none
    }
  }

  if table.rows.size > max_searched_rows { return none }

  search = Search { table, first_choice, tolerance, min_gap, curves: allowed_curves(table) }
  routes = search.routes()
  prove every choice: List<Curve> {
    if is_allowed(choice, table, min_gap) and matches_in_bands(choice, table.rows, tolerance) {
      routes[routes.size - 1] is not none
    }
  } by {
    every_step_has_a_route(search, routes, choice, choice.size - 1, routes.size - 1)
  }

  if routes[routes.size - 1] is none { return none }
  search.retrace(routes)
}

spec fn lists_allowed_curves(curves: [Curve], table: Table) -> Bool {
  keys_rise(curves)
    and curves.size > 0
    and table.rows.size > 0
    and curves[0] == table.rows[0]
    and curves[curves.size - 1] == table.rows[table.rows.size - 1]
    and (every curve in curves {
      is_allowed_curve(curve, table) and is_read_from(curve, table.rows)
    })
    and every curve: Curve {
      if is_allowed_curve(curve, table) { curves.has(curve) }
    }
}

// Returns a curve for each row and each round number, in order.
fn allowed_curves(table: Table) -> List<Curve> {
  claim lists_allowed_curves(result, table)

  var keys =
    table.rows.map(row => row.key) + round_keys(table, table.first_row().key, table.last_row().key)
  spec listed = keys

  prove every key: Amount {
    if table.first_row().key <= key <= table.last_row().key
        and key.units % fine_step(table).units == 0 {
      listed.has(key)
    }
  }

  prove every curve: Curve {
    if is_allowed_curve(curve, table) { listed.has(curve.key) }
  }

  prove every key in listed { table.first_row().key <= key <= table.last_row().key }
  prove every key in listed {
    has_key(table.rows, key) or key.units % fine_step(table).units == 0
  }

  keys.sort()
  keys.dedup()
  prove every key in keys { listed.has(key) }
  prove every i in 0..keys.size {
    every j in i + 1..keys.size { keys[i] < keys[j] }
  }

  prove keys.has(table.first_row().key) and keys.has(table.last_row().key)
  curves = keys.map(key => guide_at(table, key))
  prove every i, curve in curves {
    curve.key == keys[i] and curve_at(table.rows, keys[i]) == curve
  }

  prove every curve in curves { is_allowed_curve(curve, table) }
  prove every curve: Curve {
    if is_allowed_curve(curve, table) { keys.has(curve.key) }
  }

  prove every curve: Curve {
    if is_allowed_curve(curve, table) { curves.has(curve) }
  }

  curves
}

data Search {
  table: Table,
  first_choice: List<Curve>,
  tolerance: Amount,
  min_gap: Amount,
  curves: List<Curve>,
}

// The lower cost is the one with fewer changes, and then with fewer curves that aren't rows.
// Changes are counted from dropping all of the first choice, so keeping a curve takes one off.
data Cost { changes: Int, non_rows: Int }

Cost is Ordered

// The cheapest way to match the table from its first row up to some curve. `previous` is the index
// of the curve before that one.
data Route { previous: Size, cost: Cost }

spec fn Search.are_pair(self, lower: Curve, upper: Curve) -> Bool {
  opaque
  (lower == @table.first_row() and upper == @table.last_row()
      or are_apart(@table, lower, upper, @min_gap))
    and is_matched_between(lower, upper, @table.rows, @tolerance)
}

// Whether `route` is right for the curve at `at`, given the routes to those before it.
spec fn Search.is_route_to(self, at: Int, route: Route?, routes: [Route?]) -> Bool {
  if at < 0 or at >= @curves.size or at > routes.size { return false }
  if route is some(found) {
    found.previous < at
      and routes[found.previous] is not none
      and @are_pair(@curves[found.previous], @curves[at])
  } else {
    every i in 0..at { routes[i] is none or not @are_pair(@curves[i], @curves[at]) }
  }
}

spec fn Search.are_routes(self, routes: [Route?]) -> Bool {
  routes.size > 0
    and routes[0] is not none
    and every at in 1..routes.size { @is_route_to(at, routes[at], routes) }
}

// Returns the route to each curve, or none where the table can't be matched that far.
fn Search.routes(self) -> List<Route?> {
  claim result.size == @curves.size and @are_routes(result)

  var routes: List<Route?> = [Route { previous: 0, cost: @cost_of(@curves[0]) }]
  for at in 1..@curves.size {
    invariant routes.size == at and @are_routes(routes)

    routes.push(@next_route(routes))
  }

  routes
}

// Returns the route to the first curve that isn't in `routes` yet.
fn Search.next_route(self, routes: [Route?]) -> Route? {
  claim @is_route_to(routes.size, result, routes)

  upper = @curves[routes.size]
  price = @cost_of(upper)
  var best: Route? = none
  for previous, found in routes {
    route = found else continue
    cost = Cost {
      changes: route.cost.changes + price.changes,
      non_rows: route.cost.non_rows + price.non_rows,
    }

    // Comparing costs first spares most of the readings.
    if best is some(other) and other.cost <= cost { continue }
    if @can_pair(@curves[previous], upper) { best = Route { previous, cost } }
  }

  best
}

fn Search.cost_of(self, curve: Curve) -> Cost {
  Cost {
    changes: if @first_choice.any(guide => guide.key == curve.key) { -1 } else { 1 },
    non_rows: if @table.rows.any(row => row.key == curve.key) { 0 } else { 1 },
  }
}

// Whether these two curves may be neighbors.
fn Search.can_pair(self, lower: Curve, upper: Curve) -> Bool {
  claim result == @are_pair(lower, upper)

  are_ends = lower == @table.first_row() and upper == @table.last_row()
  (are_ends or separation(@table, lower, upper) >= @min_gap)
    and matches_between(lower, upper, @table.rows, @tolerance)
}

// Returns the curves on the route to the last one.
fn Search.retrace(self, routes: [Route?]) -> List<Curve> {
  proved require routes.size == @curves.size
    and @are_routes(routes)
    and routes[routes.size - 1] is not none
  proved require lists_allowed_curves(@curves, @table)
  claim keys_rise(result)
    and result.size > 0
    and result[0] == @curves[0]
    and result[result.size - 1] == @curves[@curves.size - 1]
  claim every guide in result { @curves.has(guide) }
  claim every i in 1..result.size { @are_pair(result[i - 1], result[i]) }

  var at = @curves.size - 1
  var chosen: List<Curve> = [@curves[at]]
  while at > 0 {
    invariant chosen.size > 0
      and chosen[0] == @curves[at]
      and chosen[chosen.size - 1] == @curves[@curves.size - 1]
    invariant every i in 1..chosen.size { @are_pair(chosen[i - 1], chosen[i]) }

    route = routes[at] else panic("a route leads on from another")
    at = route.previous
    chosen.insert(0, @curves[at])
  }

  chosen
}

proof fn every_step_has_a_route(
  search: Search,
  routes: [Route?],
  choice: [Curve],
  step: Int,
  at: Int,
) {
  require routes.size == search.curves.size and search.are_routes(routes)
  require lists_allowed_curves(search.curves, search.table)
  require is_allowed(choice, search.table, search.min_gap)
  require matches_in_bands(choice, search.table.rows, search.tolerance)
  require 0 <= step < choice.size, 0 <= at < routes.size, search.curves[at] == choice[step]
  decreases step
  claim routes[at] is not none

  if step > 0 {
    prove search.curves.has(choice[step - 1])
    if search.curves.find(choice[step - 1]) is some(previous) {
      every_step_has_a_route(search, routes, choice, step - 1, previous)
      prove search.are_pair(choice[step - 1], choice[step])
    }
  }
}
