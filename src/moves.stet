// Looks for other guide curves when a panel's first choice misses its table.
//
// A row is read from the two curves beside it and no others, so a choice matches just when each
// pair of neighbors does. That makes the best choice a cheapest path through the allowed curves.
part proofs/moves

import ./accuracy { is_matched_between, matches_between, matches_in_bands }
import ./amounts { Amount }
import ./curves { Curve, curve_at, is_read_from, keys_rise }
import ./guides { are_apart, are_spread, fine_step, guide_at, round_keys, separation }
import ./tables { Table }

// The search takes time as the cube of the rows, so a longer table keeps its first choice.
const max_searched_rows = 200

pub spec fn has_key(family: [Curve], key: Amount) -> Bool {
  any curve in family { curve.key == key }
}

// Whether this is a row's key, or a round number between the rows.
pub spec fn is_allowed_key(key: Amount, table: Table) -> Bool {
  table.rows.size > 0
    and table.first_row().key <= key <= table.last_row().key
    and (has_key(table.rows, key) or key.units % fine_step(table).units == 0)
}

pub spec fn is_allowed_curve(curve: Curve, table: Table) -> Bool {
  is_allowed_key(curve.key, table) and curve_at(table.rows, curve.key) == curve
}

pub spec fn is_allowed(choice: [Curve], table: Table, gap: Amount) -> Bool {
  keys_rise(choice)
    and are_spread(choice, table, gap)
    and every curve in choice { is_allowed_curve(curve, table) }
}

// How many of these curves aren't in `family`.
pub spec fn count_not_in(curves: [Curve], family: [Curve]) -> Int {
  curves.count(curve => not has_key(family, curve.key))
}

pub spec fn change_count(choice: [Curve], first_choice: [Curve]) -> Int {
  count_not_in(first_choice, choice) + count_not_in(choice, first_choice)
}

// Whether `one` has fewer changes than `other`, or as many and no more curves that aren't rows.
pub spec fn is_as_good(one: [Curve], other: [Curve], first_choice: [Curve], table: Table) -> Bool {
  (change_count(one, first_choice), count_not_in(one, table.rows))
    <= (change_count(other, first_choice), count_not_in(other, table.rows))
}

// Returns the allowed choice that matches the table and is most like `first_choice`, if there's
// one.
pub fn move_guides(
  table: Table,
  first_choice: [Curve],
  tolerance: Amount,
  min_gap: Amount,
) -> List<Curve>? {
  proved require keys_rise(first_choice)
  claim if result is some(moved) {
    is_allowed(moved, table, min_gap) and matches_in_bands(moved, table.rows, tolerance)
  }

  claim if result is some(moved) {
    every guide in moved { is_read_from(guide, table.rows) }
  }

  claim every choice: List<Curve> {
    if table.rows.size <= 200
        and is_allowed(choice, table, min_gap)
        and matches_in_bands(choice, table.rows, tolerance) {
      result is some(moved) and is_as_good(moved, choice, first_choice, table)
    }
  }

  if table.rows.size > max_searched_rows { return none }

  search = Search { table, first_choice, tolerance, min_gap, curves: allowed_curves(table) }
  routes = search.routes()
  prove every choice: List<Curve> {
    if is_allowed(choice, table, min_gap) and matches_in_bands(choice, table.rows, tolerance) {
      routes[routes.size - 1] is some(route) and search.is_at_most(route.cost, choice)
    }
  } by {
    no_choice_beats_its_route(search, routes, choice, choice.size - 1, routes.size - 1)
  }

  if routes[routes.size - 1] is none { return none }
  moved = search.retrace(routes)
  prove every choice: List<Curve> {
    if keys_rise(choice) {
      change_count(choice, first_choice) == first_choice.size + search.changes(choice)
    }
  } by {
    changes_add_up(search, choice)
  }

  moved
}

// Returns the key of each row and each round number, in order.
fn allowed_keys(table: Table) -> List<Amount> {
  claim lists_allowed_keys(result, table)

  var keys =
    table.rows.map(row => row.key) + round_keys(table, table.first_row().key, table.last_row().key)
  prove every key: Amount { keys.has(key) == is_allowed_key(key, table) }
  keys.sort()
  keys.dedup()
  keys
}

fn allowed_curves(table: Table) -> List<Curve> {
  claim lists_allowed_curves(result, table)

  keys = allowed_keys(table)
  curves = keys.map(key => guide_at(table, key))
  proof keys_give_curves(keys, curves, table)
  curves
}

// `curves` has every curve that a choice may use.
data Search {
  table: Table,
  first_choice: List<Curve>,
  tolerance: Amount,
  min_gap: Amount,
  curves: List<Curve>,
}

// The lower cost is the one with fewer changes, and then with fewer curves that aren't rows.
// Changes are counted from dropping all of the first choice, so keeping a curve takes one off.
data Cost { changes: Int, non_rows: Int }

Cost is Ordered

// The cheapest way to match the table from its first row up to some curve. `previous` is the index
// of the curve before that one.
data Route { previous: Size, cost: Cost }

// Returns the route to each curve, or none where the table can't be matched that far.
fn Search.routes(self) -> List<Route?> {
  claim result.size == @curves.size and @are_routes(result)

  var routes: List<Route?> = [Route { previous: 0, cost: @cost_of(@curves[0]) }]
  for at in 1..@curves.size {
    invariant routes.size == at and @are_routes(routes)

    routes.push(@next_route(routes))
  }

  routes
}

// Returns the route to the first curve that isn't in `routes` yet.
fn Search.next_route(self, routes: [Route?]) -> Route? {
  claim @is_route_to(routes.size, result, routes)

  upper = @curves[routes.size]
  price = @cost_of(upper)
  var best: Route? = none
  for previous, found in routes {
    route = found else continue
    cost = Cost {
      changes: route.cost.changes + price.changes,
      non_rows: route.cost.non_rows + price.non_rows,
    }

    // Comparing costs first spares most of the readings.
    if best is some(other) and other.cost <= cost { continue }
    if @can_pair(@curves[previous], upper) { best = Route { previous, cost } }
  }

  best
}

fn Search.cost_of(self, curve: Curve) -> Cost {
  claim result.changes == @change(curve) and result.non_rows == @non_row(curve)

  Cost {
    changes: if @first_choice.any(guide => guide.key == curve.key) { -1 } else { 1 },
    non_rows: if @table.rows.any(row => row.key == curve.key) { 0 } else { 1 },
  }
}

// Whether these two curves may be neighbors.
fn Search.can_pair(self, lower: Curve, upper: Curve) -> Bool {
  claim result == @are_pair(lower, upper)

  are_ends = lower == @table.first_row() and upper == @table.last_row()
  (are_ends or separation(@table, lower, upper) >= @min_gap)
    and matches_between(lower, upper, @table.rows, @tolerance)
}

// Returns the curves on the route to the last one.
fn Search.retrace(self, routes: [Route?]) -> List<Curve> {
  proved require routes.size == @curves.size
    and @are_routes(routes)
    and routes[routes.size - 1] is not none
  proved require lists_allowed_curves(@curves, @table)
  claim keys_rise(result)
    and result.size > 0
    and result[0] == @curves[0]
    and result[result.size - 1] == @curves[@curves.size - 1]
  claim every guide in result { @curves.has(guide) }
  claim routes[routes.size - 1] is some(whole)
    and whole.cost.changes == @changes(result)
    and whole.cost.non_rows == count_not_in(result, @table.rows)
  claim every i in 1..result.size { @are_pair(result[i - 1], result[i]) }

  var at = @curves.size - 1
  var chosen: List<Curve> = [@curves[at]]
  while at > 0 {
    invariant chosen.size > 0
      and chosen[0] == @curves[at]
      and chosen[chosen.size - 1] == @curves[@curves.size - 1]
    invariant 0 <= at < routes.size
      and routes[at] is some(part)
      and routes[routes.size - 1] is some(whole)
      and whole.cost.changes == part.cost.changes - @change(@curves[at]) + @changes(chosen)
      and whole.cost.non_rows
        == part.cost.non_rows - @non_row(@curves[at]) + count_not_in(chosen, @table.rows)
    invariant every i in 1..chosen.size { @are_pair(chosen[i - 1], chosen[i]) }

    route = routes[at] else panic("a route leads on from another")
    at = route.previous
    chosen.insert(0, @curves[at])
  }

  chosen
}
