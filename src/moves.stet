// Looks for other guide curves when a panel's first choice misses its table.
//
// A row is read from the two curves beside it and no others, so a choice matches just when each
// pair of neighbors does. That makes the best choice a cheapest path through the allowed curves.
import ./accuracy { matches_between }
import ./amounts { Amount }
import ./curves { Curve }
import ./guides { guide_at, round_keys, separation }
import ./tables { Table }

// The search takes time as the cube of the rows, so a longer table keeps its first choice.
const max_searched_rows = 200

// The lower cost is the one with fewer changes, and then with fewer curves that aren't rows.
// Changes are counted from dropping all of the first choice, so keeping a curve takes one off.
data Cost { changes: Int, non_rows: Int }

Cost is Ordered

// The cheapest way to match the table from its first row up to some curve. `previous` is the index
// of the curve before that one.
data Route { previous: Size, cost: Cost }

// Returns the allowed choice that matches the table and is most like `first_choice`, if there's
// one.
pub fn move_guides(
  table: Table,
  first_choice: [Curve],
  tolerance: Amount,
  min_gap: Amount,
) -> List<Curve>? {
  if table.rows.size > max_searched_rows { return none }

  curves = allowed_curves(table)
  var routes: List<Route?> = [Route { previous: 0, cost: Cost { changes: 0, non_rows: 0 } }]
  for at in 1..curves.size {
    price = price_of(curves[at], table, first_choice)
    routes.push(cheapest_route(table, curves, routes, price, tolerance, min_gap))
  }

  var at = curves.size - 1
  var chosen: List<Curve> = [curves[at]]
  while at > 0 {
    at = (try routes[at]).previous
    chosen.insert(0, curves[at])
  }

  chosen
}

// Returns a curve for each row and each round number, in order.
fn allowed_curves(table: Table) -> List<Curve> {
  var keys =
    table.rows.map(row => row.key) + round_keys(table, table.first_row().key, table.last_row().key)
  keys.sort()
  keys.dedup()
  keys.map(key => guide_at(table, key))
}

fn price_of(curve: Curve, table: Table, first_choice: [Curve]) -> Cost {
  Cost {
    changes: if first_choice.any(guide => guide.key == curve.key) { -1 } else { 1 },
    non_rows: if table.rows.any(row => row.key == curve.key) { 0 } else { 1 },
  }
}

// Returns the route to the first curve that isn't in `routes` yet, whose own cost is `price`.
fn cheapest_route(
  table: Table,
  curves: [Curve],
  routes: [Route?],
  price: Cost,
  tolerance: Amount,
  min_gap: Amount,
) -> Route? {
  upper = curves[routes.size]
  var best: Route? = none
  for previous, found in routes {
    route = found else continue
    cost = Cost {
      changes: route.cost.changes + price.changes,
      non_rows: route.cost.non_rows + price.non_rows,
    }

    if best is some(other) and other.cost <= cost { continue }
    lower = curves[previous]
    are_ends = previous == 0 and routes.size == curves.size - 1
    if (are_ends or separation(table, lower, upper) >= min_gap)
        and matches_between(lower, upper, table.rows, tolerance) {
      best = Route { previous, cost }
    }
  }

  best
}
