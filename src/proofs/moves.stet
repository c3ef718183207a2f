// Why the search finds the best choice, whenever there's one.
part of moves

spec fn lists_allowed_keys(keys: [Amount], table: Table) -> Bool {
  table.rows.size > 0
    and (every i in 0..keys.size {
      every j in i + 1..keys.size { keys[i] < keys[j] }
    })
    and every key: Amount { keys.has(key) == is_allowed_key(key, table) }
}

spec fn lists_allowed_curves(curves: [Curve], table: Table) -> Bool {
  keys_rise(curves)
    and curves.size > 0
    and table.rows.size > 0
    and curves[0] == table.rows[0]
    and curves[curves.size - 1] == table.rows[table.rows.size - 1]
    and (every curve in curves {
      is_allowed_curve(curve, table) and is_read_from(curve, table.rows)
    })
    and every curve: Curve {
      if is_allowed_curve(curve, table) { curves.has(curve) }
    }
}

proof fn keys_give_curves(keys: [Amount], curves: [Curve], table: Table) {
  require lists_allowed_keys(keys, table), curves.size == keys.size
  require every i, curve in curves {
    curve.key == keys[i]
      and curve_at(table.rows, keys[i]) == curve
      and is_read_from(curve, table.rows)
  }

  claim lists_allowed_curves(curves, table)

  prove keys.has(table.first_row().key) and keys.has(table.last_row().key)

  prove every curve: Curve {
    if is_allowed_curve(curve, table) { curves.has(curve) }
  }
}

spec fn Search.are_pair(self, lower: Curve, upper: Curve) -> Bool {
  opaque
  (lower == @table.first_row() and upper == @table.last_row()
      or are_apart(@table, lower, upper, @min_gap))
    and is_matched_between(lower, upper, @table.rows, @tolerance)
}

// What a curve adds to each part of a route's cost.
spec fn Search.change(self, curve: Curve) -> Int {
  if has_key(@first_choice, curve.key) { -1 } else { 1 }
}

spec fn Search.non_row(self, curve: Curve) -> Int {
  if has_key(@table.rows, curve.key) { 0 } else { 1 }
}

spec fn Search.changes(self, choice: [Curve]) -> Int { choice.sum(curve => @change(curve)) }

spec fn Search.is_at_most(self, cost: Cost, choice: [Curve]) -> Bool {
  (cost.changes, cost.non_rows) <= (@changes(choice), count_not_in(choice, @table.rows))
}

// Whether `route` is the cheapest to the curve at `at`, given the routes to those before it.
spec fn Search.is_route_to(self, at: Int, route: Route?, routes: [Route?]) -> Bool {
  if at < 0 or at >= @curves.size or at > routes.size { return false }
  upper = @curves[at]
  is_real = if route is some(found) {
    found.previous < at
      and routes[found.previous] is some(before)
      and @are_pair(@curves[found.previous], upper)
      and found.cost.changes == before.cost.changes + @change(upper)
      and found.cost.non_rows == before.cost.non_rows + @non_row(upper)
  }

  is_real and every i in 0..at {
    if routes[i] is some(other) and @are_pair(@curves[i], upper) {
      route is some(found)
        and (found.cost.changes, found.cost.non_rows)
          <= (other.cost.changes + @change(upper), other.cost.non_rows + @non_row(upper))
    }
  }
}

spec fn Search.are_routes(self, routes: [Route?]) -> Bool {
  0 < routes.size <= @curves.size
    and routes[0] is some(start)
    and start.cost.changes == @change(@curves[0])
    and start.cost.non_rows == @non_row(@curves[0])
    and every at in 1..routes.size { @is_route_to(at, routes[at], routes) }
}

// Each curve of a matching choice has a route, which costs no more than the choice does that far.
proof fn no_choice_beats_its_route(
  search: Search,
  routes: [Route?],
  choice: [Curve],
  position: Int,
  at: Int,
) {
  require routes.size == search.curves.size and search.are_routes(routes)
  require lists_allowed_curves(search.curves, search.table)
  require is_allowed(choice, search.table, search.min_gap)
  require matches_in_bands(choice, search.table.rows, search.tolerance)
  require 0 <= position < choice.size, 0 <= at < routes.size, search.curves[at] == choice[position]
  decreases position
  claim routes[at] is some(route) and search.is_at_most(route.cost, choice[..position + 1])

  if position > 0 {
    prove search.curves.has(choice[position - 1])
    if search.curves.find(choice[position - 1]) is some(previous) {
      no_choice_beats_its_route(search, routes, choice, position - 1, previous)
      prove search.are_pair(choice[position - 1], choice[position])
    }
  }
}

// Counting from having dropped the whole first choice gives the number dropped and added.
proof fn changes_add_up(search: Search, choice: [Curve]) {
  require keys_rise(search.first_choice), keys_rise(choice)
  decreases choice.size
  claim change_count(choice, search.first_choice)
    == search.first_choice.size + search.changes(choice)

  if choice.last() is some(last) {
    first = search.first_choice
    rest = choice[..choice.size - 1]
    changes_add_up(search, rest)
    prove every curve in first {
      has_key(choice, curve.key) == (has_key(rest, curve.key) or curve.key == last.key)
    }
  }
}
