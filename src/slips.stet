// Where a careful student can end up. They follow the drawn curves, and leave each panel up to the
// slip above or below where those lead, but never below zero.
part proofs/slips

import ./amounts { Amount }
import ./leads { is_enclosed, lead, leads_keep_their_order }
import ./legs { follow }
import ./panels { Panel, guides_never_cross }
import ./tables { Conditions }

pub data Range { least: Amount, greatest: Amount }

// `range` has the distances of the students who are still on the chart, and is none if nobody is.
pub data Outcomes { range: Range?, can_run_off: Bool }

pub spec fn Range.holds(self, distance: Amount) -> Bool { @least <= distance <= @greatest }

pub spec fn Outcomes.holds(self, distance: Amount) -> Bool {
  @range is some(range) and range.holds(distance)
}

spec fn leads_to(panel: Panel, key: Amount, setting: Amount) -> Int? {
  lead(panel.table, panel.guides, key, setting)
}

spec fn is_within_slip(distance: Amount, led_to: Int?, slip: Amount) -> Bool {
  led_to is some(units) and distance >= 0 and (distance.units - units).abs() <= slip.units
}

// A student's work is `carried`: the question's altitude, and then the distance with which they
// leave each panel, as far as they get.
pub spec fn is_careful(
  carried: [Amount],
  panels: [Panel],
  conditions: Conditions,
  slip: Amount,
) -> Bool {
  1 <= carried.size <= panels.size + 1
    and conditions.settings.size == panels.size
    and carried[0] == conditions.altitude
    and every i in 0..carried.size - 1 {
      is_within_slip(carried[i + 1], leads_to(panels[i], carried[i], conditions.settings[i]), slip)
    }
}

// Whether the student has come to a panel whose curves don't take them to its setting.
pub spec fn has_run_off(carried: [Amount], panels: [Panel], conditions: Conditions) -> Bool {
  at = carried.size - 1
  0 <= at < min(panels.size, conditions.settings.size)
    and leads_to(panels[at], carried[at], conditions.settings[at]) is none
}

// Returns what can become of careful students who work a question through all the panels.
pub fn outcomes(panels: [Panel], conditions: Conditions, slip: Amount) -> Outcomes {
  require conditions.settings.size == panels.size
  claim every carried: List<Amount> {
    if is_careful(carried, panels, conditions, slip) {
      (carried.size <= panels.size or result.holds(carried[panels.size]))
        and (result.can_run_off or not has_run_off(carried, panels, conditions))
    }
  }

  start = Range { least: conditions.altitude, greatest: conditions.altitude }
  var so_far = Outcomes { range: start, can_run_off: false }
  for index, panel in panels {
    invariant every carried: List<Amount> {
      if is_careful(carried, panels, conditions, slip) {
        if carried.size > index {
          so_far.holds(carried[index])
        } else {
          so_far.can_run_off or not has_run_off(carried, panels, conditions)
        }
      }
    }

    entering = so_far.range else continue
    leaving = cross(panel, entering, conditions.settings[index], slip)
    so_far = Outcomes { ..leaving, can_run_off: so_far.can_run_off or leaving.can_run_off }
  }

  so_far
}

// Returns what can become of students who come to one panel anywhere in a range. Lines between two
// neighboring guides never cross, and all end together, so it's enough to try the range's own ends
// and the guides within it.
fn cross(panel: Panel, entering: Range, setting: Amount, slip: Amount) -> Outcomes {
  claim every key: Amount {
    every distance: Amount {
      if entering.holds(key) and is_within_slip(distance, leads_to(panel, key, setting), slip) {
        result.holds(distance)
      }
    }
  }

  claim every key: Amount {
    if entering.holds(key) and leads_to(panel, key, setting) is none { result.can_run_off }
  }

  // Nothing is allowed for but what some student does.
  claim if entering.least <= entering.greatest and result.range is some(range) {
    (any key: Amount {
      entering.holds(key)
        and leads_to(panel, key, setting) is some(units)
        and range.least.units == max(units - slip.units, 0)
    })
      and any key: Amount {
        entering.holds(key)
          and leads_to(panel, key, setting) is some(units)
          and range.greatest.units == units + slip.units
      }
  }

  claim if entering.least <= entering.greatest and result.can_run_off {
    any key: Amount {
      entering.holds(key) and leads_to(panel, key, setting) is none
    }
  }

  Range { least, greatest } = entering
  keys = [least, greatest] + panel.keys().filter(key => least < key < greatest)
  led_to = keys.filter_map(key => follow(panel.table, panel.guides, key, setting)?.exit.distance)
  prove every key in keys {
    if leads_to(panel, key, setting) is some(units) {
      any distance in led_to { distance.units == units }
    } else {
      led_to.size < keys.size
    }
  }

  prove every distance in led_to {
    any key in keys { leads_to(panel, key, setting) == distance.units }
  }

  prove if led_to.size < keys.size {
    any key in keys { leads_to(panel, key, setting) is none }
  }

  prove every key in keys { least > greatest or entering.holds(key) }
  prove are_trials(keys, panel, entering)
  prove every key: Amount {
    if entering.holds(key) { is_enclosed_by(keys, panel, key, setting) }
  } by {
    trials_enclose(keys, panel, entering, key, setting)
  }

  Outcomes { range: widened(led_to, slip), can_run_off: led_to.size < keys.size }
}

fn widened(distances: [Amount], slip: Amount) -> Range? {
  (lowest, highest) = (try distances.min(), try distances.max())
  Range { least: max(lowest - slip, 0), greatest: highest + slip }
}
