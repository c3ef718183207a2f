// Where a careful student can end up. They follow the drawn curves, and leave each panel up to the
// slip above or below where those lead, but never below zero.
import ./amounts { Amount }
import ./example { follow }
import ./panels { Panel }
import ./tables { Conditions }

pub data Range { least: Amount, greatest: Amount }

// `range` has the distances of the students who are still on the chart, and is none if nobody is.
pub data Outcomes { range: Range?, can_run_off: Bool }

// Returns what can become of careful students who work a question through all the panels.
pub fn outcomes(panels: [Panel], conditions: Conditions, slip: Amount) -> Outcomes {
  require conditions.settings.size == panels.size

  start = Range { least: conditions.altitude, greatest: conditions.altitude }
  var so_far = Outcomes { range: start, can_run_off: false }
  for index, panel in panels {
    entering = so_far.range else continue
    leaving = cross(panel, entering, conditions.settings[index], slip)
    so_far = Outcomes { ..leaving, can_run_off: so_far.can_run_off or leaving.can_run_off }
  }

  so_far
}

// Returns what can become of students who come to one panel anywhere in a range. Lines between two
// neighboring guides never cross, and all end together, so it's enough to try the range's own ends
// and the guides within it.
fn cross(panel: Panel, entering: Range, setting: Amount, slip: Amount) -> Outcomes {
  Range { least, greatest } = entering
  guide_keys = panel.guides.map(guide => guide.key)
  keys = [least, greatest] + guide_keys.filter(key => least < key < greatest)
  led_to = keys.filter_map(key => follow(panel.table, panel.guides, key, setting)?.exit.distance)
  Outcomes { range: widened(led_to, slip), can_run_off: led_to.size < keys.size }
}

fn widened(distances: [Amount], slip: Amount) -> Range? {
  (lowest, highest) = (try distances.min(), try distances.max())
  Range { least: max(lowest - slip, 0), greatest: highest + slip }
}
