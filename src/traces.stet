// Traces the example or a question through the panels, as a student's pencil would.
import ./amounts { Amount }
import ./legs { Leg, follow, is_unbroken, is_worked, start_at_keys }
import ./panels { Panel }
import ./readings { readings_of }
import ./rounding { Step }
import ./tables { Conditions }

// A trace has a leg and a reading for each panel that it gets through.
pub type Trace {
  pub readonly legs: List<Leg>,         // The line that's drawn, in thousandths.
  pub readonly readings: List<Amount>,  // The distance that leaves each leg, as it's written.
  pub readonly off_chart: OffChart?,    // What stopped the trace, if it didn't finish.
}
  claim @readings.size == @legs.size

// The line can't be traced to `setting` in this panel, which it came to with `key`.
pub data OffChart { panel: Size, key: Amount, setting: Amount, reason: Reason }
pub type Reason = no_data | no_guides

// Traces as far as the curves go.
pub fn Trace.new(panels: [Panel], conditions: Conditions, step: Step) -> Trace {
  (legs, off_chart) = trace_line(panels, conditions)
  Trace { ..read_along(legs, panels, conditions.altitude, step), off_chart }
}

// Traces through every panel, or fails without working out any readings.
pub fn Trace.finished(panels: [Panel], conditions: Conditions, step: Step) -> Trace {
  (legs, off_chart) = trace_line(panels, conditions)
  if off_chart is some(failure) { fail failure }
  read_along(legs, panels, conditions.altitude, step)
}

fn read_along(take legs: List<Leg>, panels: [Panel], altitude: Amount, step: Step) -> Trace {
  readings = readings_of(legs, panels, altitude, step)
  Trace { legs, readings, off_chart: none }
}

// The answer as it's written. A trace that runs off has none.
pub fn Trace.answer(self) -> Amount? {
  if @off_chart is none { @readings.last() } else { none }
}

// Returns a leg for each panel, or as many as there are before the line runs off.
fn trace_line(panels: [Panel], conditions: Conditions) -> (List<Leg>, OffChart?) {
  require conditions.settings.size == panels.size
  require every i in 1..panels.size { panels[i].table.is_correction() }
  claim if result is (line, none) { line.size == panels.size and is_unbroken(line) }
  claim if result is (line, none) { is_worked(line, panels, conditions) }

  var legs = List<Leg>()
  for index, panel in panels {
    key = legs.last()?.exit.distance else conditions.altitude
    setting = conditions.settings[index]

    // The guides end where the data does too, so the rows are tried first, to give the real reason.
    if follow(panel.table, panel.table.rows, key, setting) is none {
      return (legs, OffChart { panel: index, key, setting, reason: :no_data })
    }

    leg = follow(panel.table, panel.guides, key, setting)
      else return (legs, OffChart { panel: index, key, setting, reason: :no_guides })

    // A correction's rows start at their own keys, so its guides do, and so does a line between
    // them.
    prove if index > 0 { start_at_keys(panel.guides, panel.table.reference) }
    prove if index > 0 { leg.entry.distance == key }
    legs.push(leg)
  }

  (legs, none)
}
