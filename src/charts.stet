// A whole chart, worked out but not yet drawn.
import ./amounts { Amount, round_step }
import ./legs { is_unbroken, is_worked }
import ./panels { Panel }
import ./rounding { Step }
import ./tables { Conditions, Source, Table }
import ./traces { Trace }

// The vertical scale has about this many numbered steps, at most.
const scale_step_count = 14

// A pencil needs this fraction of the scale between two curves: 1/50, or about 2.5 mm on paper.
const gaps_in_scale = 50

// The vertical scale, which all the panels share.
pub data Scale { low: Amount, high: Amount, step: Amount } where low < high and step > 0

// Without a `round` line, a reading has the fewest decimals that still show a twentieth of the
// scale's step.
fn Scale.reading_step(self) -> Step {
  if @step >= 20 { 1 } else if @step >= 2 { 0.1 } else if @step >= 0.2 { 0.01 } else { 0.001 }
}

pub spec fn Scale.holds(self, table: Table) -> Bool {
  every row in table.rows {
    every cell in row.cells {
      if cell is some(distance) { @low <= distance <= @high }
    }
  }
}

pub type Chart {
  pub readonly source: Source,
  pub readonly scale: Scale,
  pub readonly panels: List<Panel>,
  pub readonly trace: Trace,  // The example's, which always finishes.
}
  claim @trace.legs.size == @panels.size and is_unbroken(@trace.legs)
  claim is_worked(@trace.legs, @panels, @source.example)
  claim @panels.size == @source.tables.size and every i, panel in @panels {
    panel.table == @source.tables[i] and panel.tolerance == @source.tolerance
  }
  claim every table in @source.tables { @scale.holds(table) }
  // The least gap is 1/50 of the scale, rounded up to a thousandth.
  claim every panel in @panels {
    0 <= 50 * panel.min_gap.units - (@scale.high.units - @scale.low.units) < 50
  }

pub fn Chart.new(source: Source) -> Chart {
  claim if succeeds { result.source == source }

  scale = scale_for(source.tables)
  min_gap = (scale.high - scale.low).div(gaps_in_scale, :ceiling)
  fitted = source.tables.map(table => Panel(table, source.tolerance, min_gap))
  trace = Trace.finished(fitted, source.example, step_for(source, scale))
  Chart { source, scale, panels: fitted, trace }
}

// Rounding changes no curve, no flag and no part of the example's line.
pub proof fn rounding_changes_no_line(source: Source, rounding: Step?) {
  claim if Chart(source) returns one and Chart(Source { ..source, rounding }) returns other {
    one.scale == other.scale and one.panels == other.panels and one.trace.legs == other.trace.legs
  }
}

// Returns the same chart, with these conditions traced in place of its example.
pub fn Chart.with_example(take self, example: Conditions) -> Chart {
  claim if succeeds {
    result.source == Source { ..@source, example } and result.panels == @panels
  }

  trace = Trace.finished(@panels, example, @rounding_step())
  Chart { ..self, source: Source { ..@source, example }, trace }
}

// Where the example's line meets the scale. The answer that's written there can differ, since it's
// worked exactly and then rounded.
pub fn Chart.line_end(self) -> Amount { @trace.legs[@panels.size - 1].exit.distance }

// A distance that's worked out is written as a multiple of this.
pub fn Chart.rounding_step(self) -> Step { step_for(@source, @scale) }

fn step_for(source: Source, scale: Scale) -> Step { source.rounding else scale.reading_step() }

// Returns a scale that holds every tabulated distance, and begins and ends at round numbers.
fn scale_for(all_tables: [Table]) -> Scale {
  claim every table in all_tables { result.holds(table) }

  distances = all_tables.flat_map(table => table.distances())
  least = distances.min() else panic("a table has at least one point")
  most = distances.max() else panic("a table has at least one point")
  step = round_step(if most > least { most - least } else { most }, scale_step_count)
  low = step * least.units.floor_div(step.units)
  Scale { low, high: max(step * most.units.ceil_div(step.units), low + step), step }
}
