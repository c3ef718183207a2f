// What a simulator builder supplies.
import ./amounts { Amount, show }
import ./curves { Curve }

pub data Sheet {
  title: Text,
  notes: List<Text>,
  distance: Quantity,  // The value that's carried across, on the vertical scale.
  altitude: Quantity,  // What the first table's rows stand for.
  tolerance: Amount,
  tables: List<Table>,  // The takeoff distances, and then each correction.
  example: Conditions,
}

// One panel's data. The columns all rise or all fall, and the rows' keys rise.
pub data Table {
  axis: Quantity,
  columns: List<Amount>,
  reference: Size,  // The column of the reference line.
  rows: List<Curve>,
}

pub fn Table.last_column(self) -> Amount { @columns[@columns.size - 1] }

pub fn Table.first_row(self) -> read Curve { @rows[0] }

pub fn Table.last_row(self) -> read Curve { @rows[@rows.size - 1] }

pub fn Table.distances(self) -> List<Amount> {
  @rows.flat_map(row => row.cells.filter_map(cell => cell))
}

// Returns where a curve that was read from this table crosses the reference line.
pub fn Table.reference_distance(self, curve: Curve) -> Amount {
  curve.at(@reference) else panic("no row is blank at the reference")
}

// A correction changes nothing at its reference line.
pub fn Table.is_correction(self) -> Bool { @rows.all(row => row.at(@reference) == row.key) }

// The question that the worked example answers. It has a setting for each panel's axis.
pub data Conditions { altitude: Amount, settings: List<Amount> }

pub data Quantity { name: Text, unit: Text }

pub fn Quantity.heading(self) -> Text {
  if @unit.is_empty() { @name } else { "{@name} ({@unit})" }
}

pub fn Quantity.show(self, amount: Amount) -> Text {
  if @unit.is_empty() { show(amount) } else { "{show(amount)} {@unit}" }
}
