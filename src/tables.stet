// What a simulator builder supplies.
import ./amounts { Amount, show }
import ./curves { Curve, is_never_above, keys_rise, never_cross }
import ./rounding { Step }

pub data Source {
  title: Text,
  notes: List<Text>,
  distance: Quantity,  // The value that's carried across, on the vertical scale.
  altitude: Quantity,  // What the first table's rows stand for.
  tolerance: Amount,
  tables: List<Table>,  // The takeoff distances, and then each correction.
  example: Conditions,
  questions: List<Question>,
  slip: Amount,     // How far off a careful pencil can be in one panel.
  rounding: Step?,  // What the `round` line gives, if there is one.
}

// One panel's data.
pub type Table {
  pub readonly axis: Quantity,
  pub readonly columns: List<Amount>,
  pub readonly reference: Size,  // The column of the reference line.
  pub readonly rows: List<Curve>,
}
  claim is_axis(@columns) and @reference < @columns.size
  claim keys_rise(@rows)
  claim every row in @rows {
    row.at(@reference) is not none and row.is_joined_to(@reference)
  }
  claim are_blank_only_at_ends(@rows)
  claim never_cross(@rows)

// Whether there are at least two columns, which all rise or all fall.
pub spec fn is_axis(columns: [Amount]) -> Bool {
  columns.size >= 2
    and ((every i in 1..columns.size { columns[i - 1] < columns[i] })
      or (every i in 1..columns.size { columns[i - 1] > columns[i] }))
}

// Whether each column has data in every row between two that do.
pub spec fn are_blank_only_at_ends(rows: [Curve]) -> Bool {
  every i in 0..rows.size {
    every k in i..rows.size {
      every j in i..k {
        every column, cell in rows[k].cells {
          if cell is not none and rows[i].at(column) is not none { rows[j].at(column) is not none }
        }
      }
    }
  }
}

pub fn Table.new(axis: Quantity, columns: List<Amount>, reference: Size) -> Table {
  proved require is_axis(columns) and reference < columns.size

  Table { axis, columns, reference, rows: [] }
}

pub fn Table.add_row(edit self, take row: Curve) {
  proved require row.at(@reference) is not none and row.is_joined_to(@reference)
  proved require if @rows.last() is some(previous) { previous.key < row.key }
  proved require every column, cell in row.cells { cell is none or not @has_ended(column) }
  proved require if @rows.last() is some(previous) { is_never_above(previous, row) }

  @rows.push(row)
}

// Whether this column has had data, and then a blank.
pub fn Table.has_ended(self, column: Int) -> Bool {
  @rows.last()?.at(column) is none and @rows.any(row => row.at(column) is not none)
}

pub fn Table.last_column(self) -> Amount { @columns[@columns.size - 1] }

pub fn Table.first_row(self) -> read Curve { @rows[0] }

pub fn Table.last_row(self) -> read Curve { @rows[@rows.size - 1] }

pub fn Table.distances(self) -> List<Amount> {
  claim every row in @rows {
    every cell in row.cells {
      if cell is some(distance) { result.has(distance) }
    }
  }

  @rows.flat_map(row => row.cells.filter_map(cell => cell))
}

// Returns where a curve that was read from this table crosses the reference line.
pub fn Table.reference_distance(self, curve: Curve) -> Amount {
  curve.at(@reference) else panic("no row is blank at the reference")
}

// A correction changes nothing at its reference line.
pub fn Table.is_correction(self) -> Bool { @rows.all(row => row.at(@reference) == row.key) }

// What the example or a question is worked for. It has a setting for each panel's axis.
pub data Conditions { altitude: Amount, settings: List<Amount> }

pub data Question { conditions: Conditions, runway: Amount? }

pub data Quantity { name: Text, unit: Text }

pub fn Quantity.heading(self) -> Text {
  if @unit.is_empty() { @name } else { "{@name} ({@unit})" }
}

pub fn Quantity.show(self, amount: Amount) -> Text {
  if @unit.is_empty() { show(amount) } else { "{show(amount)} {@unit}" }
}
