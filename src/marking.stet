// What the key accepts for a question, and what it says of the runway.
import ./amounts { Amount }
import ./charts { Chart }
import ./slips { Outcomes, Range, outcomes }
import ./tables { Conditions }

pub table Verdict | words: Str {
  too_short       | "too short"
  long_enough     | "long enough"
  cannot_tell     | "can't tell"
}

// Returns what careful students can answer, with the range as the key writes it.
pub fn accepted(chart: Chart, conditions: Conditions) -> Outcomes {
  found = outcomes(chart.panels, conditions, chart.sheet.slip)
  Outcomes { ..found, range: found.range.map(range => rounded_out(range, chart.scale.places())) }
}

fn rounded_out(range: Range, places: Int) -> Range {
  Range {
    least: range.least.round(places, :floor) else panic("a distance is small"),
    greatest: range.greatest.round(places, :ceiling) else panic("a distance is small"),
  }
}

pub fn judge(answers: Outcomes, runway: Amount) -> Verdict {
  range = answers.range else return :cannot_tell
  if range.least > runway { return :too_short }
  if range.greatest <= runway and not answers.can_run_off { :long_enough } else { :cannot_tell }
}
