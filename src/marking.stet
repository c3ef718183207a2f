// What the key accepts for a question, and what it says of the runway.
import ./amounts { Amount }
import ./charts { Chart }
import ./readings { answer_from_tables }
import ./rounding {
  Step, is_multiple, multiples_are_a_step_apart, round_down, round_nearest, round_up,
}
import ./slips { Outcomes, Range, has_run_off, is_careful, outcomes }
import ./tables { Conditions }

pub table Verdict | words: Str {
  too_short       | "too short"
  long_enough     | "long enough"
  cannot_tell     | "can't tell"
}

// Returns what careful students can answer, with the range as the key writes it. `reading` is the
// key's own answer, if it has one. That's exact, so it can be just outside the students'
// thousandths.
pub fn accepted(chart: Chart, conditions: Conditions, reading: Amount?) -> Outcomes {
  // No careful student is marked wrong, whether they finish or run off.
  claim every carried: List<Amount> {
    if is_careful(carried, chart.panels, conditions, chart.source.slip) {
      (carried.size <= chart.panels.size or result.holds(carried[chart.panels.size]))
        and (result.can_run_off or not has_run_off(carried, chart.panels, conditions))
    }
  }

  // Nor is the key's own answer.
  claim if reading is some(distance) and result.range is some(range) { range.holds(distance) }
  claim if chart.source.rounding is some(step) and result.range is some(range) {
    is_multiple(range.least, step) and is_multiple(range.greatest, step)
  }

  found = outcomes(chart.panels, conditions, chart.source.slip)
  range = found.range else return found
  Outcomes { ..found, range: rounded_out(including(range, reading), chart.rounding_step()) }
}

fn including(range: Range, reading: Amount?) -> Range {
  distance = reading else return range
  Range { least: min(range.least, distance), greatest: max(range.greatest, distance) }
}

fn rounded_out(range: Range, step: Step) -> Range {
  claim 0 <= range.least.units - result.least.units < step.units
  claim 0 <= result.greatest.units - range.greatest.units < step.units
  claim is_multiple(result.least, step) and is_multiple(result.greatest, step)

  Range { least: round_down(range.least, step), greatest: round_up(range.greatest, step) }
}

pub fn judge(chart: Chart, conditions: Conditions, answers: Outcomes, runway: Amount) -> Verdict {
  claim (result == :too_short) == (answers.range is some(range) and range.least > runway)
  claim if answers.range is some(range) and range.least <= range.greatest {
    (result == :long_enough)
      == (range.greatest <= runway
        and not answers.can_run_off
        and fits_by_tables(chart, conditions, runway))
  }

  range = answers.range else return :cannot_tell
  if range.least > runway { return :too_short }
  if range.greatest > runway or answers.can_run_off { return :cannot_tell }
  if fits_by_tables(chart, conditions, runway) { :long_enough } else { :cannot_tell }
}

// The curves' errors add up from panel to panel, so the tables can need more than any student
// reads.
fn fits_by_tables(chart: Chart, conditions: Conditions, runway: Amount) -> Bool {
  needed = answer_from_tables(chart.source.tables, conditions) else return false
  needed.compare(runway) <= 0 and round_nearest(needed, chart.rounding_step()) <= runway
}

// The harm to rule out is teaching that a runway will do, when a careful student could find
// otherwise.
pub proof fn verdicts_are_safe(
  chart: Chart,
  conditions: Conditions,
  reading: Amount?,
  runway: Amount,
) {
  claim if accepted(chart, conditions, reading) returns answers
      and judge(chart, conditions, answers, runway) returns verdict {
    every carried: List<Amount> {
      if is_careful(carried, chart.panels, conditions, chart.source.slip) {
        has_finished = carried.size > chart.panels.size
        match verdict {
          :long_enough => not has_run_off(carried, chart.panels, conditions)
            and (not has_finished or carried[chart.panels.size] <= runway)
          :too_short => not has_finished or carried[chart.panels.size] > runway
          :cannot_tell => true
        }
      }
    }
  }
}

// Nor may the key teach that a runway will do, unless the tables say so. That holds whatever the
// curves and the students come to.
pub proof fn long_enough_is_backed_by_the_tables(
  chart: Chart,
  conditions: Conditions,
  answers: Outcomes,
  runway: Amount,
) {
  claim if judge(chart, conditions, answers, runway) == :long_enough {
    answer_from_tables(chart.source.tables, conditions) is some(needed)
      and needed.excess(runway.units) <= 0
      and round_nearest(needed, chart.rounding_step()) <= runway
  }
}

// Whether `written` is the multiple of the step on one side of a reading or the other.
spec fn is_rounded_from(written: Amount, reading: Amount, step: Step) -> Bool {
  is_multiple(written, step) and (written.units - reading.units).abs() < step.units
}

// Nor may it harm a careful student to round their answer, as the page tells them to. It's still
// accepted, and the verdict on the runway never contradicts it.
pub proof fn rounded_answers_are_safe(
  chart: Chart,
  conditions: Conditions,
  reading: Amount?,
  runway: Amount,
  carried: List<Amount>,
  written: Amount,
) {
  require is_careful(carried, chart.panels, conditions, chart.source.slip)
  require carried.size > chart.panels.size
  require chart.source.rounding is some(step)
    and is_rounded_from(written, carried[chart.panels.size], step)
  claim if accepted(chart, conditions, reading) returns answers
      and judge(chart, conditions, answers, runway) returns verdict {
    answers.holds(written) and match verdict {
      :long_enough => written <= runway
      :too_short => written > runway
      :cannot_tell => true
    }
  }

  // The range's ends are multiples too, so the next one out is a whole step from any reading in it.
  if accepted(chart, conditions, reading) returns answers and answers.range is some(range) {
    multiples_are_a_step_apart(written, range.least, chart.rounding_step())
    multiples_are_a_step_apart(range.greatest, written, chart.rounding_step())
  }
}
