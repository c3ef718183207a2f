# Notes

## Rules that always hold
1. A panel is flagged exactly when some tabulated point can't be read from its guide curves within the
   tolerance. One of up to 200 rows is flagged only if no allowed choice of curves matches its table.
2. No curve shows a distance where the tables have no data. Wherever a distance can be read between
   two neighboring curves, the tables have data.
3. A height means the same distance in every panel.
4. The example is what a student would get with their own pencil, from the curves that are drawn. Its
   line leaves each panel exactly where it enters the next.
5. No break for a label hides an end of a curve.
6. Every written reading is the exact one, rounded once to a multiple of the step, and so is the
   tables' answer. The ends of the key's range are multiples of the step too.
7. The key accepts its own final reading, and the answer of any student who keeps within the slip in
   every panel, whether or not they round it to the step.
8. The key never calls a runway long enough unless the tables say that it is, or if such a student
   could read or write a longer distance.
9. The table of questions gives away nothing about their answers.

## Other rules

### The file and the command
- A number has at most three decimals and no commas, and is within a billion of zero.
- Any tolerance, slip or runway from zero up is accepted, even a tolerance that's finer than the drawn
  line.
- A step that's so large that a reading is written as 0 is accepted, without a warning.
- A negative distance is refused. So is one that's less than an earlier row's in the same column,
  even if every column falls and no curves would cross.
- A table with a blank between a column's data is refused even with `--blank`. The message gives the
  earliest line on which a column starts again, and the leftmost such column's setting.
- An example that leaves the data, or that a flagged panel's curves don't reach, is refused, even
  with `--blank`, `--key` or `--solve`, and nothing is written.
- `--out` replaces an existing file, unless that's the chart file itself. That goes for the key too.
- One file always gives one picture.

### Curves
- Tables are read in straight lines between their rows and columns, so curves bend only at columns.
  A curve between two rows ends where the shorter row does.
- A curve is only ever drawn for a row or for a round number, even if another would just fit. The
  round numbers are spaced by the smallest of 1, 2 or 5 times a power of ten that crosses the table's
  rows in at most 100 spaces.
- In a panel's first choice of curves, one at a round number gives way to a row that's too close to
  be drawn beside it.
- A tabulated point that no guide curves reach is a miss, whatever the tolerance.
- A curve that never gets clear of the reference line has a dot, wider than that line, at each point.

### Labels
- What the first panel's curves stand for is written under it, and along one of them if there's room.
- A label goes above its curve or in a break in it, and failing that, below it or past one end. A
  break takes less than half of the curve, and neither it nor its letters hide the first or last 5
  pixels of any curve in the panel.
- A label is nearer to its own curve than to any other in its panel, and stays in that panel and off
  other words, unless its curve leaves it no such place.

### Traces
- Whether a trace runs off, whether the tables give an answer, and the distances in a refusal all go
  by thousandths.
- A trace can be on the chart only by its thousandths, as when exactly 500.0004 ft comes to curves
  that end at 500 ft. It then follows the nearest curve, or for the tables' answer the nearest row, and
  a runway is judged by that answer. At a correction's reference, it's carried on unchanged.
- The example's tag is at the height that the curves lead to, however its number is rounded.

### Questions
- A student who comes to a panel above or below all of its curves runs off, even if the setting is
  its reference. One who slips past the end of the scale in the last panel still finishes.
- The table has its two runway columns only if some question has a runway. A question without one
  has a dash in both.
- `--solve` gives the very page that the file would, with that question's numbers as its example. The
  table stays unfilled.
