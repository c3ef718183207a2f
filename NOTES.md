# Notes

## Open questions
- What should be written if a trace stays on the chart only thanks to its thousandths, as when exactly
  500.0004 ft comes to curves that end at 500 ft? Exact arithmetic has no answer there, but the trace
  mustn't run off. For now it follows the nearest curve, or for the tables' answer the nearest row,
  and a runway is judged by that answer. At a correction's reference, it's carried on unchanged.

## Rules that always hold
1. If a panel isn't flagged, I can read every tabulated point from its guide curves, and get the
   table's answer within the tolerance.
2. A panel is flagged only if some tabulated point really can't be read that well from its curves.
3. No curve shows me a distance where the tables have no data. Wherever I can read a distance
   between two neighboring curves, the tables have data.
4. The example's line leaves each panel exactly where it enters the next.
5. The example is what I'd get with my own pencil, from the curves that are drawn.
6. A height means the same distance in every panel.
7. A panel of up to 200 rows is flagged only if no allowed choice of curves matches its table.
8. Moved curves keep every rule that the others do: the tolerance, the least gap, and no invented
   data.
9. A student who keeps within the slip in every panel gets an answer that the key accepts, whether
   or not they round it to the step.
10. The key never calls a runway long enough if such a student could read or write a longer distance.
11. The table of questions gives away nothing about their answers.
12. Questions never change the chart above them, and a file without any has no table.
13. With a `round` line, every distance that's worked out in the captions, the tag, the summary's
    last line and the key is a multiple of the step.
14. Rounding never changes which curves are drawn, or which panels are flagged.
15. Every written reading is the exact one, rounded once, and so is the tables' answer. The key's
    range holds the final reading on its line.
16. No break hides an end of its curve.
17. The key never calls a runway long enough unless the tables say that it is.

## Other rules
- The student starts on the first panel's reference line, at their altitude.
- A correction is a table, from the distance carried in to the corrected one.
- Any tolerance from zero up is accepted, even one that's finer than the drawn line.
- The tolerance is for each panel by itself.
- The least gap between neighboring curves is 1/50 of the scale, on the reference line. Exactly 1/50
  is enough.
- Tables are read in straight lines between their rows and columns, so curves bend only at columns.
- A table's first and last rows are always drawn, however close together they are.
- A curve is only ever drawn for a row or for a round number, even if another would just fit. The
  round numbers go by the smallest step of 1, 2 or 5 times a power of ten that crosses the table's
  rows in at most 100 steps.
- In a panel's first choice of curves, one at a round number gives way to a row that's too close to
  be drawn beside it.
- A first choice that matches the table stays. One that doesn't gives way to an allowed choice that
  does: the first and last rows, with any rows and round numbers between them that keep the least
  gap. If there's none, the first choice stays and the panel is flagged.
- Of the allowed choices that match, the one that's drawn drops and adds the fewest curves, and then
  has the fewest curves that aren't rows. One file always gives one picture.
- A curve between two rows ends where the shorter row does.
- A curve that never gets clear of the reference line has a dot, wider than that line, at each point.
- What the first panel's curves stand for is written under it, and along one of them if there's room.
- A label goes above its curve or in a break in it, and failing that, below it or past one end. A
  break takes less than half of the curve, and neither it nor its letters hide the first or last 5
  pixels of any curve in the panel. A label goes elsewhere if they would.
- A label is nearer to its own curve than to any other in its panel, unless there's no such place.
- A label stays in its own panel and off other words, unless its curve leaves it no such place.
- A label with no good place is still drawn, without a warning.
- A tabulated point that no guide curves reach is a miss, whatever the tolerance.
- An example that leaves the data, or that a flagged panel's curves don't reach, is refused, even
  with `--blank`, `--key` or `--solve`, and nothing is written.
- A table with a blank between a column's data is refused, even with `--blank`. The message gives
  the earliest line on which a column starts again, and the leftmost such column's setting.
- A negative distance is refused. So is one that's less than an earlier row's in the same column,
  even if every column falls and no curves would cross.
- A number has at most three decimals and no commas, and is within a billion of zero.
- The example's line is traced to the thousandth, and so are the distances in a refusal. With a `round`
  line too, the line and its tag stay at the height that the curves lead to.
- Whether a trace runs off, and whether the tables give an answer, go by thousandths.
- A step that's so large that a reading is written as 0 is accepted, without a warning.
- `--out` replaces an existing file, unless that's the chart file itself. That goes for the key too.
- A careful student's readings are carried to the thousandth. They round only their last one.
- A coarse step widens the key's range, so it can turn a runway's verdict into `can't tell`.
- A student who comes to a panel above or below all of its curves runs off, even if the setting is
  its reference. One who slips past the end of the scale in the last panel still finishes.
- A slip or a runway may be zero. A runway is written as it was given, and isn't rounded.
- The table has its two runway columns only if some question has a runway. A question without one
  has a dash in both.
- `--solve` gives the very page that the file would, with that question's numbers as its example. The
  table stays unfilled.
