# Notes

## Open questions
- **What stops curves from being added?** The brief says that a panel may be flagged, but a curve
  for every row of a table always matches it. Here the limit is the pencil: no curve is added
  within 1/50 of the vertical scale of its neighbor, measured on the reference line.
- **Should curves be moved to avoid a flag?** The brief only speaks of adding them, so here one
  stays where it's placed. With rows closer than 1/50 of the scale, that can cause a flag: a curve
  for 3,000 ft leaves no room for one at 3,100 ft, where a column's data ends. Searching for another
  spacing would clear some flags, and give less round numbers on those panels' curves.
- **Is the tolerance for one panel, or for the whole trace?** Here it's for each panel by itself.
  Errors can add up across panels, so the summary gives the tables' answer beside the chart's.
  The whole trace could be held to it by sharing it among the panels, at the cost of more flags.
- **Should a tolerance that's finer than a pencil be refused?** Here any is accepted, and it's met
  by exact reading. A curve's line is itself about 1/400 of the scale thick.
- **What about a label with no good place?** A short curve that's hemmed in by a steep one still
  gets its label, which may be nearer to the other curve or touch other words, and nothing warns of
  it. It could have a pointer line, or flag the panel.
- **What is the first panel's reference line for?** No distance is carried into that panel. Here
  the student starts on it, at their pressure altitude, and follows the curves to their temperature.
- **What form does a correction take?** Here it's a table from the distance carried in to the
  corrected one, which can express a percentage, a fixed amount or anything else.

## Rules that always hold
1. If a panel isn't flagged, I can read every tabulated point from its guide curves, and get the
   table's answer within the tolerance.
2. A panel is flagged only if some tabulated point really can't be read that well from its curves.
3. No curve shows me a distance where the tables have no data. Wherever I can read a distance
   between two neighboring curves, the tables have data.
4. The example's line leaves each panel exactly where it enters the next.
5. The example is what I'd get with my own pencil, from the curves that are drawn.
6. A height means the same distance in every panel.

## Other rules
- Tables are read in straight lines between their rows and columns, so curves bend only at columns.
- A table's first and last rows are always drawn, however close together they are.
- A curve is only ever drawn for a row or for a round number, even if another would just fit.
- A curve at a round number gives way to a row that's too close to be drawn beside it.
- A curve between two rows ends where the shorter row does.
- A curve that never gets clear of the reference line has a dot, wider than that line, at each point.
- What the first panel's curves stand for is written under it, and along one of them if there's room.
- A label goes above its curve or in a break in it, and failing that, below it or past one end. A
  break takes less than half of the curve.
- A label is nearer to its own curve than to any other in its panel, unless there's no such place.
- A label stays in its own panel and off other words, unless its curve leaves it no such place.
- A tabulated point that no guide curves reach is a miss, whatever the tolerance.
- An example that leaves the data, or that a flagged panel's curves don't reach, is refused, even
  with `--blank`, and nothing is written.
- A table with a blank between a column's data is refused, even with `--blank`. The message gives
  the earliest line on which a column starts again, and the leftmost such column's setting.
- A negative distance is refused. So is one that's less than an earlier row's in the same column,
  even if every column falls and no curves would cross.
- A number has at most three decimals and no commas, and is within a billion of zero.
- The example's readings are rounded where they're written, but carried to the thousandth.
- `--out` replaces an existing file, unless that's the chart file itself.
