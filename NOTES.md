# Notes

## Open questions
- **What stops curves from being added?** The brief says that a panel may be flagged, but a curve
  for every row of a table always matches it. Here the limit is the pencil: no curve is added
  within 1/50 of the vertical scale of its neighbor, measured on the reference line.
- **Is the tolerance for one panel, or for the whole trace?** Here it's for each panel by itself.
  Errors can add up across panels, so the summary gives the tables' answer beside the chart's.
- **What is the first panel's reference line for?** No distance is carried into that panel. Here
  the student starts on it, at their pressure altitude, and follows the curves to their temperature.

## Rules that always hold
1. If a panel isn't flagged, I can read every tabulated point from its guide curves, and get the
   table's answer within the tolerance.
2. A panel is flagged only if some tabulated point really can't be read that well.
3. No curve shows me a distance where the tables have no data.
4. The example's line leaves each panel exactly where it enters the next.
5. The example is what I'd get with my own pencil, from the curves that are drawn.
6. A height means the same distance in every panel.
