# Follow the Line

This command makes practice charts for an invented training airplane. You give it a table of takeoff
distances, and tables of corrections for things such as weight and wind. It draws an SVG chart that a
student traces with a pencil, carrying one distance from panel to panel.

The panels share a vertical scale. Each has a reference line and labeled guide curves, and a worked
example runs through them all. The page can also have practice questions, with a key to mark them by.

## An example

This file is examples/sparrow.chart:

```text
title      Sparrow Takeoff
note       Any number of notes go under the title
scale      Ground roll (ft)
curves     Pressure altitude (ft)
tolerance  10
# The example's altitude, and then its setting in each panel.
example    1500 25 1900 10

# Any number of questions, each with numbers as the example has, and perhaps a runway's length.
question   1000 15 2000 10  runway 700
question   500 5 1500 10
# How far off a careful pencil can be in one panel. Without this line, it's the tolerance.
slip       5
# Optional. Distances that are worked out are written as multiples of this.
round      10

# The first panel has the takeoff distances. A row begins with its altitude, and - means no data.
panel      Temperature (°C)
reference  15
columns     0    15    35
0         600   680   800
2000      720   820   970
4000      870  1000     -

# Each later panel is a correction. A row begins with a distance that's carried in, and then gives
# what that becomes in each column. At the reference, it's unchanged.
panel      Weight (lb)
reference  2000
columns  2000  1800  1600
600       600   480   380
1000     1000   790   610

# A rule such as "10% less for each 10 kt" needs only two rows: one low and one high.
panel      Headwind (kt)
reference  0
columns     0    10    20
300       300   270   240
1000     1000   900   800
```

In the project's top folder, build the program and draw the chart:

```sh
stet build
tmp/main examples/sparrow.chart --out tmp/sparrow.svg
```

That saves a picture, which you can open in a browser. It also prints a summary to standard error,
which says how well each panel matches its table, and what the example comes to:

```text
Temperature: 9 guide curves, within 10 ft of the table
Weight: 9 guide curves, within 10 ft of the table
Headwind: 8 guide curves, within 10 ft of the table
Example: 860 ft -> 770 ft -> 690 ft (the tables give 690 ft)
```

The file's two questions go in a table below the chart, with room for the answers. To mark them, ask
for the key:

```sh
tmp/main examples/sparrow.chart --key
```

That prints a line for each question, and then the same summary:

```text
1. 750 ft -> 750 ft -> 680 ft; accept 660 ft to 690 ft; the tables give 680 ft; runway 700 ft: long enough
2. 660 ft -> off the chart at Weight; accept off the chart; the tables give no answer
```

There are two more files to try. examples/wren.chart has fuller tables, and examples/heron.chart has a
panel that's flagged, because its curves can't match its table.

## The command

With no options, the command prints the picture to standard output.

- `--out FILE` saves the picture or the key, and doesn't print it.
- `--blank` leaves the example off the picture, for a student to trace.
- `--key` gives the answers in place of the picture. It needs at least one question.
- `--solve NUMBER` traces that question in place of the example. It refuses one that the curves can't
  answer.

Only one of `--blank`, `--key` and `--solve` can be given.

The exit code is 0 for a good chart, 1 for one that was written with a flagged panel, 2 for input
that's refused, and 3 if the picture or the key couldn't be written.

## Writing a chart file

Spaces or tabs separate the cells. Columns may rise or fall, and are drawn in the order given. The
reference is one of them. Rows rise. A row or a column can be blank only at its ends.

A note that's too wide goes on over more lines, broken at spaces, and the chart and the questions move
down to make room. Only a single word that's wider than a whole line is set smaller.

A name's unit is all that's inside the pair of parentheses that ends it, so that of `Roll (feet (ft))`
is "feet (ft)". A name that doesn't end with a matched pair has no unit. Nothing more is guessed: the
unit of `Roll (ft) (dry)` is "dry". A `#` begins a comment only at the start of a line, and after other
words it isn't one, so `scale Roll (ft) # note` is one long name with no unit.

## Curves, flags and labels

Curves start at round, even spacing. More are added until reading between them matches every
tabulated point within the tolerance. If they'd get too close for a pencil first, they're moved to
other rows or round numbers that do match, with as few changes as possible. If there are none, the
panel keeps its first choice and is flagged: it's tinted red, and the missed points are ringed. A
table of more than 200 rows always keeps its first choice.

The tolerance is for each panel by itself. Errors add up from panel to panel, so a whole trace can be
off by more, and the summary gives the tables' answer beside the chart's.

A label may go in a break in its curve, but only where that leaves at least 5 pixels of the curve
showing on each side.

A label with no good place is still drawn, without a warning. On a short curve that's hemmed in by
others, it may be nearer to another curve, or touch other words.

## What the key accepts

A careful student follows the drawn curves, and leaves each panel up to the slip above or below where
they lead, but never below zero. The key accepts from the least to the greatest distance that such a
student can finish with, rounded outward, and `off the chart` if one can run off the curves. Students
work in thousandths, so the range is widened if it would leave out the key's own final reading.

A runway is `too short` if that range begins above its length. It's `long enough` if the range ends at
or below it, no careful student runs off, and the tables give an answer that's at most its length, both
before it's rounded and as it's written. Otherwise the key says `can't tell`.

## Rounding

With `round 10`, the captions, the tag, the summary's last line and the key write each distance that's
worked out as a multiple of 10, and the questions ask for answers to the nearest 10. A reading and the
tables' answer go to the nearest multiple, and halfway goes up. The key's range goes outward to a
multiple at each end, and a runway is judged by that range. The step can be any number above zero.
Without one, the decimals go by the scale.

With or without a `round` line, each reading and the tables' answer are worked out exactly from the
file's numbers, through all the panels, and rounded just once. What you typed, the numbers on the
curves and scales, the summary's lines about each panel and the refusals aren't rounded to the step.

## What is proved

`stet prove` proves these rules of the numbers that the picture is drawn from.

- **Flags.** A panel is flagged exactly when some tabulated point can't be read from its guide curves
  within the file's tolerance. Reading means keeping the same share of the way between two
  neighboring curves. A student with exact arithmetic would agree, to within half a thousandth.
- **No needless flags.** A panel of up to 200 rows is flagged only if no allowed choice of curves
  matches its table. An allowed choice has the first and last rows, and any other rows and round
  numbers that keep the spacing below.
- **Moves.** Of the allowed choices that match, the search for other curves finds one that drops and
  adds the fewest. In a tie, it has the fewest curves that aren't rows. Moved curves keep all the
  rules in this list.
- **Enough curves.** Any row that has room for a curve of its own, 1/50 of the scale from the curves
  on both sides, can be read within the tolerance. If a table's rows are all that far apart, all of
  it can be.
- **Spacing.** A panel's curves are in order of their numbers, from the table's first row to its
  last. Unless it has only those two, they're at least 1/50 of the scale apart on the reference line.
- **No invented data.** In any column where a guide curve shows a distance, the table has data on
  that curve or on both sides of it, and the distance lies within that data. In any column that two
  curves reach, the table has data everywhere between them. A curve has no blank between its ends,
  and the scale holds every tabulated distance.
- **No crossing.** In any column that two of a panel's curves reach, the one with the lower number is
  never above the other.
- **The example.** In each panel it starts on the reference line, at its altitude or at exactly the
  distance with which it left the panel before. It keeps its place between the guide curves, bends
  at each column, and stops at that panel's setting. So does a question that's solved in its place.
- **The key.** A careful student who finishes has a distance in the key's range, and if one can run
  off, the key accepts that. A runway is never long enough if such a student could read a longer
  distance or run off, and never too short if one could read a distance that fits. Nor is it long
  enough unless the tables' answer fits it, both unrounded and rounded. Working that answer out is
  only tested.
- **Rounding.** A `round` line changes no curve, no flag and no part of the example's line. Rounding
  an exact distance gives the nearest multiple of the step, and halfway goes up. The key's range ends
  at multiples too. A careful student who rounds only their final answer, up or down, is still in that
  range, and the verdict on the runway never contradicts what they write. One who also rounds what they
  carry from panel to panel can be marked wrong.
- **Exact arithmetic.** Reading along a straight line, for a distance that's written, loses nothing.
  Picking the curves and columns to read between is only tested.

The curves, the example's line and a careful student's work are all to the nearest thousandth at each
stage. Only the readings and the tables' answer are exact.

The proofs start from the tables as they were read, and stop before anything is drawn or worded.
They're about the charts that get made, and don't say that a run finishes or that a file is accepted.

Two things are checked on every run. One is that each correction changes nothing at its reference,
which the example's proof needs. The other is that the example stays within the data.

## What is only tested

`stet test --scripts` runs all the tests, and needs Python 3. These things are tested, but not proved:

- The file is read correctly, and an example is refused only if the data or the curves run out.
- The scale is no longer than it needs to be. A longer one would leave less room for curves.
- The right numbers count as round. The first choice of curves has the right ones among them, and adds
  a curve only for a miss.
- The first choice stays unless it misses and another matches, and the search's curves are then the
  ones drawn. In 4,000 tiny tables, the curves are compared with every allowed choice.
- The points that are listed and ringed are just the ones that were missed.
- The key's range, before it's rounded outward, is no wider than it has to be. That's proved only of
  each panel by itself. In 5,000 tiny charts, the range is compared with every careful student's answer.
- The key's range holds the final reading on its line.
- The key has the right wording and the right answers from the tables, and `--solve` picks the right
  question.
- Each reading in the captions, the tag, the summary's last line and the key is the exact one, rounded
  to the step, and nothing else is rounded to it.
- The table of questions gives nothing away, and leaves the chart above it unchanged. A file without
  questions has no table.
- The summary and all of the drawing are right, and a height means the same in every panel.

The script test/measure_picture.py measures the finished SVG for each of 200 made-up sets of
tables, with and without `--blank`. It checks the curves, the numbers on every axis and both scales,
that each label is beside its own curve and nearer to it than to the panel's others, that no words
overlap or leave the page, the rings, and the example's line, captions and tag. It also measures the
panels of about 250 cramped charts, where a curve that's shorter than its label needn't be the
nearest one to it. In all of those, and in 300 with crowded curves that end early, it checks that no
break hides the end of a curve. It checks the lines of the notes on 60 more pages. It estimates the
width of text and renders nothing, so a viewer's font could make words overlap.

The script test/check_answers.py makes up 100 charts with 20 questions each. It measures the table of
questions, and works the key's ranges and verdicts from the curves that are drawn and from the tables.
For another 100 with a `round` line, it checks each distance that's written against exact fractions,
and that the rest of the page and the summary are as they were. It checks the readings of 150 charts
with small distances too, where many are halfway or nearly so.
