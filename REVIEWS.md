# Reviews

## 2027-01-08, at 244fc41

### What I tried
- 1,500 made-up charts with 15 questions each, in tiny to huge units, with blanks, falling columns and
  one-row tables. I worked their flags, readings and careful students again in exact fractions. I did
  the same for the readings of about 90,000 questions on the Wren, the Sparrow and the Heron.
- Odd steps, odd characters in a title, Windows line endings, a file given twice over, a file cut at
  every byte, and the SVG as input. `--out` to the chart file through links, and to a missing folder.
- Tables of up to 10,001 rows or 1,000 columns, each of which took under a second.
- The Wren's and the Heron's pages in Chromium.

I found one bug, and it's small.

### Bug: a reading is rounded twice, and can be written a whole step off
The ticket says that a reading and the tables' answer go to the nearest multiple, that halfway goes
up, and that each is rounded just once. NOTES.md says that readings are carried to the thousandth,
but the first case has only one panel, so nothing is carried. All of these exit 0 with no warning.

```text
title T
scale Roll (km)
curves Altitude (ft)
tolerance 0.01
round 0.01
example 460 15
panel Temperature (C)
reference 15
columns 15 35
0 0.67 0.8
1000 0.68 0.9
```

The reading is 0.6746 km, so the right answer is **0.67 km**. It's the ticket's own 674.6, and the
same chart in meters does give 670 m. The caption, the tag and the summary say **0.68 km**, and so
does "the tables give". With `round 0.001` and `example 450 15`, the reading is 0.6745, which should
go up to 0.675. The summary says 0.674. In made-up charts of this size with `round 0.01`, about 1
reading in 20 was a step off.

In feet it's rare, but it happens, and in both directions:

```text
title T
scale Roll (ft)
curves Altitude (ft)
tolerance 10
round 10
example 1000 15 50
panel Temperature (C)
reference 15
columns 15 35
0 650 750
3000 825 950
panel Obstacle (ft)
reference 0
columns 0 50
600 600 1080
1000 1000 1800
```

708⅓ ft times 1.8 is exactly 1,275 ft, which should go up to **1,280 ft**. The summary says
`710 ft -> 1,270 ft (the tables give 1,270 ft)`. And on examples/wren.chart, `question 2900 0 2360 -8`
comes to 1,194.9998 ft, so 1,190 ft, but the key has 1,200 ft.

### For the owner to decide
Each of these follows NOTES.md, but could mislead a student or a teacher.

1. **Should the key accept a student who carries rounded distances, as the captions seem to say?**
   Take the Wren with `round 50`, `slip 5` and `question 0 25 1800 -8 runway 650`. Its worked solution
   says "Carry 900 ft across", while the line carries 880 ft. A student who does carry a rounded
   distance from each panel gets 900, 500 and 700 ft. The key says `accept 600 ft to 650 ft` and
   `long enough`. I saw no such case with the Wren's own step and slip.
2. **Should a runway be `long enough` when the tables need more?** The verdict goes only by the drawn
   curves. The Heron with `slip 1` and `question 500 15 1050 0 4 runway 547` gives
   `the tables give 549 m; runway 547 m: long enough`. Its last panel is flagged, but only the summary
   and the exit code say so, and a saved key doesn't.
3. **Should a step that's far too large be refused?** The Wren with `round 10000` gives
   `Example: 0 ft -> 0 ft -> 0 ft`, with no warning.
4. **Should a student run off in a panel that corrects nothing?** On the Wren,
   `question 0 -20 2400 0 runway 9000` needs 600 ft, and the verdict is `can't tell`. A slip below
   600 ft misses the weight panel's lowest curve, although 2,400 lb is its reference.
5. **Should a `#` after other words begin a comment, or be refused?** `scale Ground roll (ft) # note`
   is accepted as one long name with no unit, so the whole key loses its "ft".

## 2027-01-08, at c05ffc9

### What I tried
The last review was mostly about the arithmetic, so I looked at the picture, the names and the options.
- 564 made-up charts like a handbook's, with 2 to 5 panels, and 800 with rows that end early. I measured
  their words in Chromium, and none overlapped or left the page. In those and 1,200 small ones, I
  measured what each label covers and which curve it's nearest to.
- 600 files without a `round` line, with no option and with `--blank`, `--key` and `--solve`, against
  the program from before the ticket (4d0966e). The output and the exit code were always the same.
- Parentheses, other scripts and invisible characters in names, other encodings, misplaced lines, and
  odd or repeated options.
- A pipe as input or output, a full or closed output, and a save that's cut short, which kept the old
  file.
- Noisy tables of up to 100,000 rows, 5,000 columns or 300 panels. The slowest took 8 seconds.

I found two bugs. The last review's is still open.

### Bug 1: a label can rub out the end of its curve, so the curve seems to stop short
```text
title T
scale Roll (ft)
curves Altitude (ft)
tolerance 10
example 0 0 0
question 2000 20 0
panel Temperature (C)
reference 0
columns 0 20 40
0 500 540 580
2000 540 580 -
4000 580 620 -
panel Wind (kt)
reference 0
columns 0 20
400 400 320
1200 1200 960
```

The 2,000 ft curve should be seen to reach **20 C**, where the table has 580 ft. The panel isn't
flagged, so by the first rule in NOTES.md every tabulated point can be read from its curves.

With `--blank`, the curves for 1,000, 2,000 and 3,000 ft all stop at **16 C** in Chromium. Each label's
break takes the rest of its curve, and no line comes out on the other side. It looks just like a label
that's past the true end of a curve, which the program also draws. The page says "If the curves run
out, write "off the chart"", but the key says `accept 560 ft to 600 ft`, so a student who does that is
marked wrong. The exit code is 0.

A break covered a curve's end in 49 of the 800 charts and 216 of the 1,200, which were made to have
close curves that end early. It did so in none of the 564.

### Bug 2: a unit with parentheses in it is cut in the wrong place
This one is small, and plain to see. In examples/wren.chart, change `Headwind (kt)` to
`Wind (kt (tailwind negative))`. The caption should keep the unit, as in "12 kt", or the line should be
refused. It says `Follow the curves to 12 tailwind negative).` With `scale Ground roll (feet (ft))`,
every distance has a stray parenthesis, as in `accept 930 ft) to 1,020 ft)`. Both exit 0.

### For the owner to decide
1. **Should the page or the exit code warn when the panels' errors add up?** Below, both panels say
   "within 10 ft of the table", and the page's answer is 1,170 ft. The tables give 1,196 ft, which only
   the summary and the key say. The key also calls the 1,190 ft runway `long enough`, so the last
   review's second question arises with no flag and exit code 0 too.

   ```text
   title T
   scale Roll (ft)
   curves Altitude (ft)
   tolerance 10
   slip 5
   example 500 15 50
   question 500 15 50 runway 1190
   panel Temperature (C)
   reference 15
   columns 15 35
   0 600 700
   500 660 760
   1000 700 800
   8000 1400 1500
   panel Obstacle (ft)
   reference 0
   columns 0 50
   600 600 1080
   650 650 1180
   700 700 1260
   1500 1500 2700
   ```
2. **Should the slip have a least value when it's left out?** The Wren with `tolerance 0`, and no `slip`
   or `round`, gives `accept 975 ft to 975 ft`. Its curves are about 4 ft thick, so a careful student can
   hardly be marked right.
3. **Should there be a warning when a label lands on another curve?** In one of the 800 charts, whose
   curves zigzag, "3,500 ft" is written on the 3,000 ft curve. README.md allows it, but a student could
   start at the wrong altitude.
4. **Should a flag say when no other curves were tried?** A table of 200 rows passed, and with one more
   row on the same straight line it had `FLAGGED: 28 points`. Nothing says that its length is the reason.
5. **Are a name's last parentheses always its unit?** `scale Takeoff distance (over a 50 ft obstacle)`
   gives "Carry 1,500 over a 50 ft obstacle across", and `Ground roll (ft) (dry)` gives "1,500 dry".
6. **Should a long note wrap?** It shrinks to fit on one line, so one of about 460 characters is under
   4 pixels high and can't be read.
