# Reviews

## 2027-01-08, at 244fc41

### What I tried
- 1,500 made-up charts with 15 questions each, in tiny to huge units, with blanks, falling columns and
  one-row tables. I worked their flags, readings and careful students again in exact fractions. I did
  the same for the readings of about 90,000 questions on the Wren, the Sparrow and the Heron.
- Odd steps, odd characters in a title, Windows line endings, a file given twice over, a file cut at
  every byte, and the SVG as input. `--out` to the chart file through links, and to a missing folder.
- Tables of up to 10,001 rows or 1,000 columns, each of which took under a second.
- The Wren's and the Heron's pages in Chromium.

I found one bug, and it's small.

### Bug: a reading is rounded twice, and can be written a whole step off
The ticket says that a reading and the tables' answer go to the nearest multiple, that halfway goes
up, and that each is rounded just once. NOTES.md says that readings are carried to the thousandth,
but the first case has only one panel, so nothing is carried. All of these exit 0 with no warning.

```text
title T
scale Roll (km)
curves Altitude (ft)
tolerance 0.01
round 0.01
example 460 15
panel Temperature (C)
reference 15
columns 15 35
0 0.67 0.8
1000 0.68 0.9
```

The reading is 0.6746 km, so the right answer is **0.67 km**. It's the ticket's own 674.6, and the
same chart in meters does give 670 m. The caption, the tag and the summary say **0.68 km**, and so
does "the tables give". With `round 0.001` and `example 450 15`, the reading is 0.6745, which should
go up to 0.675. The summary says 0.674. In made-up charts of this size with `round 0.01`, about 1
reading in 20 was a step off.

In feet it's rare, but it happens, and in both directions:

```text
title T
scale Roll (ft)
curves Altitude (ft)
tolerance 10
round 10
example 1000 15 50
panel Temperature (C)
reference 15
columns 15 35
0 650 750
3000 825 950
panel Obstacle (ft)
reference 0
columns 0 50
600 600 1080
1000 1000 1800
```

708⅓ ft times 1.8 is exactly 1,275 ft, which should go up to **1,280 ft**. The summary says
`710 ft -> 1,270 ft (the tables give 1,270 ft)`. And on examples/wren.chart, `question 2900 0 2360 -8`
comes to 1,194.9998 ft, so 1,190 ft, but the key has 1,200 ft.

### For the owner to decide
Each of these follows NOTES.md, but could mislead a student or a teacher.

1. **Should the key accept a student who carries rounded distances, as the captions seem to say?**
   Take the Wren with `round 50`, `slip 5` and `question 0 25 1800 -8 runway 650`. Its worked solution
   says "Carry 900 ft across", while the line carries 880 ft. A student who does carry a rounded
   distance from each panel gets 900, 500 and 700 ft. The key says `accept 600 ft to 650 ft` and
   `long enough`. I saw no such case with the Wren's own step and slip.
2. **Should a runway be `long enough` when the tables need more?** The verdict goes only by the drawn
   curves. The Heron with `slip 1` and `question 500 15 1050 0 4 runway 547` gives
   `the tables give 549 m; runway 547 m: long enough`. Its last panel is flagged, but only the summary
   and the exit code say so, and a saved key doesn't.
3. **Should a step that's far too large be refused?** The Wren with `round 10000` gives
   `Example: 0 ft -> 0 ft -> 0 ft`, with no warning.
4. **Should a student run off in a panel that corrects nothing?** On the Wren,
   `question 0 -20 2400 0 runway 9000` needs 600 ft, and the verdict is `can't tell`. A slip below
   600 ft misses the weight panel's lowest curve, although 2,400 lb is its reference.
5. **Should a `#` after other words begin a comment, or be refused?** `scale Ground roll (ft) # note`
   is accepted as one long name with no unit, so the whole key loses its "ft".
