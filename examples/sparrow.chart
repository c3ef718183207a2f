title      Sparrow Takeoff
note       Any number of notes go under the title
scale      Ground roll (ft)
curves     Pressure altitude (ft)
tolerance  10
# The example's altitude, and then its setting in each panel.
example    1500 25 1900 10

# Any number of questions, each with numbers as the example has, and perhaps a runway's length.
question   1000 15 2000 10  runway 700
question   500 5 1500 10
# How far off a careful pencil can be in one panel. Without this line, it's the tolerance.
slip       5
# Optional. Distances that are worked out are written as multiples of this.
round      10

# The first panel has the takeoff distances. A row begins with its altitude, and - means no data.
panel      Temperature (°C)
reference  15
columns     0    15    35
0         600   680   800
2000      720   820   970
4000      870  1000     -

# Each later panel is a correction. A row begins with a distance that's carried in, and then gives
# what that becomes in each column. At the reference, it's unchanged.
panel      Weight (lb)
reference  2000
columns  2000  1800  1600
600       600   480   380
1000     1000   790   610

# A rule such as "10% less for each 10 kt" needs only two rows: one low and one high.
panel      Headwind (kt)
reference  0
columns     0    10    20
300       300   270   240
1000     1000   900   800
