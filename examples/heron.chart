# A metric chart with a fourth panel. The grass table jumps between its rows for 500 and 508 m, which
# are too close to have a curve each, so that panel is flagged.
title      Heron 160 Takeoff Distance
note       Over a 15 m obstacle  ·  An invented airplane, for simulator practice only
scale      Takeoff distance (m)
curves     Pressure altitude (m)
tolerance  3
example    1100 4 930 -3 5

panel      Temperature (°C)
reference  15
columns  -15     0    15    30    45
0        352   398   450   508   572
250      372   421   477   539   608
500      394   447   507   574   649
750      419   476   541   614   696
1000     447   509   580   660   750
1250     479   547   625   713   813
1500     516   591   678   776   889
1750     559   643   741   852     -
2000     610   705   816     -     -

panel      Mass (kg)
reference  1050
columns 1050  1000   950   900   850
300      300   270   242   216   192
600      600   536   476   421   370
900      900   796   700   613   534

panel      Headwind (kt)
reference  0
columns   -5     0    10    20    30
150      180   150   122    97    76
500      590   500   417   343   279
900     1045   900   768   648   540

panel      Grass height (cm)
reference  0
columns    0     4     8    12
50        50    53    57    62
500      500   530   570   620
508      508   552   612   688
1050    1050  1140     -     -
