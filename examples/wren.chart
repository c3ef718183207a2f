# The Wren is an invented two-seat trainer.
title      Wren T-2 Takeoff Ground Roll
note       Flaps 10°  ·  Full throttle before brake release  ·  Paved, level, dry runway
note       An invented airplane, for simulator practice only
scale      Ground roll (ft)
curves     Pressure altitude (ft)
tolerance  10
round      10
example    5400 28 2150 12

# Practice questions, and how far off a careful pencil can be in one panel.
slip       15
question   2000 15 2400 0
question   3500 25 2200 8     runway 1500
question   6200 -5 2350 -4    runway 1350
question   7500 35 2000 10    runway 2000
question   800 32 1900 -8     runway 700

# Takeoff distances. Each row begins with its pressure altitude, and - means "no data".
panel      Outside air temperature (°C)
reference  15
columns   -20   -10     0    15    20    30    40
0         600   655   715   810   845   915   990
1000      655   715   780   890   925  1005  1085
2000      715   785   855   975  1015  1100  1190
3000      785   860   940  1070  1115  1210  1310
4000      860   945  1030  1175  1225  1330  1440
5000      945  1040  1135  1295  1350  1465  1590
6000     1040  1145  1255  1430  1490  1620  1760
7000     1150  1265  1385  1585  1655  1800     -
8000     1275  1400  1535  1760  1840     -     -

# Corrections. Each row begins with the distance that's carried in.
panel      Weight (lb)
reference  2400
columns  2400  2300  2200  2100  2000  1900  1800
600       600   549   500   454   410   368   329
800       800   730   663   599   539   482   429
1000     1000   909   822   740   663   591   523
1200     1200  1086   978   876   781   692   609
1400     1400  1260  1129  1006   892   785   687
1600     1600  1432  1276  1130   995   871   757
1800     1800  1601  1417  1247  1090   947   816

panel      Headwind (kt)
reference  0
columns   -10    -5     0     5    10    15    20
300       438   366   300   273   248   224   201
600       864   726   600   549   500   454   410
900      1278  1081   900   827   757   690   627
1200     1680  1430  1200  1107  1018   933   852
1500        -  1773  1500  1389  1283  1181  1083
1800        -     -  1800  1674  1553  1436  1324
