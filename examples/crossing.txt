Flights counted: 3 to 4 (3 heard reaching the colony)
  possible duplicate: T165 may be the bird of T134
  ambiguous crossing: T0 and T1, 0:00:40 to 0:00:45, near (491, 9)
Birds simulated: 3 (3 heard)

Track  First heard         Last heard           Readings  Colony  Marks       Owners
T0     0:00:00 (-7, 310)   0:02:20 (1868, -42)        30  yes     crossing?   0>1>2>3>4
T1     0:00:01 (1, -290)   0:02:51 (1921, 30)         36  yes     crossing?   0>1>2>3>4>5
T134   0:04:00 (-12, 8)    0:05:00 (798, 12)          13  no      -           0>1>2
T165   0:05:25 (1133, -2)  0:06:20 (1877, 2)          12  yes     duplicate?  3>4>5

Energy used: 104.843 J (listening all night would take 151.200 J)
Post  Sleeping  Listening  Sending
0      0.000 J   25.200 J  1.000 J
1      0.175 J   14.700 J  1.740 J
2      0.080 J   13.500 J  1.860 J
3      0.093 J   19.620 J  2.060 J
4      0.182 J   14.280 J  1.780 J
5      0.293 J    7.620 J  0.660 J

Handovers: 13 completed, 8 retried
Messages: 455 sent, 21 lost, 0 delivered twice
