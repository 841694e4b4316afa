Flights counted: 3 to 4 (3 heard reaching the colony)
  possible duplicate: T165 may be the bird of T134
  ambiguous crossing: T0 and T1, 0:00:40 to 0:00:45, near (491, 9)
Birds simulated: 3 (3 heard)

Track  First heard         Last heard           Readings  Colony  Marks       Owners
T0     0:00:00 (-7, 310)   0:02:20 (1868, -42)        30  yes     crossing?   0>1>2>3>4
T1     0:00:01 (1, -290)   0:02:51 (1921, 30)         36  yes     crossing?   0>1>2>3>4>5
T134   0:04:00 (-12, 8)    0:05:00 (798, 12)          13  no      -           0>1>2
T165   0:05:25 (1133, -2)  0:06:20 (1877, 2)          12  yes     duplicate?  3>4>5

Energy used: 99.590 J (listening all night would take 151.200 J)
Post  Sleeping  Listening  Sending
0      0.000 J   25.200 J  1.000 J
1      0.176 J   14.640 J  1.740 J
2      0.079 J   13.560 J  1.880 J
3      0.142 J   16.680 J  2.000 J
4      0.220 J   12.000 J  1.700 J
5      0.293 J    7.620 J  0.660 J

Handovers: 13 completed, 6 retried
Messages: 449 sent, 20 lost, 0 delivered twice
