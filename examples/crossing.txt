Flights counted: 3 to 4 (3 heard reaching the colony)
  possible duplicate: T165 may be the bird of T134
  ambiguous crossing: T0 and T1, 0:00:40 to 0:00:41, near (491, 9)
Birds simulated: 3 (3 heard)

Track  First heard         Last heard           Readings  Colony  Marks       Owners
T0     0:00:00 (-7, 310)   0:02:25 (1940, -22)        30  yes     crossing?   0>2>3>5
T1     0:00:01 (1, -290)   0:02:51 (1921, 30)         35  yes     crossing?   0>1>2>3>4>5
T134   0:04:00 (-12, 8)    0:05:00 (798, 12)          13  no      -           0>1>2
T165   0:05:25 (1133, -2)  0:06:20 (1874, 5)          12  yes     duplicate?  3>4

Energy used: 97.537 J (listening all night would take 151.200 J)
Post  Sleeping  Listening  Sending
0      0.000 J   25.200 J  1.520 J
1      0.187 J   13.980 J  1.280 J
2      0.098 J   12.420 J  1.760 J
3      0.122 J   17.880 J  2.200 J
4      0.234 J   11.160 J  1.260 J
5      0.296 J    7.440 J  0.500 J

Handovers: 11 completed, 22 retried
Messages: 426 sent, 61 lost, 0 delivered twice
