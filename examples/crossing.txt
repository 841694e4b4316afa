Flights counted: 3 to 4 (3 heard reaching the colony)
  possible duplicate: T165 may be the bird of T134
  ambiguous crossing: T0 and T1, 0:00:40 to 0:00:41, near (505, -11)
Birds simulated: 3 (3 heard)

Track  First heard         Last heard           Readings  Colony  Marks       Owners
T0     0:00:00 (-7, 310)   0:02:25 (1940, -22)        30  yes     crossing?   0>1>2>3>4>5
T1     0:00:01 (1, -290)   0:02:51 (1921, 30)         36  yes     crossing?   0>1>2>3>4>5
T134   0:04:00 (-12, 8)    0:05:00 (798, 12)          13  no      -           0>1>2
T165   0:05:25 (1133, -2)  0:06:20 (1877, 2)          12  yes     duplicate?  3>4>5

Energy used: 100.176 J (listening all night would take 151.200 J)
Post  Sleeping  Listening  Sending
0      0.000 J   25.200 J  0.980 J
1      0.177 J   14.580 J  1.660 J
2      0.085 J   13.200 J  1.780 J
3      0.095 J   19.500 J  2.040 J
4      0.243 J   10.620 J  1.500 J
5      0.296 J    7.440 J  0.780 J

Handovers: 14 completed, 4 retried
Messages: 437 sent, 23 lost, 0 delivered twice
