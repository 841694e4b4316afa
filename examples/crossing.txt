Flights counted: 3 to 4 (3 heard reaching the colony)
  possible duplicate: T166 may be the bird of T135
  ambiguous crossing: T0 and T1, 0:00:40 to 0:00:41, near (505, -11)
Birds simulated: 3 (3 heard)

Track  First heard         Last heard           Readings  Colony  Marks       Owners
T0     0:00:00 (-7, 310)   0:02:25 (1940, -22)        30  yes     crossing?   0>1>2>3>4>5
T1     0:00:01 (1, -290)   0:02:51 (1921, 30)         36  yes     crossing?   0>1>2>3>4>5
T135   0:04:00 (-12, 8)    0:05:00 (798, 12)          13  no      -           0>1>2
T166   0:05:25 (1133, -2)  0:06:20 (1877, 2)          12  yes     duplicate?  3>4>5

Energy used: 98.067 J (listening all night would take 151.200 J)
Post  Sleeping  Listening  Sending
0      0.000 J   25.200 J  0.980 J
1      0.190 J   13.800 J  1.640 J
2      0.094 J   12.660 J  1.560 J
3      0.112 J   18.480 J  1.860 J
4      0.236 J   11.040 J  1.720 J
5      0.295 J    7.500 J  0.700 J

Handovers: 14 completed, 2 retried
Messages: 423 sent, 18 lost, 0 delivered twice
