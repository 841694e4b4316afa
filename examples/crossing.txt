Flights counted: 3 to 4 (3 heard reaching the colony)
  possible duplicate: T165 may be the bird of T134
  ambiguous crossing: T0 and T1, 0:00:40 to 0:00:41, near (491, 9)
Birds simulated: 3 (3 heard)

Track  First heard         Last heard           Readings  Colony  Marks       Owners
T0     0:00:00 (-7, 310)   0:02:25 (1940, -22)        30  yes     crossing?   0>2>3>4>5
T1     0:00:01 (1, -290)   0:02:51 (1921, 30)         34  yes     crossing?   0>1>4>3>4>5
T134   0:04:00 (1, 0)      0:05:00 (798, 9)           13  no      -           0>1>2
T165   0:05:25 (1127, -6)  0:06:20 (1874, -2)         12  yes     duplicate?  3>4

Energy used: 97.302 J (listening all night would take 151.200 J)
Post  Sleeping  Listening  Sending
0      0.000 J   25.200 J  1.480 J
1      0.180 J   14.400 J  1.940 J
2      0.102 J   12.180 J  1.080 J
3      0.150 J   16.200 J  1.820 J
4      0.247 J   10.380 J  1.660 J
5      0.263 J    9.420 J  0.600 J

Handovers: 12 completed, 23 retried
Messages: 429 sent, 71 lost, 0 delivered twice
