# station: Beta
# latitude: -34.17
# longitude: 140.75
# elevation_m: 50
streak,time,ra,dec
B1,2026-12-14T11:00:41.200Z,61.7089,-6.0501
B1,2026-12-14T11:00:41.500Z,63.1138,-7.1679
B1,2026-12-14T11:00:41.800Z,64.6292,-8.3629
B2,2026-12-14T12:00:41.740Z,87.4306,-50.6496
B2,2026-12-14T12:00:41.950Z,88.5208,-48.5514
B2,2026-12-14T12:00:42.160Z,89.599,-46.279
B3,2026-12-14T13:00:42.480Z,107.2446,-12.2846
B3,2026-12-14T13:00:42.900Z,108.8154,-12.8898
B3,2026-12-14T13:00:43.320Z,110.4873,-13.5206
B4,2026-12-14T14:00:42.900Z,92.1662,-45.6617
B4,2026-12-14T14:00:43.050Z,91.2706,-43.2622
B4,2026-12-14T14:00:43.200Z,90.3673,-40.627
B5,2026-12-14T16:00:01.060Z,118.8513,6.6766
B5,2026-12-14T16:00:01.300Z,120.3511,6.4485
B5,2026-12-14T16:00:01.540Z,121.9685,6.1974
B6,2026-12-14T17:00:01.740Z,189.2225,-49.2193
B6,2026-12-14T17:00:02.100Z,189.6961,-48.0674
B6,2026-12-14T17:00:02.460Z,190.1798,-46.8329
B7,2026-12-14T18:00:02.180Z,169.6228,11.1403
B7,2026-12-14T18:00:02.300Z,171.0014,10.606
B7,2026-12-14T18:00:02.420Z,172.4573,10.0332
B8,2026-12-14T19:00:02.820Z,184.4218,-23.4394
B8,2026-12-14T19:00:03.000Z,185.1837,-21.0691
B8,2026-12-14T19:00:03.180Z,185.9751,-18.5204
