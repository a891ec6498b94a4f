# station: Beta
# latitude: -34.17
# longitude: 140.75
# elevation_m: 50
streak,time,ra,dec
B1,2026-12-14T11:00:41.200Z,61.7089,-6.0501
B1,2026-12-14T11:00:41.500Z,63.1138,-7.1679
B1,2026-12-14T11:00:41.800Z,64.6292,-8.3629
B2,2026-12-14T11:40:41.540Z,82.4155,-50.6627
B2,2026-12-14T11:40:41.750Z,83.5062,-48.5644
B2,2026-12-14T11:40:41.960Z,84.5846,-46.2921
B3,2026-12-14T12:20:42.080Z,97.2184,-12.3102
B3,2026-12-14T12:20:42.500Z,98.7895,-12.9152
B3,2026-12-14T12:20:42.920Z,100.4617,-13.5458
B4,2026-12-14T13:00:42.300Z,77.1216,-45.7008
B4,2026-12-14T13:00:42.450Z,76.2256,-43.3013
B4,2026-12-14T13:00:42.600Z,75.3222,-40.666
B5,2026-12-14T11:13:41.130Z,68.9617,-9.1966
B5,2026-12-14T11:13:41.630Z,66.3731,-7.1602
B5,2026-12-14T11:13:42.130Z,64.0921,-5.3379
B6,2026-12-14T11:26:41.460Z,67.348,-5.3301
B6,2026-12-14T11:26:41.760Z,69.6324,-7.1522
B6,2026-12-14T11:26:42.060Z,72.2244,-9.1886
B7,2026-12-14T12:00:41.600Z,78.6463,-7.5202
B7,2026-12-14T12:00:42.100Z,79.6707,-8.3254
B7,2026-12-14T12:00:42.600Z,80.7493,-9.1669
B8,2026-12-14T12:40:42.000Z,90.7727,-9.1407
B8,2026-12-14T12:40:42.500Z,88.1841,-7.1048
B8,2026-12-14T12:40:43.000Z,85.903,-5.283
B9,2026-12-14T13:15:42.850Z,96.9579,-7.0818
B9,2026-12-14T13:15:42.870Z,97.0554,-7.159
