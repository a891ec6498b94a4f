# station: Beta
# latitude: -34.17
# longitude: 140.75
# elevation_m: 50
streak,time,ra,dec
B1,2026-12-14T11:00:41.200Z,61.7089,-6.0501
B1,2026-12-14T11:00:41.500Z,63.1138,-7.1679
B1,2026-12-14T11:00:41.800Z,64.6292,-8.3629
B2,2026-12-14T11:40:41.540Z,82.4155,-50.6627
B2,2026-12-14T11:40:41.750Z,83.5062,-48.5644
B2,2026-12-14T11:40:41.960Z,84.5846,-46.2921
B3,2026-12-14T12:20:42.080Z,97.2184,-12.3102
B3,2026-12-14T12:20:42.500Z,98.7895,-12.9152
B3,2026-12-14T12:20:42.920Z,100.4617,-13.5458
B4,2026-12-14T13:00:42.300Z,77.1216,-45.7008
B4,2026-12-14T13:00:42.450Z,76.2256,-43.3013
B4,2026-12-14T13:00:42.600Z,75.3222,-40.666
B1,2026-12-14T11:00:41.200Z,61.7089,-6.0501
