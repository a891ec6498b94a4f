# station: Beta
# latitude: -34.17
# longitude: 140.75
# elevation_m: 50
streak,time,ra,dec
B1,2026-12-14T11:00:42.000Z,61.7089,-6.0501
B1,2026-12-14T11:00:42.300Z,63.1138,-7.1679
B1,2026-12-14T11:00:42.600Z,64.6292,-8.3629
B2,2026-12-14T11:40:40.740Z,82.4155,-50.6627
B2,2026-12-14T11:40:40.950Z,83.5062,-48.5644
B2,2026-12-14T11:40:41.160Z,84.5846,-46.2921
B3,2026-12-14T12:20:42.880Z,97.2184,-12.3102
B3,2026-12-14T12:20:43.300Z,98.7895,-12.9152
B3,2026-12-14T12:20:43.720Z,100.4617,-13.5458
B4,2026-12-14T13:00:41.500Z,77.1216,-45.7008
B4,2026-12-14T13:00:41.650Z,76.2256,-43.3013
B4,2026-12-14T13:00:41.800Z,75.3222,-40.666
B5,2026-12-14T13:40:43.560Z,83.7535,6.588
B5,2026-12-14T13:40:43.800Z,85.2531,6.3604
B5,2026-12-14T13:40:44.040Z,86.8704,6.1098
