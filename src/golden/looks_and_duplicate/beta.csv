# station: Beta
# latitude: -34.17
# longitude: 140.75
# elevation_m: 50
streak,time,ra,dec
B1,2026-12-14T11:00:41.200Z,61.7089,-6.0501
B1,2026-12-14T11:00:41.500Z,63.1138,-7.1679
B1,2026-12-14T11:00:41.800Z,64.6292,-8.3629
B2,2026-12-14T11:40:41.540Z,82.4155,-50.6627
B2,2026-12-14T11:40:41.750Z,83.5062,-48.5644
B2,2026-12-14T11:40:41.960Z,84.5846,-46.2921
B3,2026-12-14T12:20:42.080Z,97.2184,-12.3102
B3,2026-12-14T12:20:42.500Z,98.7895,-12.9152
B3,2026-12-14T12:20:42.920Z,100.4617,-13.5458
B4,2026-12-14T13:00:42.300Z,77.1216,-45.7008
B4,2026-12-14T13:00:42.450Z,76.2256,-43.3013
B4,2026-12-14T13:00:42.600Z,75.3222,-40.666
B5,2026-12-14T12:00:41.600Z,358.1728,-25.6333
B5,2026-12-14T12:00:41.700Z,358.6824,-25.8325
B6,2026-12-14T12:10:41.700Z,152.8306,11.2088
B6,2026-12-14T12:10:42.200Z,148.5754,8.4867
B6,2026-12-14T12:10:42.700Z,144.3806,5.7192
B7,2026-12-14T12:20:42.280Z,97.2184,-12.3102
B7,2026-12-14T12:20:42.700Z,98.7895,-12.9152
B7,2026-12-14T12:20:43.120Z,100.4617,-13.5458
