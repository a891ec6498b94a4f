# station: Beta
# latitude: -34.17
# longitude: 140.75
# elevation_m: 50
streak,time,ra,dec
B1,2026-12-14T11:00:41.200Z,61.7089,-6.0501
B1,2026-12-14T11:00:41.500Z,63.1138,-7.1679
B1,2026-12-14T11:00:41.800Z,64.6292,-8.3629
B2,2026-12-14T11:40:41.540Z,82.4155,-50.6627
B2,2026-12-14T11:40:41.750Z,83.5062,-48.5644
B2,2026-12-14T11:40:41.960Z,84.5846,-46.2921
B3,2026-12-14T12:20:42.080Z,97.2184,-12.3102
B3,2026-12-14T12:20:42.500Z,98.7895,-12.9152
B3,2026-12-14T12:20:42.920Z,100.4617,-13.5458
B4,2026-12-14T13:00:42.300Z,77.1216,-45.7008
B4,2026-12-14T13:00:42.450Z,76.2256,-43.3013
B4,2026-12-14T13:00:42.600Z,75.3222,-40.666
B5,2026-12-14T13:41:42.970Z,89.0177,6.6017
B5,2026-12-14T13:41:43.210Z,90.5174,6.3741
B5,2026-12-14T13:41:43.450Z,92.1347,6.1236
B6,2026-12-14T14:20:43.440Z,154.2306,-49.2321
B6,2026-12-14T14:20:43.800Z,154.7002,-48.0794
B6,2026-12-14T14:20:44.160Z,155.1799,-46.8441
B7,2026-12-14T15:00:43.680Z,129.496,11.0884
B7,2026-12-14T15:00:43.800Z,130.8752,10.5563
B7,2026-12-14T15:00:43.920Z,132.3317,9.9858
B8,2026-12-14T15:40:44.120Z,139.3463,-23.4749
B8,2026-12-14T15:40:44.300Z,140.103,-21.1031
B8,2026-12-14T15:40:44.480Z,140.8891,-18.5529
