# station: Beta
# latitude: -34.17
# longitude: 140.75
# elevation_m: 50
streak,time,ra,dec
B1,2026-12-14T12:00:41.200Z,61.7089,-6.0501
B1,2026-12-14T12:00:41.500Z,63.1138,-7.1679
B1,2026-12-14T12:00:41.800Z,64.6292,-8.3629
B2,2026-12-14T12:15:41.290Z,76.1448,-50.6788
B2,2026-12-14T12:15:41.500Z,77.236,-48.5806
B2,2026-12-14T12:15:41.710Z,78.315,-46.3083
B3,2026-12-14T12:35:41.630Z,85.9379,-12.3397
B3,2026-12-14T12:35:42.050Z,87.5091,-12.9447
B3,2026-12-14T12:35:42.470Z,89.1816,-13.5752
B4,2026-12-14T12:50:41.600Z,59.5565,-45.7434
B4,2026-12-14T12:50:41.750Z,58.6613,-43.3436
B4,2026-12-14T12:50:41.900Z,57.7588,-40.708
B5,2026-12-14T13:40:42.760Z,83.7535,6.588
B5,2026-12-14T13:40:43.000Z,85.2531,6.3604
B5,2026-12-14T13:40:43.240Z,86.8704,6.1098
B6,2026-12-14T14:20:43.240Z,149.2304,-49.2383
B6,2026-12-14T14:20:43.600Z,149.6995,-48.0855
B6,2026-12-14T14:20:43.960Z,150.1786,-46.8501
B7,2026-12-14T15:00:43.480Z,124.4807,11.0779
B7,2026-12-14T15:00:43.600Z,125.86,10.546
B7,2026-12-14T15:00:43.720Z,127.3166,9.9758
B8,2026-12-14T15:40:43.920Z,134.3368,-23.4839
B8,2026-12-14T15:40:44.100Z,135.0931,-21.1119
B8,2026-12-14T15:40:44.280Z,135.8787,-18.5616
