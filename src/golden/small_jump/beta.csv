# station: Beta
# latitude: -34.17
# longitude: 140.75
# elevation_m: 50
streak,time,ra,dec
B1,2026-12-14T10:59:55.200Z,61.7089,-6.0501
B1,2026-12-14T10:59:55.500Z,63.1138,-7.1679
B1,2026-12-14T10:59:55.800Z,64.6292,-8.3629
B2,2026-12-14T11:39:55.340Z,82.4155,-50.6627
B2,2026-12-14T11:39:55.550Z,83.5062,-48.5644
B2,2026-12-14T11:39:55.760Z,84.5846,-46.2921
B3,2026-12-14T12:19:55.680Z,97.2184,-12.3102
B3,2026-12-14T12:19:56.100Z,98.7895,-12.9152
B3,2026-12-14T12:19:56.520Z,100.4617,-13.5458
B4,2026-12-14T12:59:55.700Z,77.1216,-45.7008
B4,2026-12-14T12:59:55.850Z,76.2256,-43.3013
B4,2026-12-14T12:59:56.000Z,75.3222,-40.666
B5,2026-12-14T13:39:55.960Z,83.7535,6.588
B5,2026-12-14T13:39:56.200Z,85.2531,6.3604
B5,2026-12-14T13:39:56.440Z,86.8704,6.1098
B6,2026-12-14T14:19:58.940Z,149.2304,-49.2383
B6,2026-12-14T14:19:59.300Z,149.6995,-48.0855
B6,2026-12-14T14:19:59.660Z,150.1786,-46.8501
B7,2026-12-14T14:59:58.380Z,124.4807,11.0779
B7,2026-12-14T14:59:58.500Z,125.86,10.546
B7,2026-12-14T14:59:58.620Z,127.3166,9.9758
B8,2026-12-14T15:39:58.020Z,134.3368,-23.4839
B8,2026-12-14T15:39:58.200Z,135.0931,-21.1119
B8,2026-12-14T15:39:58.380Z,135.8787,-18.5616
B9,2026-12-14T16:19:57.700Z,141.9236,-5.861
B9,2026-12-14T16:19:58.000Z,143.327,-6.9798
B9,2026-12-14T16:19:58.300Z,144.8408,-8.176
