# station: Beta
# latitude: -34.17
# longitude: 140.75
# elevation_m: 50
streak,time,ra,dec
B1,2026-12-14T11:00:41.200Z,61.7089,-6.0501
B1,2026-12-14T11:00:41.500Z,63.1138,-7.1679
B1,2026-12-14T11:00:41.800Z,64.6292,-8.3629
B2,2026-12-14T11:12:41.320Z,75.3922,-50.6807
B2,2026-12-14T11:12:41.530Z,76.4835,-48.5825
B2,2026-12-14T11:12:41.740Z,77.5626,-46.3102
B3,2026-12-14T11:24:41.640Z,83.1802,-12.3469
B3,2026-12-14T11:24:42.060Z,84.7515,-12.9519
B3,2026-12-14T11:24:42.480Z,86.424,-13.5824
B4,2026-12-14T11:36:41.640Z,56.042,-45.7512
B4,2026-12-14T11:36:41.790Z,55.147,-43.3513
B4,2026-12-14T11:36:41.940Z,54.2448,-40.7157
B5,2026-12-14T13:16:43.200Z,77.7373,6.5724
B5,2026-12-14T13:16:43.440Z,79.2369,6.3448
B5,2026-12-14T13:16:43.680Z,80.8541,6.0942
B6,2026-12-14T14:56:42.180Z,158.2304,-49.2279
B6,2026-12-14T14:56:42.540Z,158.7004,-48.0753
B6,2026-12-14T14:56:42.900Z,159.1805,-46.8401
B7,2026-12-14T15:08:41.840Z,126.4868,11.0822
B7,2026-12-14T15:08:41.960Z,127.8661,10.5502
B7,2026-12-14T15:08:42.080Z,129.3226,9.9799
B8,2026-12-14T15:20:41.700Z,129.3269,-23.4936
B8,2026-12-14T15:20:41.880Z,130.0829,-21.1216
B8,2026-12-14T15:20:42.060Z,130.8681,-18.5711
B9,2026-12-14T15:32:41.600Z,129.8931,-5.8828
B9,2026-12-14T15:32:41.900Z,131.2971,-7.0011
B9,2026-12-14T15:32:42.200Z,132.8114,-8.1967
B10,2026-12-14T17:12:40.440Z,165.5065,-50.4977
B10,2026-12-14T17:12:40.650Z,166.6033,-48.4017
B10,2026-12-14T17:12:40.860Z,167.6886,-46.1315
B11,2026-12-14T18:52:42.080Z,195.4455,-12.185
B11,2026-12-14T18:52:42.500Z,197.0136,-12.7952
B11,2026-12-14T18:52:42.920Z,198.6828,-13.4315
B12,2026-12-14T19:04:42.080Z,168.2517,-45.5206
B12,2026-12-14T19:04:42.230Z,167.3679,-43.1193
B12,2026-12-14T19:04:42.380Z,166.4763,-40.4823
B13,2026-12-14T19:16:42.320Z,167.9971,6.7507
B13,2026-12-14T19:16:42.560Z,169.4967,6.5199
B13,2026-12-14T19:16:42.800Z,171.1139,6.2659
B14,2026-12-14T19:28:42.580Z,226.2257,-49.264
B14,2026-12-14T19:28:42.940Z,226.7037,-48.1127
B14,2026-12-14T19:28:43.300Z,227.1918,-46.879
