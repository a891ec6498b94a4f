# station: Beta
# latitude: -34.17
# longitude: 140.75
# elevation_m: 50
streak,time,ra,dec
B1,2026-12-14T11:05:41.200Z,62.9625,-6.0472
B1,2026-12-14T11:05:41.500Z,64.3674,-7.165
B1,2026-12-14T11:05:41.800Z,65.8828,-8.3599
B2,2026-12-14T11:12:17.140Z,74.8904,-50.682
B2,2026-12-14T11:12:17.350Z,75.9817,-48.5838
B2,2026-12-14T11:12:17.560Z,77.0609,-46.3115
B3,2026-12-14T11:15:41.280Z,80.9239,-12.3527
B3,2026-12-14T11:15:41.700Z,82.4952,-12.9578
B3,2026-12-14T11:15:42.120Z,84.1677,-13.5883
B4,2026-12-14T11:24:16.200Z,52.5269,-45.7587
B4,2026-12-14T11:24:16.350Z,51.6323,-43.3587
B4,2026-12-14T11:24:16.500Z,50.7304,-40.723
B5,2026-12-14T11:25:41.160Z,49.9151,6.5076
B5,2026-12-14T11:25:41.400Z,51.4143,6.2791
B5,2026-12-14T11:25:41.640Z,53.0312,6.0277
B6,2026-12-14T11:35:41.240Z,107.9447,-49.3209
B6,2026-12-14T11:35:41.600Z,108.4115,-48.1676
B6,2026-12-14T11:35:41.960Z,108.8882,-46.9317
B7,2026-12-14T11:40:17.080Z,73.8386,10.9513
B7,2026-12-14T11:40:17.200Z,75.2175,10.4199
B7,2026-12-14T11:40:17.320Z,76.6738,9.8503
B8,2026-12-14T11:45:16.220Z,74.9413,-23.6276
B8,2026-12-14T11:45:16.400Z,75.6965,-21.2552
B8,2026-12-14T11:45:16.580Z,76.4808,-18.7043
B9,2026-12-14T11:45:41.200Z,72.9909,-6.0228
B9,2026-12-14T11:45:41.500Z,74.3959,-7.1404
B9,2026-12-14T11:45:41.800Z,75.9114,-8.3351
B10,2026-12-14T11:55:41.140Z,86.177,-50.6529
B10,2026-12-14T11:55:41.350Z,87.2673,-48.5546
B10,2026-12-14T11:55:41.560Z,88.3455,-46.2822
