# station: Beta
# latitude: -34.17
# longitude: 140.75
# elevation_m: 50
streak,time,ra,dec
B1,2026-12-14T11:00:41.000Z,60.8287,-5.3455
B1,2026-12-14T11:00:41.500Z,63.1138,-7.1679
B1,2026-12-14T11:00:42.000Z,65.7064,-9.2045
B2,2026-12-14T12:00:41.000Z,86.6973,-51.9577
B2,2026-12-14T12:00:41.350Z,88.5208,-48.5514
B2,2026-12-14T12:00:41.700Z,90.3107,-44.6615
B3,2026-12-14T13:00:41.000Z,106.2502,-11.8954
B3,2026-12-14T13:00:41.700Z,108.8154,-12.8898
B3,2026-12-14T13:00:42.400Z,111.6616,-13.955
B4,2026-12-14T14:00:41.000Z,92.759,-47.1409
B4,2026-12-14T14:00:41.250Z,91.2706,-43.2622
B4,2026-12-14T14:00:41.500Z,89.7611,-38.7286
B5,2026-12-14T15:00:41.000Z,158.9223,-49.9529
B5,2026-12-14T15:00:41.495Z,159.5623,-48.4187
B5,2026-12-14T15:00:41.990Z,160.221,-46.7323
B6,2026-12-14T15:00:42.155Z,160.4449,-46.133
B6,2026-12-14T15:00:42.568Z,161.0143,-44.5462
B6,2026-12-14T15:00:42.980Z,161.5977,-42.8219
B7,2026-12-14T15:00:44.036Z,163.1583,-37.678
B7,2026-12-14T15:00:44.168Z,163.3604,-36.9516
B7,2026-12-14T15:00:44.300Z,163.5641,-36.2046
B8,2026-12-14T15:00:45.000Z,151.7408,-57.6089
B8,2026-12-14T15:00:45.600Z,152.5994,-56.0787
B8,2026-12-14T15:00:46.200Z,153.5031,-54.3182
