# station: Beta
# latitude: -34.17
# longitude: 140.75
# elevation_m: 50
streak,time,ra,dec
B1,2026-12-14T10:59:50.000Z,60.8287,-5.3455
B1,2026-12-14T10:59:50.500Z,63.1138,-7.1679
B1,2026-12-14T10:59:51.000Z,65.7064,-9.2045
B2,2026-12-14T11:59:47.800Z,86.6973,-51.9577
B2,2026-12-14T11:59:48.150Z,88.5208,-48.5514
B2,2026-12-14T11:59:48.500Z,90.3107,-44.6615
B3,2026-12-14T12:59:45.600Z,106.2502,-11.8954
B3,2026-12-14T12:59:46.300Z,108.8154,-12.8898
B3,2026-12-14T12:59:47.000Z,111.6616,-13.955
B4,2026-12-14T13:59:43.400Z,92.759,-47.1409
B4,2026-12-14T13:59:43.650Z,91.2706,-43.2622
B4,2026-12-14T13:59:43.900Z,89.7611,-38.7286
