# station: Beta
# latitude: -34.17
# longitude: 140.75
# elevation_m: 50
streak,time,ra,dec
B1,2026-12-14T11:00:41.330Z,60.8287,-5.3455
B1,2026-12-14T11:00:41.830Z,63.1138,-7.1679
B1,2026-12-14T11:00:42.330Z,65.7064,-9.2045
B2,2026-12-14T12:00:41.330Z,86.6973,-51.9577
B2,2026-12-14T12:00:41.680Z,88.5208,-48.5514
B2,2026-12-14T12:00:42.030Z,90.3107,-44.6615
B3,2026-12-14T13:00:40.670Z,106.2502,-11.8954
B3,2026-12-14T13:00:41.370Z,108.8154,-12.8898
B3,2026-12-14T13:00:42.070Z,111.6616,-13.955
B4,2026-12-14T14:00:41.330Z,92.759,-47.1409
B4,2026-12-14T14:00:41.580Z,91.2706,-43.2622
B4,2026-12-14T14:00:41.830Z,89.7611,-38.7286
B5,2026-12-14T15:00:41.330Z,102.8689,6.7804
B5,2026-12-14T15:00:41.730Z,105.3083,6.4124
B5,2026-12-14T15:00:42.130Z,108.0751,5.9804
B6,2026-12-14T16:01:40.450Z,173.9179,-49.9438
B6,2026-12-14T16:01:41.050Z,174.6988,-48.0657
B6,2026-12-14T16:01:41.650Z,175.5076,-45.9581
B7,2026-12-14T17:01:39.550Z,153.6959,11.4639
B7,2026-12-14T17:01:39.750Z,155.9533,10.5949
B7,2026-12-14T17:01:39.950Z,158.4255,9.6192
B8,2026-12-14T18:01:40.450Z,168.9069,-24.9276
B8,2026-12-14T18:01:40.750Z,170.1578,-21.0706
B8,2026-12-14T18:01:41.050Z,171.4906,-16.7187
