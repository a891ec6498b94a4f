# station: Beta
# latitude: -34.17
# longitude: 140.75
# elevation_m: 50
streak,time,ra,dec
B1,2026-12-14T11:00:41.200Z,61.7089,-6.0501
B1,2026-12-14T11:00:41.500Z,63.1138,-7.1679
B1,2026-12-14T11:00:41.800Z,64.6292,-8.3629
B2,2026-12-14T11:40:41.540Z,82.4155,-50.6627
B2,2026-12-14T11:40:41.750Z,83.5062,-48.5644
B2,2026-12-14T11:40:41.960Z,84.5846,-46.2921
B3,2026-12-14T12:02:30.280Z,92.205,-12.3233
B3,2026-12-14T12:02:30.700Z,93.7762,-12.9283
B3,2026-12-14T12:02:31.120Z,95.4485,-13.5588
B4,2026-12-14T12:20:41.900Z,67.0861,-45.7258
B4,2026-12-14T12:20:42.050Z,66.1904,-43.3262
B4,2026-12-14T12:20:42.200Z,65.2873,-40.6907
B5,2026-12-14T13:00:42.360Z,73.7267,6.5622
B5,2026-12-14T13:00:42.600Z,75.2262,6.3345
B5,2026-12-14T13:00:42.840Z,76.8434,6.0839
B6,2026-12-14T13:40:42.840Z,139.2278,-49.2535
B6,2026-12-14T13:40:43.200Z,139.6961,-48.1006
B6,2026-12-14T13:40:43.560Z,140.1743,-46.865
B7,2026-12-14T14:19:39.080Z,114.4509,11.0551
B7,2026-12-14T14:19:39.200Z,115.8301,10.5235
B7,2026-12-14T14:19:39.320Z,117.2868,9.9536
B8,2026-12-14T14:39:39.320Z,119.306,-23.5152
B8,2026-12-14T14:39:39.500Z,120.0614,-21.143
B8,2026-12-14T14:39:39.680Z,120.8459,-18.5923
B9,2026-12-14T15:00:43.600Z,121.8725,-5.8998
B9,2026-12-14T15:00:43.900Z,123.2768,-7.0177
B9,2026-12-14T15:00:44.200Z,124.7915,-8.213
B10,2026-12-14T15:19:39.740Z,137.5078,-50.5322
B10,2026-12-14T15:19:39.950Z,138.5997,-48.435
B10,2026-12-14T15:19:40.160Z,139.68,-46.1635
B11,2026-12-14T15:39:40.080Z,147.3404,-12.2029
B11,2026-12-14T15:39:40.500Z,148.91,-12.8098
B11,2026-12-14T15:39:40.920Z,150.5806,-13.4425
