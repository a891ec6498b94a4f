# station: Beta
# latitude: -34.17
# longitude: 140.75
# elevation_m: 50
streak,time,ra,dec
B1,2026-12-14T11:00:41.200Z,61.7089,-6.0501
B1,2026-12-14T11:00:41.500Z,63.1138,-7.1679
B1,2026-12-14T11:00:41.800Z,64.6292,-8.3629
B2,2026-12-14T11:31:40.440Z,79.9075,-50.6692
B2,2026-12-14T11:31:40.650Z,80.9983,-48.571
B2,2026-12-14T11:31:40.860Z,82.077,-46.2986
B3,2026-12-14T12:00:41.880Z,92.205,-12.3233
B3,2026-12-14T12:00:42.300Z,93.7762,-12.9283
B3,2026-12-14T12:00:42.720Z,95.4485,-13.5588
B4,2026-12-14T12:30:42.000Z,69.5954,-45.7197
B4,2026-12-14T12:30:42.150Z,68.6996,-43.3201
B4,2026-12-14T12:30:42.300Z,67.7964,-40.6847
B5,2026-12-14T13:01:41.360Z,73.7267,6.5622
B5,2026-12-14T13:01:41.600Z,75.2262,6.3345
B5,2026-12-14T13:01:41.840Z,76.8434,6.0839
B6,2026-12-14T13:30:42.740Z,136.7266,-49.2579
B6,2026-12-14T13:30:43.100Z,137.1947,-48.1049
B6,2026-12-14T13:30:43.460Z,137.6728,-46.8693
B7,2026-12-14T14:00:42.880Z,109.4362,11.043
B7,2026-12-14T14:00:43.000Z,110.8155,10.5115
B7,2026-12-14T14:00:43.120Z,112.2721,9.9417
B8,2026-12-14T14:31:42.220Z,116.8006,-23.521
B8,2026-12-14T14:31:42.400Z,117.5558,-21.1487
B8,2026-12-14T14:31:42.580Z,118.3402,-18.598
B9,2026-12-14T15:00:43.600Z,121.8725,-5.8998
B9,2026-12-14T15:00:43.900Z,123.2768,-7.0177
B9,2026-12-14T15:00:44.200Z,124.7915,-8.213
B10,2026-12-14T15:30:43.840Z,140.0086,-50.5279
B10,2026-12-14T15:30:44.050Z,141.1009,-48.4307
B10,2026-12-14T15:30:44.260Z,142.1815,-46.1594
B11,2026-12-14T16:01:43.280Z,152.3516,-12.1964
B11,2026-12-14T16:01:43.700Z,153.921,-12.8036
B11,2026-12-14T16:01:44.120Z,155.5915,-13.4366
B12,2026-12-14T16:30:44.400Z,129.7332,-45.5715
B12,2026-12-14T16:30:44.550Z,128.8417,-43.1715
B12,2026-12-14T16:30:44.700Z,127.9424,-40.5358
B13,2026-12-14T17:00:44.760Z,133.895,6.7082
B13,2026-12-14T17:00:45.000Z,135.3948,6.4795
B13,2026-12-14T17:00:45.240Z,137.0123,6.2276
