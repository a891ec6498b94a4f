# station: Beta
# latitude: -34.17
# longitude: 140.75
# elevation_m: 50
streak,time,ra,dec
B1,2026-12-14T11:00:41.200Z,61.7089,-6.0501
B1,2026-12-14T11:00:41.500Z,63.1138,-7.1679
B1,2026-12-14T11:00:41.800Z,64.6292,-8.3629
B2,2026-12-14T11:40:41.540Z,82.4155,-50.6627
B2,2026-12-14T11:40:41.750Z,83.5062,-48.5644
B2,2026-12-14T11:40:41.960Z,84.5846,-46.2921
B3,2026-12-14T12:20:42.080Z,97.2184,-12.3102
B3,2026-12-14T12:20:42.500Z,98.7895,-12.9152
B3,2026-12-14T12:20:42.920Z,100.4617,-13.5458
B4,2026-12-14T13:00:42.300Z,77.1216,-45.7008
B4,2026-12-14T13:00:42.450Z,76.2256,-43.3013
B4,2026-12-14T13:00:42.600Z,75.3222,-40.666
B5,2026-12-14T13:30:42.624Z,81.2467,6.5815
B5,2026-12-14T13:30:42.900Z,82.7463,6.3538
B5,2026-12-14T13:30:43.176Z,84.3636,6.1033
B6,2026-12-14T14:40:00.080Z,119.4657,11.0668
B6,2026-12-14T14:40:00.200Z,120.845,10.5351
B6,2026-12-14T14:40:00.320Z,122.3016,9.965
B7,2026-12-14T15:30:00.693Z,131.8319,-23.4886
B7,2026-12-14T15:30:00.900Z,132.588,-21.1167
B7,2026-12-14T15:30:01.107Z,133.3734,-18.5663
B8,2026-12-14T16:00:01.100Z,136.9109,-5.8695
B8,2026-12-14T16:00:01.400Z,138.3146,-6.9881
B8,2026-12-14T16:00:01.700Z,139.8286,-8.184
B9,2026-12-14T16:40:01.440Z,157.5088,-50.5043
B9,2026-12-14T16:40:01.650Z,158.6041,-48.4079
B9,2026-12-14T16:40:01.860Z,159.6877,-46.1373
B10,2026-12-14T17:20:45.080Z,172.3955,-12.1807
B10,2026-12-14T17:20:45.500Z,173.9643,-12.7893
B10,2026-12-14T17:20:45.920Z,175.6341,-13.4238
B11,2026-12-14T18:00:02.200Z,152.2481,-45.5347
B11,2026-12-14T18:00:02.350Z,151.3609,-43.134
B11,2026-12-14T18:00:02.500Z,150.4659,-40.4975
B12,2026-12-14T18:40:02.660Z,158.9698,6.744
B12,2026-12-14T18:40:02.900Z,160.4695,6.5139
B12,2026-12-14T18:40:03.140Z,162.0868,6.2605
