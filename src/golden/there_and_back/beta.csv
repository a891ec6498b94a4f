# station: Beta
# latitude: -34.17
# longitude: 140.75
# elevation_m: 50
streak,time,ra,dec
B1,2026-12-14T11:00:12.200Z,61.7089,-6.0501
B1,2026-12-14T11:00:12.500Z,63.1138,-7.1679
B1,2026-12-14T11:00:12.800Z,64.6292,-8.3629
B2,2026-12-14T11:40:11.740Z,82.4155,-50.6627
B2,2026-12-14T11:40:11.950Z,83.5062,-48.5644
B2,2026-12-14T11:40:12.160Z,84.5846,-46.2921
B3,2026-12-14T12:20:11.480Z,97.2184,-12.3102
B3,2026-12-14T12:20:11.900Z,98.7895,-12.9152
B3,2026-12-14T12:20:12.320Z,100.4617,-13.5458
B4,2026-12-14T13:00:10.900Z,77.1216,-45.7008
B4,2026-12-14T13:00:11.050Z,76.2256,-43.3013
B4,2026-12-14T13:00:11.200Z,75.3222,-40.666
B5,2026-12-14T14:01:40.360Z,88.767,6.6011
B5,2026-12-14T14:01:40.600Z,90.2667,6.3735
B5,2026-12-14T14:01:40.840Z,91.884,6.123
B6,2026-12-14T14:07:40.380Z,145.7298,-49.2432
B6,2026-12-14T14:07:40.740Z,146.1986,-48.0903
B6,2026-12-14T14:07:41.100Z,146.6774,-46.8549
B7,2026-12-14T14:13:40.160Z,112.445,11.0503
B7,2026-12-14T14:13:40.280Z,113.8243,10.5188
B7,2026-12-14T14:13:40.400Z,115.2809,9.9489
B8,2026-12-14T14:19:40.140Z,113.7938,-23.5281
B8,2026-12-14T14:19:40.320Z,114.5489,-21.1558
B8,2026-12-14T14:19:40.500Z,115.3332,-18.6051
B9,2026-12-14T16:00:09.200Z,136.9109,-5.8695
B9,2026-12-14T16:00:09.500Z,138.3146,-6.9881
B9,2026-12-14T16:00:09.800Z,139.8286,-8.184
B10,2026-12-14T16:40:08.740Z,157.5088,-50.5043
B10,2026-12-14T16:40:08.950Z,158.6041,-48.4079
B10,2026-12-14T16:40:09.160Z,159.6877,-46.1373
B11,2026-12-14T17:20:08.480Z,172.3955,-12.1807
B11,2026-12-14T17:20:08.900Z,173.9643,-12.7893
B11,2026-12-14T17:20:09.320Z,175.6341,-13.4238
B12,2026-12-14T18:00:07.900Z,152.2481,-45.5347
B12,2026-12-14T18:00:08.050Z,151.3609,-43.134
B12,2026-12-14T18:00:08.200Z,150.4659,-40.4975
