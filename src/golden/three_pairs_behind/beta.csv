# station: Beta
# latitude: -34.17
# longitude: 140.75
# elevation_m: 50
streak,time,ra,dec
B1,2026-12-14T10:59:48.200Z,61.7089,-6.0501
B1,2026-12-14T10:59:48.500Z,63.1138,-7.1679
B1,2026-12-14T10:59:48.800Z,64.6292,-8.3629
B2,2026-12-14T11:59:48.740Z,87.4306,-50.6496
B2,2026-12-14T11:59:48.950Z,88.5208,-48.5514
B2,2026-12-14T11:59:49.160Z,89.599,-46.279
B3,2026-12-14T12:59:49.480Z,107.2446,-12.2846
B3,2026-12-14T12:59:49.900Z,108.8154,-12.8898
B3,2026-12-14T12:59:50.320Z,110.4873,-13.5206
