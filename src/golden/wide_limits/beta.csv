# station: Beta
# latitude: -34.17
# longitude: 140.75
# elevation_m: 50
streak,time,ra,dec
B1,2026-12-14T09:59:19.200Z,61.7089,-6.0501
B1,2026-12-14T09:59:19.500Z,63.1138,-7.1679
B1,2026-12-14T09:59:19.800Z,64.6292,-8.3629
B2,2026-12-14T11:09:25.440Z,89.9376,-50.643
B2,2026-12-14T11:09:25.650Z,91.0277,-48.5448
B2,2026-12-14T11:09:25.860Z,92.1057,-46.2724
B3,2026-12-14T12:29:32.780Z,114.7635,-12.2662
B3,2026-12-14T12:29:33.200Z,116.3342,-12.8716
B3,2026-12-14T12:29:33.620Z,118.0059,-13.5026
B4,2026-12-14T13:59:40.700Z,107.2004,-45.623
B4,2026-12-14T13:59:40.850Z,106.3058,-43.2235
B4,2026-12-14T13:59:41.000Z,105.4036,-40.5881
