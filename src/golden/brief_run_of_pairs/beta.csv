# station: Beta
# latitude: -34.17
# longitude: 140.75
# elevation_m: 50
streak,time,ra,dec
B1,2026-12-14T10:59:59.970Z,60.8287,-5.3455
B1,2026-12-14T11:00:00.470Z,63.1138,-7.1679
B1,2026-12-14T11:00:00.970Z,65.7064,-9.2045
B2,2026-12-14T11:02:59.990Z,72.3998,-51.9944
B2,2026-12-14T11:03:00.340Z,74.2256,-48.5883
B2,2026-12-14T11:03:00.690Z,76.0175,-44.6985
B3,2026-12-14T11:06:00.010Z,77.6728,-11.9694
B3,2026-12-14T11:06:00.710Z,80.2388,-12.9636
B3,2026-12-14T11:06:01.410Z,83.0861,-14.0285
B4,2026-12-14T11:09:00.030Z,49.8545,-47.2449
B4,2026-12-14T11:09:00.280Z,48.3683,-43.3653
B4,2026-12-14T11:09:00.530Z,46.8619,-38.8306
B5,2026-12-14T15:59:59.940Z,117.9115,6.8172
B5,2026-12-14T16:00:00.400Z,120.3511,6.4485
B5,2026-12-14T16:00:00.860Z,123.1179,6.0158
