# station: Beta
# latitude: -34.17
# longitude: 140.75
# elevation_m: 50
streak,time,ra,dec
B1,2026-12-14T10:51:00.000Z,60.8287,-5.3455
B1,2026-12-14T10:51:00.500Z,63.1138,-7.1679
B1,2026-12-14T10:51:01.000Z,65.7064,-9.2045
B2,2026-12-14T11:01:00.000Z,74.1563,-51.99
B2,2026-12-14T11:01:00.350Z,75.9817,-48.5838
B2,2026-12-14T11:01:00.700Z,77.7733,-44.694
B3,2026-12-14T11:11:00.000Z,81.1827,-11.9604
B3,2026-12-14T11:11:00.700Z,83.7487,-12.9545
B3,2026-12-14T11:11:01.400Z,86.5959,-14.0193
B4,2026-12-14T11:22:00.000Z,55.379,-47.2334
B4,2026-12-14T11:22:00.250Z,53.8918,-43.354
B4,2026-12-14T11:22:00.500Z,52.3844,-38.8196
