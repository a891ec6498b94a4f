# station: Beta
# latitude: -34.17
# longitude: 140.75
# elevation_m: 50
streak,time,ra,dec
B1,2026-12-14T11:00:41.000Z,92.8194,-54.6041
B1,2026-12-14T11:00:44.500Z,85.9239,-38.9331
B1,2026-12-14T11:00:48.000Z,79.9639,-15.6281
B1,2026-12-14T11:00:51.500Z,74.8668,9.912
