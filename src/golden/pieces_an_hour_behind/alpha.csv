# station: Alpha
# latitude: -34.19
# longitude: 142.16
# elevation_m: 50
streak,time,ra,dec
A1,2026-12-14T11:00:00.000Z,16.3529,-15.7967
A1,2026-12-14T11:00:00.600Z,14.6268,-17.4585
A1,2026-12-14T11:00:01.200Z,12.5972,-19.3552
A2,2026-12-14T11:00:01.800Z,10.183,-21.5258
A2,2026-12-14T11:00:02.400Z,7.2755,-24.0108
A2,2026-12-14T11:00:03.000Z,3.727,-26.8462
