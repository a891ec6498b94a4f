# station: Alpha
# latitude: -34.19
# longitude: 142.16
# elevation_m: 50
streak,time,ra,dec
A1,2026-12-14T11:00:00.000Z,1.1697,-4.7419
A1,2026-12-14T11:00:00.400Z,359.5044,-6.2042
A1,2026-12-14T11:00:00.800Z,357.6503,-7.8164
A2,2026-12-14T11:00:01.200Z,355.5779,-9.5938
A2,2026-12-14T11:00:01.600Z,353.2531,-11.551
A2,2026-12-14T11:00:02.000Z,350.6358,-13.6998
