# station: Alpha
# latitude: -34.19
# longitude: 142.16
# elevation_m: 50
streak,time,ra,dec
A1,2026-12-14T11:00:00.000Z,1.1697,-4.7419
A1,2026-12-14T11:00:00.500Z,359.0596,-6.5926
A1,2026-12-14T11:00:01.000Z,356.6434,-8.6835
A2,2026-12-14T12:00:00.000Z,349.9044,-44.1174
A2,2026-12-14T12:00:00.350Z,350.111,-41.5899
A2,2026-12-14T12:00:00.700Z,350.3286,-38.6947
A3,2026-12-14T13:00:00.000Z,46.4537,-15.7559
A3,2026-12-14T13:00:00.700Z,44.4152,-17.7189
A3,2026-12-14T13:00:01.400Z,41.9472,-20.0108
