# station: Alpha
# latitude: -34.19
# longitude: 142.16
# elevation_m: 50
streak,time,ra,dec
A1,2026-12-14T11:00:00.000Z,1.1697,-4.7419
A1,2026-12-14T11:00:00.500Z,359.0596,-6.5926
A1,2026-12-14T11:00:01.000Z,356.6434,-8.6835
A2,2026-12-14T11:40:00.000Z,344.8783,-44.1146
A2,2026-12-14T11:40:00.350Z,345.086,-41.5871
A2,2026-12-14T11:40:00.700Z,345.3046,-38.692
A3,2026-12-14T12:20:00.000Z,36.4208,-15.7733
A3,2026-12-14T12:20:00.700Z,34.3814,-17.7356
A3,2026-12-14T12:20:01.400Z,31.9122,-20.0267
A4,2026-12-14T13:00:00.000Z,2.245,-30.7486
A4,2026-12-14T13:00:00.250Z,1.8078,-26.9106
A4,2026-12-14T13:00:00.500Z,1.3817,-22.8998
