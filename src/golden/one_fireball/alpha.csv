# station: Alpha
# latitude: -34.19
# longitude: 142.16
# elevation_m: 50
streak,time,ra,dec
A1,2026-12-14T11:00:00.000Z,1.1697,-4.7419
A1,2026-12-14T11:00:00.500Z,359.0596,-6.5926
A1,2026-12-14T11:00:01.000Z,356.6434,-8.6835
A2,2026-12-14T11:50:00.000Z,347.3914,-44.1162
A2,2026-12-14T11:50:00.350Z,347.5985,-41.5886
A2,2026-12-14T11:50:00.700Z,347.8166,-38.6935
