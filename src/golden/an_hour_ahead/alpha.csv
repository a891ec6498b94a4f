# station: Alpha
# latitude: -34.19
# longitude: 142.16
# elevation_m: 50
streak,time,ra,dec
A1,2026-12-14T11:00:00.000Z,1.1697,-4.7419
A1,2026-12-14T11:00:00.500Z,359.0596,-6.5926
A1,2026-12-14T11:00:01.000Z,356.6434,-8.6835
A2,2026-12-14T13:00:00.000Z,4.9835,-44.1191
A2,2026-12-14T13:00:00.350Z,5.1869,-41.5914
A2,2026-12-14T13:00:00.700Z,5.401,-38.6961
A3,2026-12-14T16:00:00.000Z,76.3866,-4.6268
A3,2026-12-14T16:00:00.500Z,74.2816,-6.4828
A3,2026-12-14T16:00:01.000Z,71.8715,-8.58
