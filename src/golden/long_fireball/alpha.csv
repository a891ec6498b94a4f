# station: Alpha
# latitude: -34.19
# longitude: 142.16
# elevation_m: 50
streak,time,ra,dec
A1,2026-12-14T11:00:00.000Z,329.7105,-56.7258
A1,2026-12-14T11:00:03.500Z,336.887,-40.4289
A1,2026-12-14T11:00:07.000Z,342.9023,-15.5512
A1,2026-12-14T11:00:10.500Z,347.9144,11.4239
