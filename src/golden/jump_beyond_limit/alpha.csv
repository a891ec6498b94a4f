# station: Alpha
# latitude: -34.19
# longitude: 142.16
# elevation_m: 50
streak,time,ra,dec
A1,2026-12-14T11:00:00.000Z,1.1697,-4.7419
A1,2026-12-14T11:00:00.500Z,359.0596,-6.5926
A1,2026-12-14T11:00:01.000Z,356.6434,-8.6835
A2,2026-12-14T11:40:00.000Z,344.8783,-44.1146
A2,2026-12-14T11:40:00.350Z,345.086,-41.5871
A2,2026-12-14T11:40:00.700Z,345.3046,-38.692
A3,2026-12-14T12:20:00.000Z,36.4208,-15.7733
A3,2026-12-14T12:20:00.700Z,34.3814,-17.7356
A3,2026-12-14T12:20:01.400Z,31.9122,-20.0267
A4,2026-12-14T13:00:00.000Z,2.245,-30.7486
A4,2026-12-14T13:00:00.250Z,1.8078,-26.9106
A4,2026-12-14T13:00:00.500Z,1.3817,-22.8998
A5,2026-12-14T14:01:00.000Z,37.9669,6.0352
A5,2026-12-14T14:01:00.400Z,36.9184,5.7472
A5,2026-12-14T14:01:00.800Z,35.7356,5.4196
A6,2026-12-14T14:40:00.000Z,43.4203,-67.8286
A6,2026-12-14T14:40:00.600Z,40.8734,-66.337
A6,2026-12-14T14:40:01.200Z,38.2681,-64.5536
A7,2026-12-14T15:20:00.000Z,81.8081,13.8435
A7,2026-12-14T15:20:00.200Z,81.3029,13.1906
A7,2026-12-14T15:20:00.400Z,80.7181,12.4292
A8,2026-12-14T16:00:00.000Z,66.1908,-22.9536
A8,2026-12-14T16:00:00.300Z,64.8929,-19.1432
A8,2026-12-14T16:00:00.600Z,63.5206,-14.9046
