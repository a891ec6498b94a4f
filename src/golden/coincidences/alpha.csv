# station: Alpha
# latitude: -34.19
# longitude: 142.16
# elevation_m: 50
streak,time,ra,dec
A1,2026-12-14T11:00:00.000Z,1.1697,-4.7419
A1,2026-12-14T11:00:00.500Z,359.0596,-6.5926
A1,2026-12-14T11:00:01.000Z,356.6434,-8.6835
A2,2026-12-14T11:40:00.000Z,344.8783,-44.1146
A2,2026-12-14T11:40:00.350Z,345.086,-41.5871
A2,2026-12-14T11:40:00.700Z,345.3046,-38.692
A3,2026-12-14T12:20:00.000Z,36.4208,-15.7733
A3,2026-12-14T12:20:00.700Z,34.3814,-17.7356
A3,2026-12-14T12:20:01.400Z,31.9122,-20.0267
A4,2026-12-14T13:00:00.000Z,2.245,-30.7486
A4,2026-12-14T13:00:00.250Z,1.8078,-26.9106
A4,2026-12-14T13:00:00.500Z,1.3817,-22.8998
A5,2026-12-14T11:13:00.000Z,4.4293,-4.7415
A5,2026-12-14T11:13:00.500Z,2.3195,-6.5925
A5,2026-12-14T11:13:01.000Z,359.9036,-8.6837
A6,2026-12-14T11:26:00.000Z,7.6889,-4.7406
A6,2026-12-14T11:26:00.500Z,5.5794,-6.5919
A6,2026-12-14T11:26:01.000Z,3.1638,-8.6835
A7,2026-12-14T12:00:00.000Z,16.214,-4.7359
A7,2026-12-14T12:00:00.500Z,15.405,-5.4498
A7,2026-12-14T12:00:01.000Z,14.5522,-6.1993
A8,2026-12-14T12:40:00.000Z,21.7174,-8.6729
A8,2026-12-14T12:40:00.500Z,24.1354,-6.5793
A8,2026-12-14T12:40:01.000Z,26.2475,-4.7263
A9,2026-12-14T13:15:00.000Z,35.0189,-4.7145
A9,2026-12-14T13:15:00.500Z,32.9116,-6.5683
A9,2026-12-14T13:15:01.000Z,30.4986,-8.6628
