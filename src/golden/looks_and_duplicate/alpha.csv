# station: Alpha
# latitude: -34.19
# longitude: 142.16
# elevation_m: 50
streak,time,ra,dec
A1,2026-12-14T11:00:00.000Z,1.1697,-4.7419
A1,2026-12-14T11:00:00.500Z,359.0596,-6.5926
A1,2026-12-14T11:00:01.000Z,356.6434,-8.6835
A2,2026-12-14T11:40:00.000Z,344.8783,-44.1146
A2,2026-12-14T11:40:00.350Z,345.086,-41.5871
A2,2026-12-14T11:40:00.700Z,345.3046,-38.692
A3,2026-12-14T12:20:00.000Z,36.4208,-15.7733
A3,2026-12-14T12:20:00.700Z,34.3814,-17.7356
A3,2026-12-14T12:20:01.400Z,31.9122,-20.0267
A4,2026-12-14T13:00:00.000Z,2.245,-30.7486
A4,2026-12-14T13:00:00.250Z,1.8078,-26.9106
A4,2026-12-14T13:00:00.500Z,1.3817,-22.8998
A5,2026-12-14T11:10:00.000Z,96.9695,-16.2995
A5,2026-12-14T11:10:02.000Z,94.2666,-17.81
A5,2026-12-14T11:10:04.000Z,91.5179,-19.2826
A6,2026-12-14T11:20:00.000Z,34.8985,35.6872
A6,2026-12-14T11:20:06.000Z,34.9613,15.6873
A6,2026-12-14T11:20:12.000Z,35.0172,-4.3126
A7,2026-12-14T11:30:00.000Z,38.3867,-84.3081
A7,2026-12-14T11:30:00.200Z,19.4636,-80.7963
A7,2026-12-14T11:30:00.400Z,37.9118,-78.3085
A8,2026-12-14T11:50:00.000Z,81.3917,13.0145
A8,2026-12-14T11:50:00.100Z,75.4069,4.9453
A8,2026-12-14T11:50:00.200Z,69.5673,-3.1762
