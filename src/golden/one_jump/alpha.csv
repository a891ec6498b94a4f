# station: Alpha
# latitude: -34.19
# longitude: 142.16
# elevation_m: 50
streak,time,ra,dec
A1,2026-12-14T11:00:00.000Z,1.1697,-4.7419
A1,2026-12-14T11:00:00.500Z,359.0596,-6.5926
A1,2026-12-14T11:00:01.000Z,356.6434,-8.6835
A2,2026-12-14T12:00:00.000Z,349.9044,-44.1174
A2,2026-12-14T12:00:00.350Z,350.111,-41.5899
A2,2026-12-14T12:00:00.700Z,350.3286,-38.6947
A3,2026-12-14T13:00:00.000Z,46.4537,-15.7559
A3,2026-12-14T13:00:00.700Z,44.4152,-17.7189
A3,2026-12-14T13:00:01.400Z,41.9472,-20.0108
A4,2026-12-14T14:00:00.000Z,17.309,-30.7418
A4,2026-12-14T14:00:00.250Z,16.8685,-26.9042
A4,2026-12-14T14:00:00.500Z,16.4391,-22.8936
A5,2026-12-14T16:00:00.000Z,67.7933,6.097
A5,2026-12-14T16:00:00.400Z,66.7449,5.808
A5,2026-12-14T16:00:00.800Z,65.5623,5.4795
A6,2026-12-14T17:00:00.000Z,78.6228,-67.7493
A6,2026-12-14T17:00:00.600Z,76.0764,-66.2598
A6,2026-12-14T17:00:01.200Z,73.4698,-64.4785
A7,2026-12-14T18:00:00.000Z,121.9228,13.9441
A7,2026-12-14T18:00:00.200Z,121.4172,13.2914
A7,2026-12-14T18:00:00.400Z,120.8318,12.5303
A8,2026-12-14T19:00:00.000Z,111.3148,-22.8385
A8,2026-12-14T19:00:00.300Z,110.0176,-19.0281
A8,2026-12-14T19:00:00.600Z,108.6457,-14.7897
