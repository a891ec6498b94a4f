# station: Alpha
# latitude: -34.19
# longitude: 142.16
# elevation_m: 50
streak,time,ra,dec
A1,2026-12-14T11:00:00.000Z,1.1697,-4.7419
A1,2026-12-14T11:00:00.500Z,359.0596,-6.5926
A1,2026-12-14T11:00:01.000Z,356.6434,-8.6835
A2,2026-12-14T12:00:00.000Z,349.9044,-44.1174
A2,2026-12-14T12:00:00.350Z,350.111,-41.5899
A2,2026-12-14T12:00:00.700Z,350.3286,-38.6947
A3,2026-12-14T13:00:00.000Z,46.4537,-15.7559
A3,2026-12-14T13:00:00.700Z,44.4152,-17.7189
A3,2026-12-14T13:00:01.400Z,41.9472,-20.0108
A4,2026-12-14T14:00:00.000Z,17.309,-30.7418
A4,2026-12-14T14:00:00.250Z,16.8685,-26.9042
A4,2026-12-14T14:00:00.500Z,16.4391,-22.8936
A5,2026-12-14T15:00:00.000Z,52.7544,6.0628
A5,2026-12-14T15:00:00.400Z,51.706,5.7742
A5,2026-12-14T15:00:00.800Z,50.5233,5.4461
A6,2026-12-14T16:00:00.000Z,63.5509,-67.7865
A6,2026-12-14T16:00:00.600Z,61.0029,-66.2964
A6,2026-12-14T16:00:01.200Z,58.3955,-64.5144
A7,2026-12-14T17:00:00.000Z,106.8777,13.9084
A7,2026-12-14T17:00:00.200Z,106.3724,13.2556
A7,2026-12-14T17:00:00.400Z,105.7873,12.4943
A8,2026-12-14T18:00:00.000Z,96.2777,-22.8766
A8,2026-12-14T18:00:00.300Z,94.9796,-19.0664
A8,2026-12-14T18:00:00.600Z,93.6067,-14.8282
