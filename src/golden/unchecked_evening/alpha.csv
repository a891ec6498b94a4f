# station: Alpha
# latitude: -34.19
# longitude: 142.16
# elevation_m: 50
streak,time,ra,dec
A1,2026-12-14T11:00:00.000Z,1.1697,-4.7419
A1,2026-12-14T11:00:00.500Z,359.0596,-6.5926
A1,2026-12-14T11:00:01.000Z,356.6434,-8.6835
A2,2026-12-14T11:15:00.000Z,338.5961,-44.1095
A2,2026-12-14T11:15:00.350Z,338.805,-41.5821
A2,2026-12-14T11:15:00.700Z,339.025,-38.687
A3,2026-12-14T11:35:00.000Z,25.1329,-15.7885
A3,2026-12-14T11:35:00.700Z,23.0924,-17.7499
A3,2026-12-14T11:35:01.400Z,20.6219,-20.0398
A4,2026-12-14T11:50:00.000Z,344.6701,-30.7436
A4,2026-12-14T11:50:00.250Z,344.2369,-26.9052
A4,2026-12-14T11:50:00.500Z,343.8147,-22.8941
A5,2026-12-14T13:40:00.000Z,32.7037,6.0272
A5,2026-12-14T13:40:00.400Z,31.6552,5.7394
A5,2026-12-14T13:40:00.800Z,30.4724,5.4121
A6,2026-12-14T14:20:00.000Z,38.3824,-67.8372
A6,2026-12-14T14:20:00.600Z,35.8363,-66.3452
A6,2026-12-14T14:20:01.200Z,33.2321,-64.5613
A7,2026-12-14T15:00:00.000Z,76.795,13.8306
A7,2026-12-14T15:00:00.200Z,76.2899,13.1777
A7,2026-12-14T15:00:00.400Z,75.705,12.4164
A8,2026-12-14T15:40:00.000Z,61.1747,-22.9654
A8,2026-12-14T15:40:00.300Z,59.8771,-19.1548
A8,2026-12-14T15:40:00.600Z,58.5053,-14.9161
A9,2026-12-14T16:39:00.000Z,86.1635,-4.6015
A9,2026-12-14T16:39:00.500Z,84.0588,-6.4577
A9,2026-12-14T16:39:01.000Z,81.649,-8.5551
A10,2026-12-14T17:00:00.000Z,65.2665,-44.0322
A10,2026-12-14T17:00:00.350Z,65.4595,-41.5041
A10,2026-12-14T17:00:00.700Z,65.6628,-38.6083
A11,2026-12-14T17:30:00.000Z,114.1461,-15.5911
A11,2026-12-14T17:30:00.700Z,112.1105,-17.5552
A11,2026-12-14T17:30:01.400Z,109.6465,-19.8487
A12,2026-12-14T18:00:00.000Z,77.5333,-30.6308
A12,2026-12-14T18:00:00.250Z,77.0844,-26.7939
A12,2026-12-14T18:00:00.500Z,76.6467,-22.7841
