# station: Alpha
# latitude: -34.19
# longitude: 142.16
# elevation_m: 50
streak,time,ra,dec
A1,2026-12-14T11:00:00.000Z,1.1697,-4.7419
A1,2026-12-14T11:00:00.500Z,359.0596,-6.5926
A1,2026-12-14T11:00:01.000Z,356.6434,-8.6835
A2,2026-12-14T11:30:00.000Z,342.3654,-44.1128
A2,2026-12-14T11:30:00.350Z,342.5735,-41.5853
A2,2026-12-14T11:30:00.700Z,342.7927,-38.6902
A3,2026-12-14T12:00:00.000Z,31.4041,-15.7807
A3,2026-12-14T12:00:00.700Z,29.3642,-17.7426
A3,2026-12-14T12:00:01.400Z,26.8944,-20.0331
A4,2026-12-14T12:30:00.000Z,354.7128,-30.7482
A4,2026-12-14T12:30:00.250Z,354.2773,-26.91
A4,2026-12-14T12:30:00.500Z,353.8529,-22.8991
A5,2026-12-14T13:00:00.000Z,22.6788,6.015
A5,2026-12-14T13:00:00.400Z,21.6302,5.7275
A5,2026-12-14T13:00:00.800Z,20.4473,5.4007
A6,2026-12-14T13:30:00.000Z,25.7802,-67.8547
A6,2026-12-14T13:30:00.600Z,23.2372,-66.3614
A6,2026-12-14T13:30:01.200Z,20.6366,-64.5762
A7,2026-12-14T14:00:00.000Z,61.7574,13.7938
A7,2026-12-14T14:00:00.200Z,61.2521,13.1411
A7,2026-12-14T14:00:00.400Z,60.6672,12.3799
A8,2026-12-14T14:30:00.000Z,43.615,-23.0018
A8,2026-12-14T14:30:00.300Z,42.3193,-19.1905
A8,2026-12-14T14:30:00.600Z,40.9496,-14.9511
A9,2026-12-14T15:00:00.000Z,61.3444,-4.6635
A9,2026-12-14T15:00:00.500Z,59.2388,-6.5189
A9,2026-12-14T15:00:01.000Z,56.8279,-8.6154
A10,2026-12-14T15:30:00.000Z,42.6717,-44.0797
A10,2026-12-14T15:30:00.350Z,42.8677,-41.5517
A10,2026-12-14T15:30:00.700Z,43.0741,-38.6561
A11,2026-12-14T16:00:00.000Z,91.5883,-15.6483
A11,2026-12-14T16:00:00.700Z,89.5525,-17.6128
A11,2026-12-14T16:00:01.400Z,87.0881,-19.9068
A12,2026-12-14T16:30:00.000Z,54.9579,-30.6846
A12,2026-12-14T16:30:00.250Z,54.5107,-26.8475
A12,2026-12-14T16:30:00.500Z,54.0749,-22.8376
A13,2026-12-14T17:00:00.000Z,82.8333,6.135
A13,2026-12-14T17:00:00.400Z,81.7849,5.8459
A13,2026-12-14T17:00:00.800Z,80.6023,5.5171
