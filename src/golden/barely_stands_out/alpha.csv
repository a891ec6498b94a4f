# station: Alpha
# latitude: -34.19
# longitude: 142.16
# elevation_m: 50
streak,time,ra,dec
A1,2026-12-14T11:00:00.000Z,1.1697,-4.7419
A1,2026-12-14T11:00:00.500Z,359.0596,-6.5926
A1,2026-12-14T11:00:01.000Z,356.6434,-8.6835
A2,2026-12-14T11:40:00.000Z,344.8783,-44.1146
A2,2026-12-14T11:40:00.350Z,345.086,-41.5871
A2,2026-12-14T11:40:00.700Z,345.3046,-38.692
A3,2026-12-14T12:00:00.000Z,31.4041,-15.7807
A3,2026-12-14T12:00:00.700Z,29.3642,-17.7426
A3,2026-12-14T12:00:01.400Z,26.8944,-20.0331
A4,2026-12-14T12:20:00.000Z,352.2021,-30.7474
A4,2026-12-14T12:20:00.250Z,351.7672,-26.9093
A4,2026-12-14T12:20:00.500Z,351.3433,-22.8982
A5,2026-12-14T13:00:00.000Z,22.6788,6.015
A5,2026-12-14T13:00:00.400Z,21.6302,5.7275
A5,2026-12-14T13:00:00.800Z,20.4473,5.4007
A6,2026-12-14T13:40:00.000Z,28.3013,-67.8517
A6,2026-12-14T13:40:00.600Z,25.7576,-66.3587
A6,2026-12-14T13:40:01.200Z,23.1562,-64.5737
A7,2026-12-14T14:20:00.000Z,66.7697,13.8057
A7,2026-12-14T14:20:00.200Z,66.2645,13.1529
A7,2026-12-14T14:20:00.400Z,65.6796,12.3916
A8,2026-12-14T14:40:00.000Z,46.1238,-22.9971
A8,2026-12-14T14:40:00.300Z,44.8278,-19.186
A8,2026-12-14T14:40:00.600Z,43.4577,-14.9467
A9,2026-12-14T15:00:00.000Z,61.3444,-4.6635
A9,2026-12-14T15:00:00.500Z,59.2388,-6.5189
A9,2026-12-14T15:00:01.000Z,56.8279,-8.6154
A10,2026-12-14T15:20:00.000Z,40.1601,-44.0841
A10,2026-12-14T15:20:00.350Z,40.3565,-41.5561
A10,2026-12-14T15:20:00.700Z,40.5633,-38.6605
A11,2026-12-14T15:40:00.000Z,86.5745,-15.6614
A11,2026-12-14T15:40:00.700Z,84.5387,-17.6259
A11,2026-12-14T15:40:01.400Z,82.074,-19.9198
