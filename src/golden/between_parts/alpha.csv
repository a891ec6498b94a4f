# station: Alpha
# latitude: -34.19
# longitude: 142.16
# elevation_m: 50
streak,time,ra,dec
A1,2026-12-14T11:00:00.000Z,1.1697,-4.7419
A1,2026-12-14T11:00:00.500Z,359.0596,-6.5926
A1,2026-12-14T11:00:01.000Z,356.6434,-8.6835
A2,2026-12-14T11:40:00.000Z,344.8783,-44.1146
A2,2026-12-14T11:40:00.350Z,345.086,-41.5871
A2,2026-12-14T11:40:00.700Z,345.3046,-38.692
A3,2026-12-14T12:20:00.000Z,36.4208,-15.7733
A3,2026-12-14T12:20:00.700Z,34.3814,-17.7356
A3,2026-12-14T12:20:01.400Z,31.9122,-20.0267
A4,2026-12-14T13:00:00.000Z,2.245,-30.7486
A4,2026-12-14T13:00:00.250Z,1.8078,-26.9106
A4,2026-12-14T13:00:00.500Z,1.3817,-22.8998
A5,2026-12-14T13:30:00.000Z,30.1975,6.0238
A5,2026-12-14T13:30:00.400Z,29.1489,5.736
A5,2026-12-14T13:30:00.800Z,27.9661,5.4088
A6,2026-12-14T14:20:00.000Z,38.3824,-67.8372
A6,2026-12-14T14:20:00.600Z,35.8363,-66.3452
A6,2026-12-14T14:20:01.200Z,33.2321,-64.5613
A7,2026-12-14T15:30:00.000Z,58.6664,-22.9711
A7,2026-12-14T15:30:00.300Z,57.3691,-19.1604
A7,2026-12-14T15:30:00.600Z,55.9975,-14.9216
A8,2026-12-14T16:00:00.000Z,76.3866,-4.6268
A8,2026-12-14T16:00:00.500Z,74.2816,-6.4828
A8,2026-12-14T16:00:01.000Z,71.8715,-8.58
A9,2026-12-14T16:40:00.000Z,60.247,-44.0439
A9,2026-12-14T16:40:00.350Z,60.4406,-41.5158
A9,2026-12-14T16:40:00.700Z,60.6444,-38.62
A10,2026-12-14T17:20:00.000Z,111.64,-15.5971
A10,2026-12-14T17:20:00.700Z,109.6044,-17.5613
A10,2026-12-14T17:20:01.400Z,107.1404,-19.8549
A11,2026-12-14T18:00:00.000Z,77.5333,-30.6308
A11,2026-12-14T18:00:00.250Z,77.0844,-26.7939
A11,2026-12-14T18:00:00.500Z,76.6467,-22.7841
A12,2026-12-14T18:40:00.000Z,107.9023,6.1998
A12,2026-12-14T18:40:00.400Z,106.8538,5.9108
A12,2026-12-14T18:40:00.800Z,105.671,5.5821
