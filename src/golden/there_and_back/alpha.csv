# station: Alpha
# latitude: -34.19
# longitude: 142.16
# elevation_m: 50
streak,time,ra,dec
A1,2026-12-14T11:00:00.000Z,1.1697,-4.7419
A1,2026-12-14T11:00:00.500Z,359.0596,-6.5926
A1,2026-12-14T11:00:01.000Z,356.6434,-8.6835
A2,2026-12-14T11:40:00.000Z,344.8783,-44.1146
A2,2026-12-14T11:40:00.350Z,345.086,-41.5871
A2,2026-12-14T11:40:00.700Z,345.3046,-38.692
A3,2026-12-14T12:20:00.000Z,36.4208,-15.7733
A3,2026-12-14T12:20:00.700Z,34.3814,-17.7356
A3,2026-12-14T12:20:01.400Z,31.9122,-20.0267
A4,2026-12-14T13:00:00.000Z,2.245,-30.7486
A4,2026-12-14T13:00:00.250Z,1.8078,-26.9106
A4,2026-12-14T13:00:00.500Z,1.3817,-22.8998
A5,2026-12-14T14:00:00.000Z,37.7163,6.0348
A5,2026-12-14T14:00:00.400Z,36.6678,5.7468
A5,2026-12-14T14:00:00.800Z,35.485,5.4192
A6,2026-12-14T14:06:00.000Z,34.8547,-67.8428
A6,2026-12-14T14:06:00.600Z,32.3094,-66.3504
A6,2026-12-14T14:06:01.200Z,29.7061,-64.5661
A7,2026-12-14T14:12:00.000Z,64.7647,13.8009
A7,2026-12-14T14:12:00.200Z,64.2595,13.1481
A7,2026-12-14T14:12:00.400Z,63.6746,12.3869
A8,2026-12-14T14:18:00.000Z,40.6043,-23.0071
A8,2026-12-14T14:18:00.300Z,39.309,-19.1957
A8,2026-12-14T14:18:00.600Z,37.9398,-14.9561
A9,2026-12-14T16:00:00.000Z,76.3866,-4.6268
A9,2026-12-14T16:00:00.500Z,74.2816,-6.4828
A9,2026-12-14T16:00:01.000Z,71.8715,-8.58
A10,2026-12-14T16:40:00.000Z,60.247,-44.0439
A10,2026-12-14T16:40:00.350Z,60.4406,-41.5158
A10,2026-12-14T16:40:00.700Z,60.6444,-38.62
A11,2026-12-14T17:20:00.000Z,111.64,-15.5971
A11,2026-12-14T17:20:00.700Z,109.6044,-17.5613
A11,2026-12-14T17:20:01.400Z,107.1404,-19.8549
A12,2026-12-14T18:00:00.000Z,77.5333,-30.6308
A12,2026-12-14T18:00:00.250Z,77.0844,-26.7939
A12,2026-12-14T18:00:00.500Z,76.6467,-22.7841
