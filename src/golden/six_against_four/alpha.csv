# station: Alpha
# latitude: -34.19
# longitude: 142.16
# elevation_m: 50
streak,time,ra,dec
A1,2026-12-14T11:05:00.000Z,2.4234,-4.7418
A1,2026-12-14T11:05:00.500Z,0.3134,-6.5926
A1,2026-12-14T11:05:01.000Z,357.8973,-8.6837
A2,2026-12-14T11:10:00.000Z,337.3398,-44.1083
A2,2026-12-14T11:10:00.350Z,337.5489,-41.5809
A2,2026-12-14T11:10:00.700Z,337.7691,-38.6858
A3,2026-12-14T11:15:00.000Z,20.1158,-15.7936
A3,2026-12-14T11:15:00.700Z,18.0748,-17.7545
A3,2026-12-14T11:15:01.400Z,15.6036,-20.0439
A4,2026-12-14T11:22:00.000Z,337.6406,-30.7377
A4,2026-12-14T11:22:00.250Z,337.2089,-26.8992
A4,2026-12-14T11:22:00.500Z,336.7882,-22.8879
A5,2026-12-14T11:25:00.000Z,358.8703,6.0032
A5,2026-12-14T11:25:00.400Z,357.8214,5.7169
A5,2026-12-14T11:25:00.800Z,356.6381,5.3913
A6,2026-12-14T11:35:00.000Z,356.7716,-67.8696
A6,2026-12-14T11:35:00.600Z,354.2399,-66.373
A6,2026-12-14T11:35:01.200Z,351.6517,-64.5844
A7,2026-12-14T11:38:00.000Z,26.1764,13.7299
A7,2026-12-14T11:38:00.200Z,25.6705,13.0778
A7,2026-12-14T11:38:00.400Z,25.0848,12.3173
A8,2026-12-14T11:43:00.000Z,1.7088,-23.0434
A8,2026-12-14T11:43:00.300Z,0.4204,-19.2299
A8,2026-12-14T11:43:00.600Z,359.0585,-14.9881
A9,2026-12-14T11:45:00.000Z,12.4529,-4.7383
A9,2026-12-14T11:45:00.500Z,10.3438,-6.5901
A9,2026-12-14T11:45:01.000Z,7.9287,-8.6822
A10,2026-12-14T11:55:00.000Z,348.6479,-44.1168
A10,2026-12-14T11:55:00.350Z,348.8547,-41.5893
A10,2026-12-14T11:55:00.700Z,349.0726,-38.6942
