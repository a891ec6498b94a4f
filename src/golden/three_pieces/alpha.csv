# station: Alpha
# latitude: -34.19
# longitude: 142.16
# elevation_m: 50
streak,time,ra,dec
A1,2026-12-14T11:00:00.000Z,1.1697,-4.7419
A1,2026-12-14T11:00:00.500Z,359.0596,-6.5926
A1,2026-12-14T11:00:01.000Z,356.6434,-8.6835
A2,2026-12-14T12:00:00.000Z,349.9044,-44.1174
A2,2026-12-14T12:00:00.350Z,350.111,-41.5899
A2,2026-12-14T12:00:00.700Z,350.3286,-38.6947
A3,2026-12-14T13:00:00.000Z,46.4537,-15.7559
A3,2026-12-14T13:00:00.700Z,44.4152,-17.7189
A3,2026-12-14T13:00:01.400Z,41.9472,-20.0108
A4,2026-12-14T14:00:00.000Z,17.309,-30.7418
A4,2026-12-14T14:00:00.250Z,16.8685,-26.9042
A4,2026-12-14T14:00:00.500Z,16.4391,-22.8936
A5,2026-12-14T15:00:00.000Z,48.4563,-67.8192
A5,2026-12-14T15:00:00.330Z,47.063,-67.0314
A5,2026-12-14T15:00:00.660Z,45.6507,-66.1639
A6,2026-12-14T15:00:00.825Z,44.9379,-65.6971
A6,2026-12-14T15:00:01.402Z,42.4113,-63.8651
A6,2026-12-14T15:00:01.980Z,39.8419,-61.6678
A7,2026-12-14T15:00:03.069Z,34.9141,-56.1834
A7,2026-12-14T15:00:03.184Z,34.3874,-55.4716
A7,2026-12-14T15:00:03.300Z,33.8602,-54.7301
A8,2026-12-14T15:00:04.000Z,31.3622,-59.7494
A8,2026-12-14T15:00:04.600Z,29.5286,-57.5728
A8,2026-12-14T15:00:05.200Z,27.6996,-55.0769
