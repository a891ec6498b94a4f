# station: Beta
# latitude: -34.17
# longitude: 140.75
# elevation_m: 50
streak,time,ra,dec
B1,2026-12-14T11:00:41.000Z,156.0344,-71.2158
B1,2026-12-14T11:00:44.000Z,142.7209,-70.9425
B1,2026-12-14T11:00:47.000Z,126.1143,-69.1152
B1,2026-12-14T11:00:50.000Z,108.2884,-64.3678
B2,2026-12-14T11:00:51.100Z,102.0853,-61.5697
B2,2026-12-14T11:00:54.100Z,87.3247,-50.2315
B2,2026-12-14T11:00:57.100Z,76.1076,-33.2339
B2,2026-12-14T11:01:00.100Z,67.8854,-13.3556
B3,2026-12-14T11:01:01.200Z,65.4542,-6.4184
B3,2026-12-14T11:01:04.200Z,60.0193,9.4958
B3,2026-12-14T11:01:07.200Z,55.9013,20.7332
B3,2026-12-14T11:01:10.200Z,52.7048,28.4291
B4,2026-12-14T11:01:11.300Z,51.7087,30.6174
B4,2026-12-14T11:01:14.300Z,49.3652,35.3692
B4,2026-12-14T11:01:17.300Z,47.4545,38.8456
B4,2026-12-14T11:01:20.300Z,45.8709,41.4731
