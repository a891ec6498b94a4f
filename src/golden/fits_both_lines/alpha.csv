# station: Alpha
# latitude: -34.19
# longitude: 142.16
# elevation_m: 50
streak,time,ra,dec
A1,2026-12-14T11:00:00.000Z,1.1697,-4.7419
A1,2026-12-14T11:00:00.500Z,359.0596,-6.5926
A1,2026-12-14T11:00:01.000Z,356.6434,-8.6835
A2,2026-12-14T11:12:00.000Z,337.8423,-44.1088
A2,2026-12-14T11:12:00.350Z,338.0514,-41.5814
A2,2026-12-14T11:12:00.700Z,338.2715,-38.6863
A3,2026-12-14T11:24:00.000Z,22.3735,-15.7914
A3,2026-12-14T11:24:00.700Z,20.3328,-17.7526
A3,2026-12-14T11:24:01.400Z,17.8618,-20.0422
A4,2026-12-14T11:36:00.000Z,341.1553,-30.7409
A4,2026-12-14T11:36:00.250Z,340.7229,-26.9025
A4,2026-12-14T11:36:00.500Z,340.3014,-22.8913
A5,2026-12-14T13:16:00.000Z,26.6888,6.0194
A5,2026-12-14T13:16:00.400Z,25.6402,5.7318
A5,2026-12-14T13:16:00.800Z,24.4573,5.4048
A6,2026-12-14T14:56:00.000Z,47.4493,-67.8211
A6,2026-12-14T14:56:00.600Z,44.9019,-66.3299
A6,2026-12-14T14:56:01.200Z,42.2958,-64.5468
A7,2026-12-14T15:08:00.000Z,78.8002,13.8357
A7,2026-12-14T15:08:00.200Z,78.2951,13.1828
A7,2026-12-14T15:08:00.400Z,77.7102,12.4215
A8,2026-12-14T15:20:00.000Z,56.1581,-22.9766
A8,2026-12-14T15:20:00.300Z,54.861,-19.1659
A8,2026-12-14T15:20:00.600Z,53.4897,-14.927
A9,2026-12-14T15:32:00.000Z,69.367,-4.6444
A9,2026-12-14T15:32:00.500Z,67.2618,-6.5002
A9,2026-12-14T15:32:01.000Z,64.8513,-8.5971
A10,2026-12-14T17:12:00.000Z,68.2777,-44.0249
A10,2026-12-14T17:12:00.350Z,68.4704,-41.4968
A10,2026-12-14T17:12:00.700Z,68.6734,-38.601
A11,2026-12-14T18:52:00.000Z,134.6937,-15.547
A11,2026-12-14T18:52:00.700Z,132.6575,-17.5101
A11,2026-12-14T18:52:01.400Z,130.1929,-19.8024
A12,2026-12-14T19:04:00.000Z,93.5789,-30.589
A12,2026-12-14T19:04:00.250Z,93.1298,-26.7521
A12,2026-12-14T19:04:00.500Z,92.692,-22.7424
A13,2026-12-14T19:16:00.000Z,116.9279,6.2216
A13,2026-12-14T19:16:00.400Z,115.8793,5.9328
A13,2026-12-14T19:16:00.800Z,114.6964,5.6043
A14,2026-12-14T19:28:00.000Z,115.6943,-67.6547
A14,2026-12-14T19:28:00.600Z,113.1595,-66.1646
A14,2026-12-14T19:28:01.200Z,110.5634,-64.3831
