# station: Alpha
# latitude: -34.19
# longitude: 142.16
# elevation_m: 50
streak,time,ra,dec
A1,2026-12-14T11:00:00.000Z,1.1697,-4.7419
A1,2026-12-14T11:00:00.500Z,359.0596,-6.5926
A1,2026-12-14T11:00:01.000Z,356.6434,-8.6835
A2,2026-12-14T11:03:00.000Z,335.5809,-44.1065
A2,2026-12-14T11:03:00.350Z,335.7904,-41.5791
A2,2026-12-14T11:03:00.700Z,336.011,-38.684
A3,2026-12-14T11:06:00.000Z,17.8581,-15.7955
A3,2026-12-14T11:06:00.700Z,15.8169,-17.7563
A3,2026-12-14T11:06:01.400Z,13.3454,-20.0454
A4,2026-12-14T11:09:00.000Z,334.3771,-30.7342
A4,2026-12-14T11:09:00.250Z,333.9461,-26.8957
A4,2026-12-14T11:09:00.500Z,333.5261,-22.8844
A5,2026-12-14T16:00:00.000Z,67.7933,6.097
A5,2026-12-14T16:00:00.400Z,66.7449,5.808
A5,2026-12-14T16:00:00.800Z,65.5623,5.4795
