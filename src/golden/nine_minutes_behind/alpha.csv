# station: Alpha
# latitude: -34.19
# longitude: 142.16
# elevation_m: 50
streak,time,ra,dec
A1,2026-12-14T11:00:00.000Z,1.1697,-4.7419
A1,2026-12-14T11:00:00.500Z,359.0596,-6.5926
A1,2026-12-14T11:00:01.000Z,356.6434,-8.6835
A2,2026-12-14T11:10:00.000Z,337.3398,-44.1083
A2,2026-12-14T11:10:00.350Z,337.5489,-41.5809
A2,2026-12-14T11:10:00.700Z,337.7691,-38.6858
A3,2026-12-14T11:20:00.000Z,21.3701,-15.7924
A3,2026-12-14T11:20:00.700Z,19.3292,-17.7535
A3,2026-12-14T11:20:01.400Z,16.8582,-20.043
A4,2026-12-14T11:31:00.000Z,339.9,-30.7398
A4,2026-12-14T11:31:00.250Z,339.4679,-26.9014
A4,2026-12-14T11:31:00.500Z,339.0467,-22.8901
