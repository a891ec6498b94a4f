# station: Alpha
# latitude: -34.19
# longitude: 142.16
# elevation_m: 50
streak,time,ra,dec
A1,2026-12-14T11:00:00.000Z,1.1697,-4.7419
A1,2026-12-14T11:00:00.500Z,359.0596,-6.5926
A1,2026-12-14T11:00:01.000Z,356.6434,-8.6835
A2,2026-12-14T12:10:00.000Z,352.4176,-44.1184
A2,2026-12-14T12:10:00.350Z,352.6236,-41.5909
A2,2026-12-14T12:10:00.700Z,352.8406,-38.6957
A3,2026-12-14T13:30:00.000Z,53.9777,-15.7408
A3,2026-12-14T13:30:00.700Z,51.9399,-17.7042
A3,2026-12-14T13:30:01.400Z,49.4727,-19.9967
A4,2026-12-14T15:00:00.000Z,32.3712,-30.7252
A4,2026-12-14T15:00:00.250Z,31.9276,-26.8878
A4,2026-12-14T15:00:00.500Z,31.4953,-22.8776
