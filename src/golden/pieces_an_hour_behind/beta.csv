# station: Beta
# latitude: -34.17
# longitude: 140.75
# elevation_m: 50
streak,time,ra,dec
B1,2026-12-14T10:00:00.240Z,77.0186,-12.3061
B1,2026-12-14T10:00:00.600Z,78.3515,-12.8211
B1,2026-12-14T10:00:00.960Z,79.7576,-13.3548
B2,2026-12-14T10:00:02.040Z,84.4587,-15.0651
B2,2026-12-14T10:00:02.400Z,86.2015,-15.6686
B2,2026-12-14T10:00:02.760Z,88.0394,-16.2864
