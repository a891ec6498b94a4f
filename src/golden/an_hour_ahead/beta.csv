# station: Beta
# latitude: -34.17
# longitude: 140.75
# elevation_m: 50
streak,time,ra,dec
B1,2026-12-14T12:00:00.000Z,60.8287,-5.3455
B1,2026-12-14T12:00:00.500Z,63.1138,-7.1679
B1,2026-12-14T12:00:01.000Z,65.7064,-9.2045
B2,2026-12-14T14:00:00.000Z,101.7345,-51.9185
B2,2026-12-14T14:00:00.350Z,103.557,-48.5123
B2,2026-12-14T14:00:00.700Z,105.3463,-44.6226
B3,2026-12-14T16:00:00.000Z,122.6991,-5.0932
B3,2026-12-14T16:00:00.500Z,125.0424,-6.8656
B3,2026-12-14T16:00:01.000Z,127.6866,-8.8363
