# station: Beta
# latitude: -34.17
# longitude: 140.75
# elevation_m: 50
streak,time,ra,dec
B1,2026-12-14T11:00:00.000Z,60.8287,-5.3455
B1,2026-12-14T11:00:00.400Z,62.6337,-6.7869
B1,2026-12-14T11:00:00.800Z,64.6292,-8.3629
B2,2026-12-14T11:00:01.200Z,66.8414,-10.0835
B2,2026-12-14T11:00:01.600Z,69.2998,-11.9573
B2,2026-12-14T11:00:02.000Z,72.0373,-13.9888
