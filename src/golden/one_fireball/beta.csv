# station: Beta
# latitude: -34.17
# longitude: 140.75
# elevation_m: 50
streak,time,ra,dec
B1,2026-12-14T11:50:41.140Z,84.9232,-50.6561
B1,2026-12-14T11:50:41.350Z,86.0137,-48.5579
B1,2026-12-14T11:50:41.560Z,87.0919,-46.2855
B2,2026-12-14T12:30:41.280Z,99.7251,-12.3037
B2,2026-12-14T12:30:41.700Z,101.2961,-12.9088
B2,2026-12-14T12:30:42.120Z,102.9682,-13.5394
