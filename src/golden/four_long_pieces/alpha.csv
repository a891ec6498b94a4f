# station: Alpha
# latitude: -34.19
# longitude: 142.16
# elevation_m: 50
streak,time,ra,dec
A1,2026-12-14T11:00:00.000Z,259.3127,-72.6841
A1,2026-12-14T11:00:03.000Z,273.7655,-72.8421
A1,2026-12-14T11:00:06.000Z,292.6035,-71.4143
A1,2026-12-14T11:00:09.000Z,312.9236,-66.7976
A2,2026-12-14T11:00:10.100Z,319.8148,-63.9362
A2,2026-12-14T11:00:13.100Z,335.56,-52.054
A2,2026-12-14T11:00:16.100Z,346.8361,-33.9859
A2,2026-12-14T11:00:19.100Z,354.7431,-13.0012
A3,2026-12-14T11:00:20.200Z,357.03,-5.7987
A3,2026-12-14T11:00:23.200Z,2.0693,10.4033
A3,2026-12-14T11:00:26.200Z,5.8307,21.5764
A3,2026-12-14T11:00:29.200Z,8.7238,29.1238
A4,2026-12-14T11:00:30.300Z,9.6217,31.2581
A4,2026-12-14T11:00:33.300Z,11.7289,35.8804
A4,2026-12-14T11:00:36.300Z,13.4434,39.2553
A4,2026-12-14T11:00:39.300Z,14.8638,41.8052
