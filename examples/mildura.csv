# station: Mildura
# latitude: -34.19
# longitude: 142.16
# elevation_m: 50
streak,time,ra,dec
M1,2026-12-14T11:23:42.256Z,15.622,-24.222
M1,2026-12-14T11:23:43.256Z,15.334,-25.422
M1,2026-12-14T11:23:44.256Z,15.070,-26.505
M1,2026-12-14T11:23:45.256Z,14.731,-27.649
M1,2026-12-14T11:23:46.256Z,14.432,-28.829
M1,2026-12-14T11:23:47.256Z,14.117,-29.965
M1,2026-12-14T11:23:48.256Z,13.765,-31.124
M1,2026-12-14T11:23:49.256Z,13.490,-32.263
M1,2026-12-14T11:23:50.256Z,13.165,-33.431
M2,2026-12-14T11:31:34.739Z,3.983,-5.011
M2,2026-12-14T11:31:34.779Z,4.088,-4.591
M2,2026-12-14T11:31:34.819Z,4.219,-4.188
M2,2026-12-14T11:31:34.859Z,4.298,-3.785
M2,2026-12-14T11:31:34.899Z,4.431,-3.372
M2,2026-12-14T11:31:34.939Z,4.533,-2.961
M2,2026-12-14T11:31:34.979Z,4.579,-2.550
M2,2026-12-14T11:31:35.019Z,4.682,-2.122
M2,2026-12-14T11:31:35.059Z,4.762,-1.637
M2,2026-12-14T11:31:35.099Z,4.852,-1.240
M2,2026-12-14T11:31:35.139Z,4.931,-0.791
M2,2026-12-14T11:31:35.179Z,5.032,-0.370
M2,2026-12-14T11:31:35.219Z,5.107,0.047
M3,2026-12-14T11:56:26.015Z,358.256,-6.673
M3,2026-12-14T11:56:26.055Z,358.205,-6.442
M3,2026-12-14T11:56:26.095Z,358.162,-6.241
M3,2026-12-14T11:56:26.135Z,358.109,-6.032
M3,2026-12-14T11:56:26.175Z,358.041,-5.824
M3,2026-12-14T11:56:26.215Z,358.001,-5.628
M3,2026-12-14T11:56:26.255Z,357.969,-5.406
M3,2026-12-14T11:56:26.295Z,357.899,-5.203
M3,2026-12-14T11:56:26.335Z,357.892,-4.995
M3,2026-12-14T11:56:26.375Z,357.802,-4.790
M3,2026-12-14T11:56:26.415Z,357.737,-4.594
M3,2026-12-14T11:56:26.455Z,357.742,-4.346
M3,2026-12-14T11:56:26.495Z,357.662,-4.171
M3,2026-12-14T11:56:26.535Z,357.603,-3.951
M3,2026-12-14T11:56:26.575Z,357.598,-3.720
M3,2026-12-14T11:56:26.615Z,357.553,-3.546
M3,2026-12-14T11:56:26.655Z,357.473,-3.319
M3,2026-12-14T11:56:26.695Z,357.390,-3.085
M3,2026-12-14T11:56:26.735Z,357.376,-2.897
M3,2026-12-14T11:56:26.775Z,357.380,-2.694
M3,2026-12-14T11:56:26.815Z,357.299,-2.502
M3,2026-12-14T11:56:26.855Z,357.276,-2.305
M3,2026-12-14T11:56:26.895Z,357.189,-2.054
M3,2026-12-14T11:56:26.935Z,357.128,-1.866
M3,2026-12-14T11:56:26.975Z,357.116,-1.690
M3,2026-12-14T11:56:27.015Z,357.027,-1.485
M3,2026-12-14T11:56:27.055Z,356.990,-1.247
M3,2026-12-14T11:56:27.095Z,356.951,-1.081
M3,2026-12-14T11:56:27.135Z,356.892,-0.841
M3,2026-12-14T11:56:27.175Z,356.871,-0.670
M3,2026-12-14T11:56:27.215Z,356.809,-0.449
M3,2026-12-14T11:56:27.255Z,356.735,-0.227
M3,2026-12-14T11:56:27.295Z,356.728,-0.085
M3,2026-12-14T11:56:27.335Z,356.653,0.146
M3,2026-12-14T11:56:27.375Z,356.615,0.349
M3,2026-12-14T11:56:27.415Z,356.562,0.569
M3,2026-12-14T11:56:27.455Z,356.498,0.752
M3,2026-12-14T11:56:27.495Z,356.454,0.950
M3,2026-12-14T11:56:27.535Z,356.409,1.118
M3,2026-12-14T11:56:27.575Z,356.385,1.354
M3,2026-12-14T11:56:27.615Z,356.329,1.536
M3,2026-12-14T11:56:27.655Z,356.250,1.709
M3,2026-12-14T11:56:27.695Z,356.243,1.896
M3,2026-12-14T11:56:27.735Z,356.191,2.129
M3,2026-12-14T11:56:27.775Z,356.123,2.327
M3,2026-12-14T11:56:27.815Z,356.117,2.504
M3,2026-12-14T11:56:27.855Z,356.006,2.660
M3,2026-12-14T11:56:27.895Z,356.009,2.850
M3,2026-12-14T11:56:27.935Z,355.956,3.086
M3,2026-12-14T11:56:27.975Z,355.911,3.287
M3,2026-12-14T11:56:28.015Z,355.892,3.472
M3,2026-12-14T11:56:28.055Z,355.854,3.616
M4,2026-12-14T13:12:27.232Z,81.114,-27.984
M4,2026-12-14T13:12:27.272Z,79.863,-29.052
M4,2026-12-14T13:12:27.312Z,79.469,-30.418
M4,2026-12-14T13:12:27.352Z,78.211,-31.021
M4,2026-12-14T13:12:27.392Z,77.331,-30.601
M4,2026-12-14T13:12:27.432Z,76.234,-30.024
M4,2026-12-14T13:12:27.472Z,75.713,-29.952
M4,2026-12-14T13:12:27.512Z,74.676,-29.264
M4,2026-12-14T13:12:27.552Z,73.333,-28.496
M4,2026-12-14T13:12:27.592Z,72.339,-27.439
M5,2026-12-14T14:21:28.410Z,88.453,2.034
M5,2026-12-14T14:21:28.450Z,88.983,2.847
M5,2026-12-14T14:21:28.490Z,89.457,3.708
M5,2026-12-14T14:21:28.530Z,89.980,4.568
M5,2026-12-14T14:21:28.570Z,90.504,5.394
M5,2026-12-14T14:21:28.610Z,91.019,6.232
M5,2026-12-14T14:21:28.650Z,91.503,7.049
M6,2026-12-14T14:34:13.762Z,34.066,-31.274
M6,2026-12-14T14:34:13.802Z,33.301,-31.397
M6,2026-12-14T14:34:13.842Z,32.465,-31.516
M6,2026-12-14T14:34:13.882Z,31.674,-31.641
M6,2026-12-14T14:34:13.922Z,30.873,-31.650
M6,2026-12-14T14:34:13.962Z,30.114,-31.794
M6,2026-12-14T14:34:14.002Z,29.386,-31.826
M6,2026-12-14T14:34:14.042Z,28.597,-31.939
M6,2026-12-14T14:34:14.082Z,27.800,-32.043
M6,2026-12-14T14:34:14.122Z,27.050,-32.063
M6,2026-12-14T14:34:14.162Z,26.339,-32.139
M6,2026-12-14T14:34:14.202Z,25.579,-32.179
M6,2026-12-14T14:34:14.242Z,24.844,-32.237
M7,2026-12-14T14:48:34.707Z,32.671,-14.734
M7,2026-12-14T14:48:34.747Z,32.600,-14.730
M7,2026-12-14T14:48:34.787Z,32.549,-14.758
M7,2026-12-14T14:48:34.827Z,32.462,-14.660
M7,2026-12-14T14:48:34.867Z,32.345,-14.651
M7,2026-12-14T14:48:34.907Z,32.282,-14.669
M7,2026-12-14T14:48:34.947Z,32.162,-14.642
M7,2026-12-14T14:48:34.987Z,32.139,-14.596
M7,2026-12-14T14:48:35.027Z,32.002,-14.596
M7,2026-12-14T14:48:35.067Z,31.944,-14.543
M7,2026-12-14T14:48:35.107Z,31.827,-14.596
M7,2026-12-14T14:48:35.147Z,31.756,-14.532
M7,2026-12-14T14:48:35.187Z,31.664,-14.480
M7,2026-12-14T14:48:35.227Z,31.557,-14.483
M7,2026-12-14T14:48:35.267Z,31.452,-14.460
M7,2026-12-14T14:48:35.307Z,31.368,-14.410
M7,2026-12-14T14:48:35.347Z,31.300,-14.432
M7,2026-12-14T14:48:35.387Z,31.200,-14.395
M7,2026-12-14T14:48:35.427Z,31.123,-14.408
M7,2026-12-14T14:48:35.467Z,30.986,-14.372
M7,2026-12-14T14:48:35.507Z,30.926,-14.332
M7,2026-12-14T14:48:35.547Z,30.782,-14.337
M7,2026-12-14T14:48:35.587Z,30.695,-14.295
M7,2026-12-14T14:48:35.627Z,30.620,-14.251
M8,2026-12-14T15:21:26.053Z,79.869,-38.031
M8,2026-12-14T15:21:26.093Z,79.545,-37.666
M8,2026-12-14T15:21:26.133Z,79.290,-37.258
M8,2026-12-14T15:21:26.173Z,79.068,-36.889
M8,2026-12-14T15:21:26.213Z,78.783,-36.520
M8,2026-12-14T15:21:26.253Z,78.519,-36.151
M8,2026-12-14T15:21:26.293Z,78.288,-35.724
M8,2026-12-14T15:21:26.333Z,78.039,-35.336
M8,2026-12-14T15:21:26.373Z,77.766,-34.933
M8,2026-12-14T15:21:26.413Z,77.451,-34.539
M8,2026-12-14T15:21:26.453Z,77.233,-34.168
M8,2026-12-14T15:21:26.493Z,76.960,-33.744
M8,2026-12-14T15:21:26.533Z,76.751,-33.358
M8,2026-12-14T15:21:26.573Z,76.486,-32.986
M8,2026-12-14T15:21:26.613Z,76.240,-32.532
M8,2026-12-14T15:21:26.653Z,75.983,-32.161
M8,2026-12-14T15:21:26.693Z,75.730,-31.765
M8,2026-12-14T15:21:26.733Z,75.495,-31.293
M8,2026-12-14T15:21:26.773Z,75.242,-30.898
M8,2026-12-14T15:21:26.813Z,74.958,-30.466
M8,2026-12-14T15:21:26.853Z,74.733,-30.054
M8,2026-12-14T15:21:26.893Z,74.509,-29.673
M8,2026-12-14T15:21:26.933Z,74.270,-29.244
M8,2026-12-14T15:21:26.973Z,74.033,-28.816
M8,2026-12-14T15:21:27.013Z,73.814,-28.438
M8,2026-12-14T15:21:27.053Z,73.607,-28.009
M8,2026-12-14T15:21:27.093Z,73.379,-27.616
