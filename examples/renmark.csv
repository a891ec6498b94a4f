# station: Renmark
# latitude: -34.17
# longitude: 140.75
# elevation_m: 20
streak,time,ra,dec
R1,2026-12-14T11:32:16.496Z,62.309,-6.638
R1,2026-12-14T11:32:16.536Z,62.645,-6.215
R1,2026-12-14T11:32:16.576Z,62.995,-5.707
R1,2026-12-14T11:32:16.616Z,63.351,-5.260
R1,2026-12-14T11:32:16.656Z,63.702,-4.819
R1,2026-12-14T11:32:16.696Z,64.046,-4.350
R1,2026-12-14T11:32:16.736Z,64.409,-3.891
R1,2026-12-14T11:32:16.776Z,64.763,-3.452
R1,2026-12-14T11:32:16.816Z,65.086,-2.957
R1,2026-12-14T11:32:16.856Z,65.419,-2.493
R1,2026-12-14T11:32:16.896Z,65.805,-2.086
R1,2026-12-14T11:32:16.936Z,66.132,-1.573
R1,2026-12-14T11:32:16.976Z,66.528,-1.149
R1,2026-12-14T11:32:17.016Z,66.828,-0.670
R1,2026-12-14T11:32:17.056Z,67.143,-0.235
R1,2026-12-14T11:32:17.096Z,67.507,0.248
R1,2026-12-14T11:32:17.136Z,67.888,0.680
R2,2026-12-14T11:57:08.172Z,54.045,-9.009
R2,2026-12-14T11:57:08.212Z,53.973,-8.762
R2,2026-12-14T11:57:08.252Z,53.892,-8.442
R2,2026-12-14T11:57:08.292Z,53.885,-8.189
R2,2026-12-14T11:57:08.332Z,53.792,-7.910
R2,2026-12-14T11:57:08.372Z,53.737,-7.604
R2,2026-12-14T11:57:08.412Z,53.681,-7.346
R2,2026-12-14T11:57:08.452Z,53.570,-7.070
R2,2026-12-14T11:57:08.492Z,53.521,-6.782
R2,2026-12-14T11:57:08.532Z,53.434,-6.488
R2,2026-12-14T11:57:08.572Z,53.365,-6.151
R2,2026-12-14T11:57:08.612Z,53.366,-5.850
R2,2026-12-14T11:57:08.652Z,53.283,-5.583
R2,2026-12-14T11:57:08.692Z,53.194,-5.315
R2,2026-12-14T11:57:08.732Z,53.080,-5.009
R2,2026-12-14T11:57:08.772Z,53.069,-4.752
R2,2026-12-14T11:57:08.812Z,52.984,-4.444
R2,2026-12-14T11:57:08.852Z,52.938,-4.178
R2,2026-12-14T11:57:08.892Z,52.857,-3.862
R2,2026-12-14T11:57:08.932Z,52.782,-3.559
R2,2026-12-14T11:57:08.972Z,52.731,-3.262
R2,2026-12-14T11:57:09.012Z,52.683,-3.000
R2,2026-12-14T11:57:09.052Z,52.579,-2.683
R2,2026-12-14T11:57:09.092Z,52.518,-2.353
R2,2026-12-14T11:57:09.132Z,52.487,-2.117
R2,2026-12-14T11:57:09.172Z,52.374,-1.847
R2,2026-12-14T11:57:09.212Z,52.299,-1.512
R2,2026-12-14T11:57:09.252Z,52.243,-1.232
R2,2026-12-14T11:57:09.292Z,52.128,-0.945
R2,2026-12-14T11:57:09.332Z,52.106,-0.633
R2,2026-12-14T11:57:09.372Z,52.056,-0.339
R2,2026-12-14T11:57:09.412Z,51.949,-0.074
R2,2026-12-14T11:57:09.452Z,51.904,0.215
R2,2026-12-14T11:57:09.492Z,51.850,0.509
R2,2026-12-14T11:57:09.532Z,51.749,0.796
R2,2026-12-14T11:57:09.572Z,51.716,1.098
R2,2026-12-14T11:57:09.612Z,51.613,1.432
R2,2026-12-14T11:57:09.652Z,51.578,1.676
R2,2026-12-14T11:57:09.692Z,51.569,1.924
R2,2026-12-14T11:57:09.732Z,51.461,2.227
R2,2026-12-14T11:57:09.772Z,51.396,2.526
R2,2026-12-14T11:57:09.812Z,51.323,2.868
R2,2026-12-14T11:57:09.852Z,51.259,3.064
R2,2026-12-14T11:57:09.892Z,51.217,3.388
R2,2026-12-14T11:57:09.932Z,51.113,3.684
R2,2026-12-14T11:57:09.972Z,51.079,3.958
R3,2026-12-14T14:22:11.925Z,129.048,0.868
R3,2026-12-14T14:22:11.965Z,129.411,1.470
R3,2026-12-14T14:22:12.005Z,129.780,2.005
R3,2026-12-14T14:22:12.045Z,130.197,2.578
R3,2026-12-14T14:22:12.085Z,130.512,3.112
R3,2026-12-14T14:22:12.125Z,130.877,3.598
R3,2026-12-14T14:22:12.165Z,131.251,4.082
R3,2026-12-14T14:22:12.205Z,131.575,4.624
R4,2026-12-14T14:49:18.293Z,100.601,-24.527
R4,2026-12-14T14:49:18.333Z,100.937,-24.510
R4,2026-12-14T14:49:18.373Z,101.310,-24.527
R4,2026-12-14T14:49:18.413Z,101.645,-24.524
R4,2026-12-14T14:49:18.453Z,102.024,-24.468
R4,2026-12-14T14:49:18.493Z,102.400,-24.479
R4,2026-12-14T14:49:18.533Z,102.803,-24.431
R4,2026-12-14T14:49:18.573Z,103.129,-24.474
R4,2026-12-14T14:49:18.613Z,103.534,-24.409
R4,2026-12-14T14:49:18.653Z,103.887,-24.391
R4,2026-12-14T14:49:18.693Z,104.227,-24.367
R4,2026-12-14T14:49:18.733Z,104.712,-24.339
R4,2026-12-14T14:49:18.773Z,105.042,-24.329
R4,2026-12-14T14:49:18.813Z,105.467,-24.297
R4,2026-12-14T14:49:18.853Z,105.815,-24.273
R4,2026-12-14T14:49:18.893Z,106.247,-24.232
R4,2026-12-14T14:49:18.933Z,106.659,-24.234
R4,2026-12-14T14:49:18.973Z,107.038,-24.197
R4,2026-12-14T14:49:19.013Z,107.391,-24.159
R4,2026-12-14T14:49:19.053Z,107.829,-24.102
R4,2026-12-14T14:49:19.093Z,108.233,-24.071
R4,2026-12-14T14:49:19.133Z,108.625,-24.061
R4,2026-12-14T14:49:19.173Z,109.027,-24.039
R4,2026-12-14T14:49:19.213Z,109.483,-23.977
R4,2026-12-14T14:49:19.253Z,109.875,-23.936
R4,2026-12-14T14:49:19.293Z,110.239,-23.884
R4,2026-12-14T14:49:19.333Z,110.685,-23.867
R4,2026-12-14T14:49:19.373Z,111.117,-23.815
R4,2026-12-14T14:49:19.413Z,111.529,-23.802
R5,2026-12-14T15:08:21.406Z,100.719,6.668
R5,2026-12-14T15:08:21.446Z,100.816,6.658
R5,2026-12-14T15:08:21.486Z,100.954,6.643
R5,2026-12-14T15:08:21.526Z,101.045,6.649
R5,2026-12-14T15:08:21.566Z,101.171,6.657
R5,2026-12-14T15:08:21.606Z,101.254,6.662
R5,2026-12-14T15:08:21.646Z,101.406,6.641
R5,2026-12-14T15:08:21.686Z,101.547,6.586
R5,2026-12-14T15:08:21.726Z,101.663,6.666
R5,2026-12-14T15:08:21.766Z,101.778,6.656
R5,2026-12-14T15:08:21.806Z,101.943,6.671
R5,2026-12-14T15:08:21.846Z,102.035,6.638
R5,2026-12-14T15:08:21.886Z,102.160,6.644
R5,2026-12-14T15:08:21.926Z,102.320,6.640
R5,2026-12-14T15:08:21.966Z,102.421,6.657
R5,2026-12-14T15:08:22.006Z,102.632,6.648
R5,2026-12-14T15:08:22.046Z,102.752,6.689
R5,2026-12-14T15:08:22.086Z,102.895,6.633
R5,2026-12-14T15:08:22.126Z,102.976,6.661
R5,2026-12-14T15:08:22.166Z,103.142,6.638
R6,2026-12-14T15:12:46.328Z,27.912,-71.821
R6,2026-12-14T15:12:47.328Z,29.258,-71.332
R6,2026-12-14T15:12:48.329Z,30.382,-70.897
R6,2026-12-14T15:12:49.329Z,31.535,-70.464
R6,2026-12-14T15:12:50.329Z,32.639,-69.924
R6,2026-12-14T15:12:51.329Z,33.664,-69.445
R6,2026-12-14T15:12:52.329Z,34.867,-68.887
R6,2026-12-14T15:12:53.329Z,35.850,-68.339
R6,2026-12-14T15:12:54.330Z,36.768,-67.823
R6,2026-12-14T15:12:55.330Z,37.699,-67.174
R6,2026-12-14T15:12:56.330Z,38.746,-66.606
R6,2026-12-14T15:12:57.330Z,39.657,-65.940
R6,2026-12-14T15:12:58.330Z,40.474,-65.315
R6,2026-12-14T15:12:59.330Z,41.398,-64.670
R7,2026-12-14T15:22:10.091Z,148.853,-27.358
R7,2026-12-14T15:22:10.131Z,148.741,-27.128
R7,2026-12-14T15:22:10.171Z,148.641,-26.904
R7,2026-12-14T15:22:10.211Z,148.488,-26.740
R7,2026-12-14T15:22:10.251Z,148.436,-26.525
R7,2026-12-14T15:22:10.291Z,148.355,-26.268
R7,2026-12-14T15:22:10.331Z,148.205,-26.048
R7,2026-12-14T15:22:10.371Z,148.154,-25.833
R7,2026-12-14T15:22:10.411Z,148.002,-25.633
R7,2026-12-14T15:22:10.451Z,147.850,-25.354
R7,2026-12-14T15:22:10.491Z,147.813,-25.161
R7,2026-12-14T15:22:10.531Z,147.669,-24.924
R7,2026-12-14T15:22:10.571Z,147.599,-24.706
R7,2026-12-14T15:22:10.611Z,147.495,-24.459
R7,2026-12-14T15:22:10.651Z,147.383,-24.262
R7,2026-12-14T15:22:10.691Z,147.253,-24.011
R7,2026-12-14T15:22:10.731Z,147.165,-23.744
R7,2026-12-14T15:22:10.771Z,147.034,-23.552
R7,2026-12-14T15:22:10.811Z,146.948,-23.356
R7,2026-12-14T15:22:10.851Z,146.851,-23.074
R7,2026-12-14T15:22:10.891Z,146.703,-22.824
R7,2026-12-14T15:22:10.931Z,146.666,-22.627
R7,2026-12-14T15:22:10.971Z,146.516,-22.353
R7,2026-12-14T15:22:11.011Z,146.405,-22.113
R7,2026-12-14T15:22:11.051Z,146.327,-21.834
R7,2026-12-14T15:22:11.091Z,146.203,-21.633
R7,2026-12-14T15:22:11.131Z,146.100,-21.341
R7,2026-12-14T15:22:11.171Z,145.956,-21.136
R7,2026-12-14T15:22:11.211Z,145.855,-20.837
R7,2026-12-14T15:22:11.251Z,145.757,-20.570
R8,2026-12-14T15:46:01.452Z,89.047,-37.085
R8,2026-12-14T15:46:01.492Z,88.174,-35.954
R8,2026-12-14T15:46:01.532Z,87.724,-34.690
R8,2026-12-14T15:46:01.572Z,87.771,-33.366
R8,2026-12-14T15:46:01.612Z,88.075,-32.477
R8,2026-12-14T15:46:01.652Z,89.272,-32.010
R8,2026-12-14T15:46:01.692Z,89.415,-30.922
R8,2026-12-14T15:46:01.732Z,89.541,-29.466
R8,2026-12-14T15:46:01.772Z,90.553,-28.310
R8,2026-12-14T15:46:01.812Z,91.829,-27.468
R8,2026-12-14T15:46:01.852Z,92.964,-26.642
