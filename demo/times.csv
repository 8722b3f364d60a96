wave,distance_km,depth_km,seconds
P,0,0,0.000
P,5,0,0.833
P,10,0,1.667
P,15,0,2.500
P,20,0,3.333
P,30,0,5.000
P,50,0,8.333
P,80,0,13.333
P,160,0,26.667
P,0,5,0.833
P,5,5,1.179
P,10,5,1.863
P,15,5,2.635
P,20,5,3.436
P,30,5,5.069
P,50,5,8.375
P,80,5,13.359
P,160,5,26.680
P,0,10,1.667
P,5,10,1.863
P,10,10,2.357
P,15,10,3.005
P,20,10,3.727
P,30,10,5.270
P,50,10,8.498
P,80,10,13.437
P,160,10,26.719
P,0,20,3.333
P,5,20,3.436
P,10,20,3.727
P,15,20,4.167
P,20,20,4.714
P,30,20,6.009
P,50,20,8.975
P,80,20,13.744
P,160,20,26.874
P,0,30,5.000
P,5,30,5.069
P,10,30,5.270
P,15,30,5.590
P,20,30,6.009
P,30,30,7.071
P,50,30,9.718
P,80,30,14.240
P,160,30,27.131
S,0,0,0.000
S,5,0,1.429
S,10,0,2.857
S,15,0,4.286
S,20,0,5.714
S,30,0,8.571
S,50,0,14.286
S,80,0,22.857
S,160,0,45.714
S,0,5,1.429
S,5,5,2.020
S,10,5,3.194
S,15,5,4.518
S,20,5,5.890
S,30,5,8.690
S,50,5,14.357
S,80,5,22.902
S,160,5,45.737
S,0,10,2.857
S,5,10,3.194
S,10,10,4.041
S,15,10,5.151
S,20,10,6.389
S,30,10,9.035
S,50,10,14.569
S,80,10,23.035
S,160,10,45.803
S,0,20,5.714
S,5,20,5.890
S,10,20,6.389
S,15,20,7.143
S,20,20,8.081
S,30,20,10.302
S,50,20,15.386
S,80,20,23.561
S,160,20,46.070
S,0,30,8.571
S,5,30,8.690
S,10,30,9.035
S,15,30,9.583
S,20,30,10.302
S,30,30,12.122
S,50,30,16.660
S,80,30,24.411
S,160,30,46.511
