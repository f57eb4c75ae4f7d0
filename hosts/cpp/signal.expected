rig: 0.0 to 515.0 m played from 0.00 s
rig: 515.0 to 525.0 m invalid
rig: 525.0 to 730.0 m played from 25.75 s
rig: 730.0 to 732.0 m invalid
rig: 732.0 to 960.0 m played from 36.00 s
sample,time_s,front_m,rear_m
0,0.000000,0.000000,0.000000
47544,47.544000,0.000000,0.000000
47545 samples; front 0.070 at 30.51 s; rear 0.070 at 30.64 s
