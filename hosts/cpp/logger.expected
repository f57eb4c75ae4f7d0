0 to 100 m: IRI 1.42 m/km, RMS 5.6 mm, 100% valid
100 to 200 m: IRI 2.04 m/km, RMS 6.2 mm, 100% valid
  dip of 39 mm at 140.0 m
200 to 300 m: IRI 1.43 m/km, RMS 5.8 mm, 100% valid
300 to 400 m: IRI 1.44 m/km, RMS 5.9 mm, 100% valid
400 to 500 m: IRI 1.42 m/km, RMS 5.7 mm, 100% valid
500 to 600 m: IRI 1.44 m/km, RMS 5.4 mm, 90% valid
  too_slow from 515.0 to 525.0 m
600 to 700 m: IRI 3.67 m/km, RMS 10.2 mm, 100% valid
  bump of 70 mm at 620.0 m
700 to 800 m: IRI 1.44 m/km, RMS 5.6 mm, 98% valid
  no_laser from 730.0 to 732.0 m
800 to 900 m: IRI 1.44 m/km, RMS 5.8 mm, 100% valid
900 to 960 m: IRI 1.41 m/km, RMS 5.6 mm, 100% valid
