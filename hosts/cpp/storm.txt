hour  ice (mm) by span  uneven pull      swing   clearance
   0    0  0  0  0  0          0 N    0.5 deg     11.30 m  safe
   1    0  0  0  0  0          0 N    0.5 deg     11.30 m  safe
   2    3  3  3  3  3          0 N    5.2 deg     11.14 m  safe
   3    7  7  7  7  7          0 N    5.2 deg     10.78 m  safe
   4   10 10 10 10 10          0 N    5.2 deg     10.40 m  safe
   5   14 14 14 14 14          0 N    5.0 deg     10.00 m  safe
   6   17 17 17 17 17          0 N    4.8 deg      9.60 m  safe
   7   21 21 21 21 21          0 N    4.6 deg      9.08 m  safe
   8   24 24 24 24 24          0 N    4.4 deg      8.39 m  safe
   9   28 28 28 28 28          0 N    4.2 deg      7.71 m  TOO LOW
      Worst shedding before the thaw: OVERLOADED (shedding 0, 1, 2)
        At 450 m the wire could sink to 2.21 m (shedding 0, 2, 3, 4)
        Pylon 1, rated for 5000 N, could be pulled with 5679 N (shedding 1, 2, 3, 4)
        Pylon 2, rated for 5000 N, could be pulled with 5995 N (shedding 2, 3, 4)
        Pylon 3, rated for 5000 N, could be pulled with 5995 N (shedding 0, 1, 2)
        Pylon 4, rated for 5000 N, could be pulled with 5679 N (shedding 0, 1, 2, 3)
  10   28 28 26 28 28        258 N    1.2 deg      7.54 m  TOO LOW (7.63 m under lost ice)
  11   28 28 24 28 28        475 N    1.8 deg      7.45 m  TOO LOW (7.54 m under lost ice)
  12   28 28  0 28 28       1392 N    6.8 deg      6.83 m  TOO LOW (7.45 m under lost ice)
  13   28 28  0 28 28       1392 N    6.8 deg      6.83 m  TOO LOW
  14   28 28  0 28 28       1392 N    6.8 deg      6.83 m  TOO LOW
  15   26 26  0 26 26       1244 N    6.5 deg      7.03 m  TOO LOW (6.81 m under lost ice)
  16   24 24  0 24 24       1107 N    6.1 deg      7.26 m  TOO LOW (7.03 m under lost ice)
  17    0  0  0  0  0          0 N    0.9 deg     10.08 m  TOO LOW (7.26 m under lost ice)
  18    0  0  0  0  0          0 N    0.9 deg     10.08 m  safe
  19    0  0  0  0  0          0 N    0.9 deg     10.08 m  safe
At 450 m the wire was too low from hour 9 to hour 17, down to 6.81 m.
Span 1 is left 158 mm longer for good.
