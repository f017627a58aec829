CUTTING LIST (mm)
Wire    Length  Diameter  Segments  From                      To
west     428.3         2         4  left (84.0, -435.0, 0.0)  a (0.0, -15.0, 0.0)
middle    30.0         2         1  a (0.0, -15.0, 0.0)       b (0.0, 15.0, 0.0)
east     428.3         2         4  b (0.0, 15.0, 0.0)        right (84.0, 435.0, 0.0)
Feed: break middle 15.0 mm from a, in segment 1.
Join at a: west, middle.
Join at b: middle, east.

MISMATCH TO 75 OHM CABLE
    MHz     Impedance   SWR  Loss dB  Forward dBi  Back dBi
160.000  65.2 - j17.3  1.33     0.09         2.09      2.06
161.500   67.0 - j8.0  1.17     0.03         2.10      2.06
163.000   68.9 + j1.2  1.09     0.01         2.10      2.07
Worst SWR: 1.33 at 160.000 MHz, which meets the goal of 1.5.
Least forward gain, after the loss: 2.00 dBi at 160.000 MHz.
