CUTTING LIST (mm)
Wire       Length  Diameter  Segments  From                    To
rod         880.0         6         7  a (0.0, -440.0, 0.0)    b (0.0, 440.0, 0.0)
reflector   940.0         6         6  c (-300.0, 470.0, 0.0)  d (-300.0, -470.0, 0.0)
Feed: break rod 314.286 mm from a, in segment 3.

CURRENTS AT 161.500 MHz, FOR 1 VOLT AT THE FEED
Wire       Segment      mA  Phase
rod              1   3.637  -37.4
rod              2   8.645  -36.2
rod              3  11.918  -36.1  feed
rod              4  13.422  -38.2
rod              5  12.642  -40.4
rod              6   9.330  -41.6
rod              7   3.900  -42.3
reflector        1   2.458  -87.0
reflector        2   5.941  -86.6
reflector        3   7.896  -86.2
reflector        4   7.878  -86.3
reflector        5   5.906  -86.6
reflector        6   2.439  -87.1

RECEPTION PATTERNS AT 161.500 MHz
Horizontal (+y is at the top)          Vertical (+z is at the top)
               .  .  .                                .  .  .
         .  .           .  .                    .  .           .  .
      .                       .              .        ************** .
    .          .  .  .          .          .        ***  .  .      ****.
  .         .         **********         .        ***          .      ***
          .         **    .    ***.              **              .      **
 .      . ********.**.      .    **.    .      .**    .  .  .      .     **
.     . **       ***          .   **.  .     . *                     .    *.
       **    .    *    .           *          **    .         .           *
.     .*    .     +     .     .    *.  .     .*    .     +     .     .    *.
       **    .   **                *          **    .                     *
.     . ***     ****   .      .   **.  .     . *              .      .    *.
 .      . ******* .**.      .    **.    .      .**    .  .  .      .     **
          .         ***   .    ***.              **              .      **
  .         .         *********          .        ***          .      ***
    .          .  .  .          .          .        ***  .  .      ****.
      .                       .              .        ************** .
         .  .           .  .                    .  .           .  .
               .  .  .                                .  .  .
Forward (+x) is to the right. The outer ring is 7 dBi, and rings are 10 dB apart.

Degrees  Left dBi  Right dBi  Up dBi  Down dBi
      0      6.01       6.01    6.01      6.01
     15      5.52       5.42    5.91      5.91
     30      3.91       3.70    5.57      5.57
     45      1.09       0.76    4.97      4.97
     60     -3.30      -3.76    4.04      4.04
     75    -10.64     -11.25    2.73      2.73
     90      null       null    0.96      0.96
    105    -14.29     -15.23   -1.21     -1.21
    120    -10.31     -11.37   -3.47     -3.47
    135     -8.37      -9.30   -5.01     -5.01
    150     -6.61      -7.17   -5.24     -5.24
    165     -5.15      -5.38   -4.85     -4.85
    180     -4.64      -4.64   -4.64     -4.64

MISMATCH TO 75 OHM CABLE
    MHz     Impedance   SWR  Loss dB  Forward dBi  Back dBi
160.000  62.1 + j39.5  1.83     0.39         6.18     -4.58
161.500  67.8 + j49.4  1.99     0.50         6.01     -4.64
163.000  73.4 + j59.0  2.18     0.64         5.86     -4.53
Worst SWR: 2.18 at 163.000 MHz, which misses the goal of 1.5.
Least forward gain, after the loss: 5.23 dBi at 163.000 MHz.
