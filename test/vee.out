CUTTING LIST (mm)
Wire     Length  Diameter  Segments  From                      To
west    428.318         2         4  left (84.0, -435.0, 0.0)  a (0.0, -15.0, 0.0)
middle     30.0         2         1  a (0.0, -15.0, 0.0)       b (0.0, 15.0, 0.0)
east    428.318         2         4  b (0.0, 15.0, 0.0)        right (84.0, 435.0, 0.0)
Feed: break middle 15.0 mm from a, in segment 1.
Join at a: west, middle.
Join at b: middle, east.

RECEPTION PATTERNS AT 161.500 MHz
Horizontal (+y is at the top)          Vertical (+z is at the top)
               .  .  .                               *********
         .  .           .  .                    ******       ******
      .                       .              .***                 ***.
    .   ****** .  .  . ******   .          .**        .  .  .        **.
  .  ****   .****   ****.   ****         .**       .           .       **
   **     .     ** **     .     **.      **      .               .      **
 .**    .      . *** .      .    **.    **     .      .  .  .      .     **
.**   .                       .    *.  .*    .                       .    *.
 *           .         .           *    *           .         .           *
.*    .     .     +     .     .    *.  .*    .     .     +     .     .    *.
 *           .                     *    *           .                     *
.**   .                .      .    *.  .*    .                .      .    *.
 .**    .      . *** .      .    **.    **     .      .  .  .      .     **
   **     .     ** **     .     **.      **      .               .      **
  .  ****   .****   ****.   ****         .**       .           .       **
    .   ****** .  .  . ******   .          .**        .  .  .        **.
      .                       .              .***                 ***.
         .  .           .  .                    ******       ******
               .  .  .                               *********
Forward (+x) is to the right. The outer ring is 3 dBi, and rings are 10 dB apart.

Degrees  Left dBi  Right dBi  Up dBi  Down dBi
      0      2.10       2.10    2.10      2.10
     15      1.67       1.67    2.10      2.10
     30      0.40       0.40    2.10      2.10
     45     -1.80      -1.80    2.10      2.10
     60     -5.19      -5.19    2.10      2.10
     75    -10.69     -10.69    2.10      2.10
     90    -18.21     -18.21    2.10      2.10
    105    -10.56     -10.56    2.10      2.10
    120     -5.14      -5.14    2.09      2.09
    135     -1.80      -1.80    2.08      2.08
    150      0.38       0.38    2.07      2.07
    165      1.65       1.65    2.07      2.07
    180      2.06       2.06    2.06      2.06

MISMATCH TO 75 OHM CABLE
    MHz     Impedance   SWR  Loss dB  Forward dBi  Back dBi
160.000  65.2 - j17.3  1.33     0.09         2.09      2.06
161.500   67.0 - j8.0  1.18     0.03         2.10      2.06
163.000   68.9 + j1.2  1.10     0.01         2.10      2.07
Worst SWR: 1.33 at 160.000 MHz, which meets the goal of 1.5.
Least forward gain, after the loss: 2.00 dBi at 160.000 MHz.
