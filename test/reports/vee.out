CUTTING LIST (mm)
Wire     Length  Diameter  Segments  From                      To
west    428.318         2         4  left (84.0, -435.0, 0.0)  a (0.0, -15.0, 0.0)
middle     30.0         2         1  a (0.0, -15.0, 0.0)       b (0.0, 15.0, 0.0)
east    428.318         2         4  b (0.0, 15.0, 0.0)        right (84.0, 435.0, 0.0)
Feed: break middle 15.0 mm from a, in segment 1.
Join at a: west, middle.
Join at b: middle, east.

RECEPTION PATTERNS AT 161.500 MHz
Horizontal (+y is at the top)          Vertical (+z is at the top)
               .  .  .                               *********
         .  .           .  .                    ******       ******
      .                       .              .***                 ***.
    .   ****** .  .  . ******   .          .**        .  .  .        **.
  .  ****   .****   ****.   ****         .**       .           .       **
   **     .     ** **     .     **.      **      .               .      **
 .**    .      . *** .      .    **.    **     .      .  .  .      .     **
.**   .                       .    *.  .*    .                       .    *.
 *           .         .           *    *           .         .           *
.*    .     .     +     .     .    *.  .*    .     .     +     .     .    *.
 *           .                     *    *           .                     *
.**   .                .      .    *.  .*    .                .      .    *.
 .**    .      . *** .      .    **.    **     .      .  .  .      .     **
   **     .     ** **     .     **.      **      .               .      **
  .  ****   .****   ****.   ****         .**       .           .       **
    .   ****** .  .  . ******   .          .**        .  .  .        **.
      .                       .              .***                 ***.
         .  .           .  .                    ******       ******
               .  .  .                               *********
Forward (+x) is to the right. The outer ring is 3 dBi, and rings are 10 dB apart.

Degrees  Left dBi  Right dBi  Up dBi  Down dBi
      0      2.10       2.10    2.10      2.10
     15      1.68       1.68    2.10      2.10
     30      0.39       0.39    2.11      2.11
     45     -1.82      -1.82    2.11      2.11
     60     -5.21      -5.21    2.11      2.11
     75    -10.70     -10.70    2.11      2.11
     90    -18.13     -18.13    2.11      2.11
    105    -10.57     -10.57    2.10      2.10
    120     -5.16      -5.16    2.09      2.09
    135     -1.81      -1.81    2.09      2.09
    150      0.38       0.38    2.08      2.08
    165      1.65       1.65    2.07      2.07
    180      2.07       2.07    2.07      2.07

MISMATCH TO 75 OHM CABLE
    MHz    Impedance   SWR  Loss dB  Forward dBi  Back dBi
160.000  67.8 - j9.6  1.19     0.03         2.10      2.06
161.500  69.7 - j0.1  1.08     0.01         2.10      2.07
163.000  71.7 + j9.3  1.15     0.02         2.11      2.08
Worst SWR: 1.19 at 160.000 MHz, which meets the goal of 1.5.
Least forward gain, after the loss: 2.06 dBi at 160.000 MHz.
