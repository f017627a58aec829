TRIMMING
                          Before  After
span (mm)                    820  874.3
Worst SWR                   2.31   1.16
Least forward gain (dBi)    1.34   2.12

CUTTING LIST (mm)
Wire  Length  Diameter  Segments  From                       To
rod    874.3         6        21  left (0.0, 437.15, 0.0)    right (0.0, -437.15, 0.0)
mast   300.0        20         7  foot (0.0, 465.0, -150.0)  head (0.0, 465.0, 150.0)
Feed: break rod 437.15 mm from left, in segment 11.

RECEPTION PATTERNS AT 161.500 MHz
Horizontal (+y is at the top)          Vertical (+z is at the top)
               .  .  .                               *********
         .  .           .  .                    ******       ******
      .                       .              .***                 ***.
    .   *****  .  .  .  *****   .          ***        .  .  .        ***
  .  ****   .***     ***.   ****         .**       .           .       **
   **     .     ** **     .     **.      **      .               .      **
 .**    .      . *.* .      .    **.    **     .      .  .  .      .     **
.*    .           *           .    *.  .*    .                       .    *.
 *           .    *    .           *    *           .         .           *
.*    .     .     +     .     .    *.  .*    .     .     +     .     .    *.
 *           .    *                *    *           .                     *
.*    .           *    .      .    *.  .*    .                .      .    *.
 .**    .      . *.* .      .    **.    **     .      .  .  .      .     **
   **     .     ** **     .     **.      **      .               .      **
  .  ****   .***     ***.   ****         .**       .           .       **
    .   *****  .  .  .  *****   .          ***        .  .  .        ***
      .                       .              .***                 ***.
         .  .           .  .                    ******       ******
               .  .  .                               *********
Forward (+x) is to the right. The outer ring is 3 dBi, and rings are 10 dB apart.

Degrees  Left dBi  Right dBi  Up dBi  Down dBi
      0      2.13       2.13    2.13      2.13
     15      1.70       1.70    2.13      2.13
     30      0.39       0.39    2.13      2.13
     45     -1.87      -1.87    2.13      2.13
     60     -5.39      -5.39    2.13      2.13
     75    -11.48     -11.49    2.13      2.13
     90      null       null    2.13      2.13
    105    -11.48     -11.49    2.13      2.13
    120     -5.39      -5.39    2.13      2.13
    135     -1.87      -1.87    2.13      2.13
    150      0.39       0.39    2.13      2.13
    165      1.70       1.70    2.13      2.13
    180      2.13       2.13    2.13      2.13

MISMATCH TO 75 OHM CABLE
    MHz     Impedance   SWR  Loss dB  Forward dBi  Back dBi
160.000   70.6 - j4.2  1.09     0.01         2.13      2.13
161.500   72.6 + j3.4  1.06     0.00         2.13      2.13
163.000  74.7 + j10.9  1.16     0.02         2.14      2.14
Worst SWR: 1.16 at 163.000 MHz, which meets the goal of 1.5.
Least forward gain, after the loss: 2.12 dBi at 163.000 MHz.
Caution: wire rod is on or near the thicker wire mast. These figures leave out a boom's effect, so a goal that they meet may be missed.
