TRIMMING
                          Before  After
reflector (mm)               940  920.8
driven (mm)                  880  842.8
director (mm)                820  788.3
behind (mm)                  400    400
ahead (mm)                   300    500  at the end of its range
Worst SWR                   2.19   1.50
Least forward gain (dBi)    7.85   8.31

CUTTING LIST (mm)
Wire       Length  Diameter  Segments  From                      To
reflector   920.8         6        21  r1 (-400.0, -460.4, 0.0)  r2 (-400.0, 460.4, 0.0)
driven      842.8         6        19  f1 (0.0, -421.4, 0.0)     f2 (0.0, 421.4, 0.0)
director    788.3         6        18  d1 (500.0, -394.15, 0.0)  d2 (500.0, 394.15, 0.0)
Feed: break driven 421.4 mm from f1, in segment 10.

RECEPTION PATTERNS AT 161.500 MHz
Horizontal (+y is at the top)          Vertical (+z is at the top)
               .  .  .                                .  .  .
         .  .           .  .                    .  .           .  .
      .                       .              .                       .
    .          .  .  .          .          .          .  .  ********** .
  .         .           *******          .         .      ***  .     ***
          .          **** .   ****.              .       **      .     ***
 .      .      .  . **      .    **.    .      .    ******  .      .     **
.     .  *******   **         .    *.  .     . ******                .    *.
       ***   .  ****   .           **         **    .         .           **
.     .*    .     +     .     .     *  .     .*    .     +     .     .     *
       ***   .  ****               **         **    .                     **
.     .  *******   **  .      .    *.  .     . ******         .      .    *.
 .      .      .  . **      .    **.    .      .    ******  .      .     **
          .          **** .   ****.              .       **      .     ***
  .         .           *******          .         .      ***  .     ***
    .          .  .  .          .          .          .  .  ********** .
      .                       .              .                       .
         .  .           .  .                    .  .           .  .
               .  .  .                                .  .  .
Forward (+x) is to the right. The outer ring is 9 dBi, and rings are 10 dB apart.

Degrees  Left dBi  Right dBi  Up dBi  Down dBi
      0      8.51       8.51    8.51      8.51
     15      7.84       7.84    8.26      8.26
     30      5.71       5.71    7.42      7.42
     45      1.83       1.83    5.77      5.77
     60     -4.49      -4.49    2.93      2.93
     75    -15.18     -15.18   -1.68     -1.68
     90      null       null   -8.27     -8.27
    105    -24.96     -24.96  -11.32    -11.32
    120    -17.73     -17.73  -10.63    -10.63
    135    -12.75     -12.75   -9.22     -9.22
    150     -7.64      -7.64   -6.09     -6.09
    165     -4.15      -4.15   -3.76     -3.76
    180     -2.98      -2.98   -2.98     -2.98

MISMATCH TO 50 OHM CABLE
    MHz     Impedance   SWR  Loss dB  Forward dBi  Back dBi
160.000   34.8 - j7.6  1.50     0.18         8.48     -3.79
161.500   36.3 + j2.4  1.39     0.11         8.51     -2.98
163.000  37.8 + j12.8  1.50     0.18         8.53     -1.95
Worst SWR: 1.50 at 160.000 MHz, which meets the goal of 1.5.
Least forward gain, after the loss: 8.31 dBi at 160.000 MHz.
