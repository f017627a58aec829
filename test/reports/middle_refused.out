TRIMMING
                          Before  After
x (mm)                       400    500  at the end of its range
Worst SWR                   2.26   2.14
Least forward gain (dBi)   -4.96  -4.44

CUTTING LIST (mm)
Wire       Length  Diameter  Segments  From                    To
rod         880.0         6        21  a (0.0, -440.0, 0.0)    b (0.0, 440.0, 0.0)
reflector   940.0         6        21  c (500.0, -470.0, 0.0)  d (500.0, 470.0, 0.0)
Feed: break rod 440.0 mm from a, in segment 11.

RECEPTION PATTERNS AT 161.500 MHz
Horizontal (+y is at the top)          Vertical (+z is at the top)
               .  .  .                                .  .  .
         .  .           .  .                    .**********    .  .
      .                       .              .****         ***       .
    .          .  .  .          .          .***       .  .  . **       .
  .  ***********        .                .***      .           .**
   ***    .    **    ***  .       .      **      .               **      .
 .**    .      . *.***  ****.      .    **     .      .  .  .     **      .
.**   .          ***        **.     .  .*    .                      *.     .
 *           .    *    .     **         *           .         .      *
.*    .     .     +     .     *     .  .*    .     .     +     .     *     .
 *           .    *          **         *           .                *
.**   .          ***   .    **.     .  .*    .                .     *.     .
 .**    .      . *.***  ****.      .    **     .      .  .  .     **      .
   ***    .    **    ***  .       .      **      .               **      .
  .  ***********        .                .***      .           .**
    .          .  .  .          .          .***       .  .  . **       .
      .                       .              .****         ***       .
         .  .           .  .                    .**********    .  .
               .  .  .                                .  .  .
Forward (+x) is to the right. The outer ring is 6 dBi, and rings are 10 dB apart.

Degrees  Left dBi  Right dBi  Up dBi  Down dBi
      0     -3.92      -3.92   -3.92     -3.92
     15     -4.60      -4.60   -4.18     -4.18
     30     -6.39      -6.39   -4.70     -4.70
     45     -8.39      -8.39   -4.49     -4.49
     60    -10.19     -10.19   -2.76     -2.76
     75    -13.95     -13.95   -0.35     -0.35
     90      null       null    1.75      1.75
    105    -10.42     -10.42    3.28      3.28
    120     -3.35      -3.35    4.24      4.24
    135      0.71       0.71    4.77      4.77
    150      3.23       3.23    5.00      5.00
    165      4.63       4.63    5.07      5.07
    180      5.08       5.08    5.08      5.08

MISMATCH TO 50 OHM CABLE
    MHz     Impedance   SWR  Loss dB  Forward dBi  Back dBi
160.000  84.9 + j20.2  1.84     0.40        -3.90      5.26
161.500  88.4 + j26.0  1.99     0.50        -3.92      5.08
163.000  91.6 + j31.9  2.14     0.61        -3.83      4.92
Worst SWR: 2.14 at 163.000 MHz, which misses the goal of 1.2.
Least forward gain, after the loss: -4.44 dBi at 163.000 MHz.
