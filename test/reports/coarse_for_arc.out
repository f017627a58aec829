TRIMMING
                          Before  After
reflector (mm)               920    920
driven (mm)                  880  899.9
director (mm)                830    830
behind (mm)                  300    450
ahead (mm)                   300  213.5
Worst SWR                   3.59   2.16
Least forward gain (dBi)    7.09   7.37
Rejection of tv (dB)        28.0   27.3

CUTTING LIST (mm)
Wire       Length  Diameter  Segments  From                      To
reflector   920.0         6        21  r1 (-450.0, -460.0, 0.0)  r2 (-450.0, 460.0, 0.0)
driven      899.9         6        21  f1 (0.0, -449.95, 0.0)    f2 (0.0, 449.95, 0.0)
director    830.0         6        19  d1 (213.5, -415.0, 0.0)   d2 (213.5, 415.0, 0.0)
Feed: break driven 449.95 mm from f1, in segment 11.

RECEPTION PATTERNS AT 161.500 MHz
Horizontal (+y is at the top)          Vertical (+z is at the top)
               .  .  .                                .  .  .
         .  .           .  .                    .  .           .  .
      .                       .              .             ********  .
    .          .  .  .          .          .          . ****.     *****.
  .         .          *********         .         .   **      .      ***
          .         ***   .    ***.              .    *          .      **
 .      .      .  .**.      .    ***    .      .      *  .  .      .     **
.     .            *          .    *.  .     .        *              .    **
             .   ***   .           **               . ***     .            *
.     .     .    *+     .     .     *  .     .     .    *+     .     .     *
             .   ***               **               . ***                  *
.     .            *   .      .    *.  .     .        *       .      .    **
 .      .      .  .**.      .    ***    .      .      *  .  .      .     **
          .         ***   .    ***.              .    *          .      **
  .         .          *********         .         .   **      .      ***
    .          .  .  .          .          .          . ****.     *****.
      .                       .              .             ********  .
         .  .           .  .                    .  .           .  .
               .  .  .                                .  .  .
Forward (+x) is to the right. The outer ring is 8 dBi, and rings are 10 dB apart.

Degrees  Left dBi  Right dBi  Up dBi  Down dBi
      0      7.74       7.74    7.74      7.74
     15      7.10       7.10    7.54      7.54
     30      5.15       5.15    6.90      6.90
     45      1.71       1.71    5.74      5.74
     60     -3.64      -3.64    3.94      3.94
     75    -12.35     -12.35    1.37      1.37
     90      null       null   -2.03     -2.03
    105    -19.87     -19.87   -6.13     -6.13
    120    -18.08     -18.08  -10.61    -10.61
    135    -19.28     -19.28  -15.61    -15.61
    150    -23.73     -23.73  -22.82    -22.82
    165    -30.11     -30.11  -30.69    -30.69
    180    -28.02     -28.02  -28.02    -28.02

REJECTION, AIMED AT 0 DEGREES
tv: 27.3 dB at 180 degrees and 683.000 MHz, which meets the goal of 10.

MISMATCH TO 50 OHM CABLE
    MHz     Impedance   SWR  Loss dB  Forward dBi  Back dBi
160.000   35.1 - j5.5  1.46     0.15         7.54    -19.84
161.500   30.3 + j3.4  1.67     0.28         7.74    -28.02
163.000  25.4 + j13.7  2.16     0.63         7.99    -14.43
Worst SWR: 2.16 at 163.000 MHz, which misses the goal of 1.5.
Least forward gain, after the loss: 7.37 dBi at 163.000 MHz.
