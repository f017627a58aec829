# A three-element Yagi of 6 mm rod, for the remote pickup channels near 161.7 MHz.
band 160 to 163 MHz checks 3
cable 50 ohms
goal swr 1.5

dimension reflector 920 from 850 to 1000
dimension driven    880 from 800 to 950
dimension director  830 from 750 to 900
dimension behind    300 from 150 to 500
dimension ahead     300 from 150 to 500

point r1 at -behind, -reflector/2, 0
point r2 at -behind,  reflector/2, 0
point f1 at 0,       -driven/2,    0
point f2 at 0,        driven/2,    0
point d1 at ahead,   -director/2,  0
point d2 at ahead,    director/2,  0

wire reflector from r1 to r2 diameter 6
wire driven    from f1 to f2 diameter 6
wire director  from d1 to d2 diameter 6
feed driven
reject tv from 180 to 180 degrees by 10 dB at 683 MHz
