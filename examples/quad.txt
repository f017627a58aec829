# A two-element quad of 2 mm wire, for the remote pickup channels from 450 to 456 MHz. Each element
# is a closed square. The feed is in an upright side, so it hears vertical polarization.
band 450 to 456 MHz checks 5
cable 75 ohms
goal swr 1.3

dimension driven    170 from 150 to 200
dimension reflector 185 from 160 to 220
dimension spacing   130 from 40 to 200

point f1 at 0, -driven/2, -driven/2
point f2 at 0,  driven/2, -driven/2
point f3 at 0,  driven/2,  driven/2
point f4 at 0, -driven/2,  driven/2
wire driven_bottom from f1 to f2 diameter 2
wire driven_left   from f2 to f3 diameter 2
wire driven_top    from f3 to f4 diameter 2
wire driven_right  from f4 to f1 diameter 2
feed driven_left

point r1 at -spacing, -reflector/2, -reflector/2
point r2 at -spacing,  reflector/2, -reflector/2
point r3 at -spacing,  reflector/2,  reflector/2
point r4 at -spacing, -reflector/2,  reflector/2
wire reflector_bottom from r1 to r2 diameter 2
wire reflector_left   from r2 to r3 diameter 2
wire reflector_top    from r3 to r4 diameter 2
wire reflector_right  from r4 to r1 diameter 2
