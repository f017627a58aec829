band 160 to 163 MHz checks 3
cable 75 ohms
dimension span 820 from 800 to 900
point left at 0, span/2, 0
point right at 0, -span/2, 0
point foot at 0, 465, -150
point head at 0, 465, 150
wire rod from left to right diameter 6
wire mast from foot to head diameter 20
feed rod
