band 160 to 163 MHz checks 3
cable 75 ohms
dimension arm 420 from 300 to 500
point left at 0.2 * arm, -15 - arm, 0
point a at 0, -15, 0
point b at 0, 15, 0
point right at 0.2 * arm, 15 + arm, 0
wire west from left to a diameter 2 segments 4
wire middle from a to b diameter 2 segments 1
wire east from b to right diameter 2 segments 4
feed middle
