band 160 to 163 MHz checks 3
goal swr 1.2
dimension x 400 from -500 to 500
point a at 0, -440, 0
point b at 0, 440, 0
point c at x, -470, 0
point d at x, 470, 0
wire rod from a to b diameter 6
wire reflector from c to d diameter 6
feed rod
