band 160 to 163 MHz checks 3
cable 75 ohms
point a at 0, -440, 0
point b at 0, 440, 0
point c at -300, 470, 0
point d at -300, -470, 0
wire rod from a to b diameter 6 segments 7
wire reflector from c to d diameter 6 segments 6
feed rod segment 3
