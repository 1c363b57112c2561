Exact fractions
Output = 7936/26649
A working = 7936/26649
A broken = 7936/26649
A blocked = 10777/26649
A starved = 0
Output with A improved = 4664/14683
B working = 7936/26649
B broken = 15872/26649
B blocked = 37/1269
B starved = 688/8883
Output with B improved = 2560/6281
C working = 7936/26649
C broken = 1984/26649
C blocked = 0
C starved = 16729/26649
Output with C improved = 7936/26649
1+0 output = 7936/26649
1+0 mean blocked = 11554/79947
1+0 mean starved = 18793/79947
0+1 output = 7205/25948
0+1 mean blocked = 2887/19461
0+1 mean starved = 2181/7984
0+0 output = 80/293
0+0 mean blocked = 46/293
0+0 mean starved = 241/879
