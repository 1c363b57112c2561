Best placement: Cutting [1] Assembly [1] Finishing
Output: 0.572287 carts a period
Today's placement: 1+0, 0.532227 carts a period
Gain from moving: +0.040060 carts a period
Best repair improvement: Finishing, +0.010893 carts a period
Best speed improvement: Assembly, +0.037971 carts a period
Bottleneck: Assembly, 0.666667 carts a period on its own

Each station's time, with the best placement
Station    Working  Broken  Blocked  Starved
Cutting     57.23%  11.45%   31.33%    0.00%
Assembly    85.84%   0.00%   10.00%    4.16%
Finishing   57.23%  22.89%    0.00%   19.88%

If one station's repairs took 10.00% less time, with the best placement
Station    Restart  Improved    Output       Gain
Cutting     50.00%    55.56%  0.576803  +0.004516
Assembly   100.00%   100.00%  0.572287  +0.000000
Finishing   50.00%    55.56%  0.583179  +0.010893

If one station's carts took 10.00% less time, with the best placement
Station      Speed  Improved    Output       Gain
Cutting    100.00%   100.00%  0.572287  +0.000000
Assembly    66.67%    74.07%  0.610258  +0.037971
Finishing  100.00%   100.00%  0.572287  +0.000000

Every placement of 2 spaces, best first
Spaces    Output  Mean blocked  Mean starved
1+1     0.572287        13.77%         8.01%
0+2     0.569315        12.39%         9.80%
2+0     0.541617        17.38%         8.60%

The best placement of each number of spaces, from none to 2
Spaces    Output  Mean blocked  Mean starved
0+0     0.510046        18.04%        12.25%
0+1     0.549468        14.28%        10.62%
1+1     0.572287        13.77%         8.01%

Exact fractions
Output = 7414185627120090/12955367367520663
Today's output = 245592550/461443641
Bottleneck output = 2/3
Cutting working = 7414185627120090/12955367367520663
Cutting broken = 1482837125424018/12955367367520663
Cutting blocked = 4058344614976555/12955367367520663
Cutting starved = 0
Output with Cutting improved = 971444834516300452510/1684187615574875543117
Output with Cutting faster = 7414185627120090/12955367367520663
Assembly working = 11121278440680135/12955367367520663
Assembly broken = 0
Assembly blocked = 1295322655822080/12955367367520663
Assembly starved = 538766271018448/12955367367520663
Output with Assembly improved = 7414185627120090/12955367367520663
Output with Assembly faster = 1030073803799756873130660/1687933035086561042479991
Finishing working = 7414185627120090/12955367367520663
Finishing broken = 2965674250848036/12955367367520663
Finishing blocked = 0
Finishing starved = 2575507489552537/12955367367520663
Output with Finishing improved = 26079142666979884656190/44718905951706816441469
Output with Finishing faster = 7414185627120090/12955367367520663
1+1 output = 7414185627120090/12955367367520663
1+1 mean blocked = 5353667270798635/38866102102561989
1+1 mean starved = 3114273760570985/38866102102561989
0+2 output = 98791162950/173526450497
0+2 mean blocked = 64510174957/520579351491
0+2 mean starved = 51025408439/520579351491
2+0 output = 34263836136050/63262086987611
2+0 mean blocked = 32985510467887/189786260962833
2+0 mean starved = 16319022337141/189786260962833
0+0 output = 330/647
0+0 mean blocked = 1751/9705
0+0 mean starved = 1189/9705
0+1 output = 2403350/4373961
0+1 mean blocked = 1874341/13121883
0+1 mean starved = 1393807/13121883
