Best placement: Cutting [2] Sanding [3] Assembly [1] Finishing
Output: 0.745637 carts a period
Best repair improvement: Sanding, +0.013668 carts a period

Each station's time, with the best placement
Station    Working  Broken  Blocked  Starved
Cutting     74.56%   5.97%   19.47%    0.00%
Sanding     74.56%  18.64%    3.23%    3.57%
Assembly    74.56%   1.49%    5.62%   18.33%
Finishing   74.56%   7.46%    0.00%   17.98%

If one station's repairs took 10.00% less time, with the best placement
Station    Restart  Improved    Output       Gain
Cutting     25.00%    27.78%  0.749455  +0.003819
Sanding     20.00%    22.22%  0.759305  +0.013668
Assembly    50.00%    55.56%  0.746333  +0.000696
Finishing   30.00%    33.33%  0.749739  +0.004103

Every placement of 6 spaces, best first
Spaces    Output  Mean blocked  Mean starved
2+3+1   0.745637         7.08%         9.97%
2+2+2   0.745265         6.79%        10.30%
2+4+0   0.745149         7.50%         9.60%
3+2+1   0.744657         7.32%         9.84%
3+3+0   0.744408         7.73%         9.45%
2+1+3   0.743876         6.62%        10.62%
1+4+1   0.743806         6.94%        10.31%
1+3+2   0.743736         6.64%        10.62%
3+1+2   0.743655         7.06%        10.21%
1+5+0   0.743241         7.37%         9.95%
1+2+3   0.743059         6.44%        10.89%
1+1+4   0.741404         6.34%        11.18%
4+2+0   0.740958         8.08%         9.49%
3+0+3   0.740822         6.98%        10.61%
4+1+1   0.740664         7.69%         9.91%
2+0+4   0.740657         6.61%        10.99%
0+4+2   0.739030         6.61%        11.18%
0+5+1   0.738965         6.91%        10.88%
0+3+3   0.738707         6.39%        11.43%
0+6+0   0.738416         7.33%        10.52%
4+0+2   0.738355         7.50%        10.36%
1+0+5   0.737842         6.39%        11.52%
0+2+4   0.737836         6.24%        11.67%
0+1+5   0.735942         6.20%        11.93%
5+1+0   0.734375         8.58%         9.73%
5+0+1   0.732922         8.24%        10.22%
0+0+6   0.732003         6.30%        12.26%
6+0+0   0.723694         9.28%        10.21%

The best placement of each number of spaces, from none to 6
Spaces    Output  Mean blocked  Mean starved
0+0+0   0.693814         9.89%        12.93%
0+1+0   0.707635         9.10%        12.18%
0+2+0   0.717559         8.53%        11.64%
1+2+0   0.725961         8.37%        10.87%
1+2+1   0.733389         7.53%        10.88%
2+2+1   0.739755         7.41%        10.29%
2+3+1   0.745637         7.08%         9.97%
