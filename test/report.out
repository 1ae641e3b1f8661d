WHAT PRIVACY NOISE COSTS
Population: 127. Towns: 3. Runs of each setting: 50. Seed: 1.

NOISE, in people
             faint  even  top
total        0.003     3    2
region       0.003     3  2.5
town         0.003     3   10
overall      0.001     1    1
at least 1?     NO   yes  yes

BIAS BY TOWN SIZE, in people that the repair adds to the average town
true size   towns  faint   even    top
0               1   0.00  +1.22  +3.66
1 to 9          1   0.00  +0.06  -0.02
100 to 999      1   0.00  -0.72  -3.66

MOST INFLATED TOWNS, in people added
town           true size  faint   even    top
North / Weir           0   0.00  +1.22  +3.66
South / Holme          7   0.00  +0.06  -0.02

FUNDING THRESHOLDS WRONGLY CROSSED, in towns per run
                   faint   even    top
funded from 7
  wrongly funded    0.00   0.04   0.24
  wrongly refused   0.00   0.44   0.32
  % of all towns    0.00  16.00  18.67

ACCURACY TARGETS, where * is a miss
                           at most  faint   even     top
average error, town              4   0.00   2.08    3.30
bias, worst town size            2   0.00   1.22  * 3.66
% wrong, worst threshold        20   0.00  16.00   18.67
worst, as % of its target               0     80     183

RECOMMENDED: even
It meets every target.
Ruled out: faint has less noise than the minimum of 1.
