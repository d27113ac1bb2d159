cpu: 1,000 of 1,000 hours given out, 0 idle
           entitled  usage  demand  cap  portion  released  borrowed  rounding  allowance
north         1,000    500   2,000         1,000                                    1,000
  climate     1,000    500   2,000         1,000                                    1,000
    ann         500      0   1,000           666                             1        667
    bob         500    500   1,000           333                                      333
    left1         0      0       0             0                                        0
    left2         0      0       0             0                                        0
    left3         0      0       0             0                                        0
    left4         0      0       0             0                                        0
    left5         0      0       0             0                                        0
    left6         0      0       0             0                                        0
    left7         0      0       0             0                                        0
    left8         0      0       0             0                                        0
