cpu: 1,200 of 1,200 hours given out, 0 idle
         entitled  usage  demand  cap  guaranteed  portion  released  borrowed  rounding  allowance
lab         1,200      0   1,900              550    1,200                                    1,200
  wind      1,200      0   1,900              550    1,200                                    1,200
    ann       400      0     900              450      400                 150                  550
    bob       400      0     900                       400                 150                  550
    cy        400      0     100              100      400       300                            100

gpu: 90 of 90 hours given out, 0 idle
         entitled  usage  demand  cap  portion  released  borrowed  rounding  allowance
lab            90      0     180            90                                       90
  wind         90      0     180            90                                       90
    ann        30      0      90            30                  15                   45
    bob        30      0      90            30                  15                   45
    cy         30      0       0            30        30                              0
