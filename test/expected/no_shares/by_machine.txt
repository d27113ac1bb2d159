cpu: 900 of 900 hours given out, 0 idle
           entitled  usage  demand  cap  portion  released  borrowed  rounding  allowance
north           300      0   1,000           300                                      300
  climate       300      0   1,000           300                                      300
    ann         300      0   1,000           300                                      300
south           600      0   1,400           600                                      600
  genes         600      0   1,400           600                                      600
    di          600      0   1,000           600                                      600
    eve           0      0     400             0                                        0

gpu: 100 of 100 hours given out, 0 idle
           entitled  usage  demand  cap  portion  released  borrowed  rounding  allowance
north             0      0      80             0                                        0
  climate         0      0      80             0                                        0
    ann           0      0      80             0                                        0
south           100      0     400           100                                      100
  genes         100      0     400           100                                      100
    di           25      0     200            25                                       25
    eve          75      0     200            75                                       75
