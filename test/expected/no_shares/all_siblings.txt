cpu: 1,200 of 1,200 hours given out, 0 idle
           entitled  usage  demand  cap  portion  released  borrowed  rounding  allowance
north           600    600       0           400       400                              0
  fossils         0    600       0             0                                        0
    ann           0    600       0             0                                        0
  ferns           0      0       0             0                                        0
    bob           0      0       0             0                                        0
south           600      0   5,000           800                 400                1,200
  genes         600      0   5,000         1,200                                    1,200
    di          600      0   5,000         1,200                                    1,200
