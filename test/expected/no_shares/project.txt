cpu: 3,000 of 3,000 hours given out, 0 idle
           entitled  usage  demand  cap  portion  released  borrowed  rounding  allowance
north         1,500  1,500   3,800         1,000                                    1,000
  fossils         0  1,500     500             0                                        0
    ann           0  1,500     500             0                                        0
  quarks        375      0   3,000           250                 450                  700
    bob         375      0   3,000           700                                      700
  stars       1,125      0     300           750       450                            300
    cy        1,125      0     300           750       450                            300
south         1,500      0   5,000         2,000                                    2,000
  genes       1,500      0   5,000         2,000                                    2,000
    di        1,500      0   5,000         2,000                                    2,000
