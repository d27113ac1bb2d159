cpu: 1,000 of 1,000 hours given out, 0 idle
          entitled  usage  demand  cap  guaranteed  portion  released  borrowed  rounding  allowance
north        1,000      0   3,000              600    1,000                                    1,000
  old            0      0   2,000              600      600                                      600
    ann          0      0   1,000                       540                                      540
    bob          0      0   1,000                        60                                       60
  quarks     1,000      0   1,000                       400                                      400
    cy       1,000      0   1,000                       400                                      400
