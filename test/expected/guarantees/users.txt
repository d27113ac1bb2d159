cpu: 1,000 of 1,000 hours given out, 0 idle
          entitled  usage  demand  cap  guaranteed  portion  released  borrowed  rounding  allowance
north          500      0   2,800              800      800                                      800
  storms       167      0   1,000              600      600                                      600
    ann         83      0     900              600      600                                      600
    bob         83      0     100                         0                                        0
  quarks       167      0     900              200      200                                      200
    cy         167      0     900  300         200      200                                      200
  stars        167      0     900                         0                                        0
    di         167      0     900                         0                                        0
south          500      0   5,000                       200                                      200
  genes        500      0   5,000                       200                                      200
    eve        500      0   5,000                       200                                      200
