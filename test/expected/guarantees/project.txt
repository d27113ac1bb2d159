cpu: 2,000 of 2,000 hours given out, 0 idle
          entitled  usage  demand  cap  guaranteed  portion  released  borrowed  rounding  allowance
north        1,000    500   2,800              700    1,000                                    1,000
  storms       250    500   1,000              700      700                                      700
    ann        125    500     900                       116                 484                  600
    bob        125      0     100                       583       483                            100
  quarks       250      0     900                       100                                      100
    cy         250      0     900                       100                                      100
  stars        500      0     900                       200                                      200
    di         500      0     900                       200                                      200
south        1,000    500   5,000                     1,000                                    1,000
  genes      1,000    500   5,000                     1,000                                    1,000
    eve      1,000    500   5,000                     1,000                                    1,000
