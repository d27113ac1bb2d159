cpu: 120,000 of 120,000 hours given out, 0 idle
           entitled   usage   demand     cap  portion  released  borrowed  rounding  allowance
north        80,000  48,000  144,000           66,666                             1     66,667
  climate    60,000  48,000   94,000           41,666                             1     41,667
    ann      30,000  44,000   90,000           13,117              24,550               37,667
    bob      30,000   4,000    4,000           28,549    24,549                          4,000
  quarks     20,000       0   50,000           25,000                                   25,000
    cy       20,000       0   50,000           25,000                                   25,000
south        40,000       0   95,000           53,333                                   53,333
  genomes    20,000       0   90,000           26,666              21,667               48,333
    di       13,333       0   60,000           32,222               6,111               38,333
    eve       6,667       0   30,000  10,000   16,111     6,111                         10,000
  stars      20,000       0    5,000           26,666    21,666                          5,000
    fay      20,000       0    5,000           26,666    21,666                          5,000

gpu: 4,700 of 6,000 hours given out, 1,300 idle
           entitled  usage  demand    cap  portion  released  borrowed  rounding  allowance
north         2,000      0   4,500           2,160       660                          1,500
  climate     1,500      0     500           1,620     1,120                            500
    ann         750      0     500             810       310                            500
    bob         750      0       0             810       810                              0
  quarks        500      0   4,000  1,000      540                 460                1,000
    cy          500      0   4,000           1,000                                    1,000
south         4,000    500   3,200           3,839       639                          3,200
  genomes     2,000      0   3,000           2,132                 868                3,000
    di        1,333      0   3,000           2,000               1,000                3,000
    eve         667      0       0           1,000     1,000                              0
  stars       2,000    500     200           1,706     1,506                            200
    fay       2,000    500     200           1,706     1,506                            200
