cpu: 1,000 of 1,000 hours given out, 0 idle
           entitled  usage  demand  cap  portion  released  borrowed  rounding  allowance
north           500    375   3,000           363                 437                  800
  climate       375    375   2,000           480                                      480
    ann         188    375   1,000           119                             1        120
    bob         188      0   1,000           360                                      360
  quarks        125      0   1,000           320                                      320
    cy          125      0   1,000           320                                      320
south           500      0     200           636       436                            200
  genes         500      0     200           636       436                            200
    di          500      0     200           636       436                            200

gpu: 1,000 of 1,000 hours given out, 0 idle
           entitled  usage  demand  cap  portion  released  borrowed  rounding  allowance
north             0    375   3,000             0                 800                  800
  climate         0    375   2,000           600                                      600
    ann           0    375   1,000           300                                      300
    bob           0      0   1,000           300                                      300
  quarks          0      0   1,000           200                                      200
    cy            0      0   1,000           200                                      200
south         1,000      0     200         1,000       800                            200
  genes       1,000      0     200         1,000       800                            200
    di        1,000      0     200         1,000       800                            200
