cpu: 1,000,000,000,000 of 1,000,000,000,000 hours given out, 0 idle
                  entitled            usage             demand  cap            portion  released  borrowed  rounding          allowance
north    1,000,000,000,000  500,000,000,000  2,000,000,000,000       1,000,000,000,000                                1,000,000,000,000
  ice    1,000,000,000,000  500,000,000,000  2,000,000,000,000       1,000,000,000,000                                1,000,000,000,000
    ann    500,000,000,000  500,000,000,000  1,000,000,000,000         333,333,333,333                                  333,333,333,333
    bob    500,000,000,000                0  1,000,000,000,000         666,666,666,666                             1    666,666,666,667
