gpu: north/quarks/cy gets 800 hours more than south/stars/fay, mainly because of how much each asked for.
north/quarks/cy gets 1,000 hours of the 4,000 asked for, and north/quarks is at its cap.
south/stars/fay gets 200 hours, which is all that was asked for.
Their branches part at the top of the tree, which has 6,000 hours to divide.

                 north/quarks/cy  south/stars/fay  difference
by shares alone              500            2,000      -1,500
past usage                   +40             -294        +334
not asked for                  0           -1,506      +1,506
borrowed                    +460                0        +460
allowance                  1,000              200        +800

                north  quarks       cy   south   stars      fay
parent's pool   6,000   2,160    1,000   6,000   3,839    1,706
shares         2 of 6  1 of 4   1 of 1  4 of 6  1 of 2   1 of 1
entitled        2,000     500      500   4,000   2,000    2,000
usage               0       0        0     500     500      500
weight         36.00%  25.00%  100.00%  64.00%  44.44%  100.00%
demand          4,500   4,000    4,000   3,200     200      200
cap                     1,000
portion         2,160     540    1,000   3,839   1,706    1,706
released          660                      639   1,506    1,506
borrowed                  460
allowance       1,500   1,000    1,000   3,200     200      200
