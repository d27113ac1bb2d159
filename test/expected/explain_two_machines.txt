cpu: north gets 300 hours more than south, mainly because of shares.
north gets 600 hours of the 1,000 asked for.
south gets 300 hours of the 1,000 asked for.
Their branches part at the top of the tree, which has 900 hours to divide.

                 north  south  difference
by shares alone    600    300        +300
allowance          600    300        +300

                north   south
parent's pool     900     900
shares         2 of 3  1 of 3
entitled          600     300
usage               0       0
weight         66.67%  33.33%
demand          1,000   1,000
portion           600     300
allowance         600     300

gpu: north gets 150 hours less than south, mainly because of a cap.
north gets 100 hours of the 800 asked for, and caps inside it hold back the rest.
south gets 250 hours, which is all that was asked for.
Their branches part at the top of the tree, which has 600 hours to divide.

                   north  south  difference
by shares alone      400    200        +200
held back by caps   -300      0        -300
borrowed               0    +50         -50
allowance            100    250        -150

                north   south
parent's pool     600     600
shares         2 of 3  1 of 3
entitled          400     200
usage               0       0
weight         66.67%  33.33%
demand            800     250
portion           400     200
released          300
borrowed                   50
allowance         100     250
