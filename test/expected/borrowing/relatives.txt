cpu: north/ice/ann gets 401 hours less than north/air/cy, mainly because of hours borrowed from relatives.
north/ice/ann gets 200 hours of the 5,000 asked for.
north/air/cy gets 601 hours of the 5,000 asked for.
Their branches part at north, which has 1,200 hours to divide.

                 north/ice/ann  north/air/cy  difference
by shares alone            100           200        -100
borrowed                  +100          +401        -301
allowance                  200           601        -401

                  ice     ann     air      cy
parent's pool   1,200     400   1,200     800
shares         1 of 6  1 of 2  2 of 6  1 of 2
entitled          200     100     400     200
usage               0       0       0       0
weight         16.67%  50.00%  33.33%  50.00%
demand         10,000   5,000   5,199   5,000
portion           200     200     400     400
borrowed          200             400     201
allowance         400     200     800     601
