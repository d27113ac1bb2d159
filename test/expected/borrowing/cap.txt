cpu: north/air/cy gets 400 hours more than north/ice/ann, mainly because of a cap, through the hours that each could borrow.
north/air/cy gets 500 hours of the 5,000 asked for.
north/ice/ann gets 100 hours of the 5,000 asked for, and north/ice is at its cap.
Their branches part at north, which has 1,200 hours to divide.

                 north/air/cy  north/ice/ann  difference
by shares alone           100            100           0
borrowed                 +400              0        +400
allowance                 500            100        +400

                  air      cy     ice     ann
parent's pool   1,200   1,000   1,200     200
shares         1 of 6  1 of 2  1 of 6  1 of 2
entitled          200     100     200     100
usage               0       0       0       0
weight         16.67%  50.00%  16.67%  50.00%
demand         10,000   5,000  10,000   5,000
cap                               200
portion           200     500     200     100
borrowed          800
allowance       1,000     500     200     100
