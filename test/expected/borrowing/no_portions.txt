cpu: north/ice/bob gets 334 hours more than north/ice/ann, mainly because of past usage, through the hours that each could borrow.
north/ice/bob gets 667 hours of the 5,000 asked for.
north/ice/ann gets 333 hours of the 5,000 asked for.
Their branches part at north/ice, which has 1,000 hours to divide.

                 north/ice/bob  north/ice/ann  difference
by shares alone              0              0           0
borrowed                  +667           +333        +334
allowance                  667            333        +334

                      bob         ann
parent's pool       1,000       1,000
shares         1 of 2,000  1 of 2,000
entitled                1           1
usage                   0           1
weight              0.05%       0.03%
demand              5,000       5,000
portion                 0           0
borrowed              666         333
rounding                1
allowance             667         333
