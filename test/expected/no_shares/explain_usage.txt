cpu: north/fossils gets 500 hours less than north/quarks, mainly because of shares.
north/fossils gets 0 hours of the 500 asked for.
north/quarks gets 500 hours of the 2,000 asked for.
Their branches part at north, which has 1,000 hours to divide.

                 north/fossils  north/quarks  difference
by shares alone              0           100        -100
past usage                   0          +400        -400
allowance                    0           500        -500

               fossils   quarks
parent's pool    1,000    1,000
shares         0 of 10  1 of 10
entitled             0      100
usage              100        0
weight           0.00%   50.00%
demand             500    2,000
portion              0      500
allowance            0      500
