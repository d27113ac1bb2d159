cpu: north/fossils gets the same as north/ferns.
north/fossils gets 0 hours, which is all that was asked for.
north/ferns gets 0 hours, which is all that was asked for.
Their branches part at north, which has 400 hours to divide.

                 north/fossils  north/ferns  difference
by shares alone              0            0           0
allowance                    0            0           0

               fossils   ferns
parent's pool      400     400
shares          0 of 0  0 of 0
entitled             0       0
usage              600       0
weight           0.00%   0.00%
demand               0       0
portion              0       0
allowance            0       0
