cpu: north/ice/ann gets 942 hours less than north/ice/bob, mainly because of how much each asked for.
north/ice/ann gets 58 hours of the 59 asked for, and north/ice/ann is at its cap.
north/ice/bob gets 1,000 hours, which is all that was asked for.
Their branches part at north/ice, which has 2,000 hours to divide.

                   north/ice/ann  north/ice/bob  difference
by shares alone            1,000          1,000           0
not asked for               -941              0        -941
held back by caps             -1              0          -1
allowance                     58          1,000        -942

                  ann     bob
parent's pool   2,000   2,000
shares         1 of 2  1 of 2
entitled        1,000   1,000
usage               0       0
weight         50.00%  50.00%
demand             59   1,000
cap                58
portion         1,000   1,000
released          942
allowance          58   1,000
