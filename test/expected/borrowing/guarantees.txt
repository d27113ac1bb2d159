cpu: north/ice/ann gets 150 hours less than north/air/cy, mainly because of guarantees, through the hours that each could borrow.
north/ice/ann gets 100 hours of the 5,000 asked for.
north/air/cy gets 250 hours of the 5,000 asked for.
Their branches part at north, which has 1,000 hours to divide.
Set aside for north/ice/bob: 400 hours.

                 north/ice/ann  north/air/cy  difference
by shares alone             50            50           0
guarantees                 -30             0         -30
borrowed                   +80          +200        -120
allowance                  100           250        -150

                   ice     ann      air      cy
parent's pool    1,000     500    1,000     500
shares         1 of 10  1 of 2  1 of 10  1 of 2
entitled           100      50      100      50
usage                0       0        0       0
weight          10.00%  50.00%   10.00%  50.00%
demand          10,000   5,000   10,000   5,000
guaranteed         400
portion            100     100      100     250
borrowed           400              400
allowance          500     100      500     250
