cpu: north/ice/ann gets 250 hours more than north/ice/bob, mainly because of shares.
north/ice/ann gets 500 hours of the 1,000 asked for.
north/ice/bob gets 250 hours of the 1,000 asked for.
Their branches part at north/ice, which has 1,000 hours to divide.

                 north/ice/ann  north/ice/bob  difference
by shares alone            200            100        +100
past usage                +300           +150        +150
allowance                  500            250        +250

                   ann      bob
parent's pool    1,000    1,000
shares         2 of 10  1 of 10
entitled           200      100
usage                0        0
weight          50.00%   25.00%
demand           1,000    1,000
portion            500      250
allowance          500      250
