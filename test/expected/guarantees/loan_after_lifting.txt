cpu: north/storms/ann gets 400 hours more than north/quarks/cy, mainly because of hours borrowed from relatives.
north/storms/ann gets 600 hours of the 1,000 asked for.
north/quarks/cy gets 200 hours of the 1,000 asked for.
Their branches part at north, which has 1,000 hours to divide.
Set aside for north/storms: 600 hours.

                 north/storms/ann  north/quarks/cy  difference
by shares alone                50              250        -200
guarantees                    +10              -50         +60
borrowed                     +540                0        +540
allowance                     600              200        +400

               storms      ann  quarks      cy
parent's pool   1,000      600   1,000     400
shares         1 of 2  1 of 10  1 of 2  1 of 2
entitled          500       50     500     250
usage               0        0       0       0
weight         50.00%   10.00%  50.00%  50.00%
demand          1,000    1,000   2,000   1,000
guaranteed        600
portion           600       60     400     200
borrowed                   540
allowance         600      600     400     200
