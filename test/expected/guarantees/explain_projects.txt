cpu: north/quarks gets 600 hours less than north/storms, mainly because of guarantees.
north/quarks gets 100 hours of the 900 asked for.
north/storms gets 700 hours of the 1,000 asked for.
Their branches part at north, which has 1,000 hours to divide.
Set aside for north/storms: 700 hours.

                 north/quarks  north/storms  difference
by shares alone           250           250           0
past usage                +50          -151        +201
guarantees               -200          +601        -801
allowance                 100           700        -600

               quarks  storms
parent's pool   1,000   1,000
shares         1 of 4  1 of 4
entitled          250     250
usage               0     500
weight         30.00%  10.00%
demand            900   1,000
guaranteed                700
portion           100     700
allowance         100     700
