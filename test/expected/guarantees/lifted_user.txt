cpu: north/old/ann gets 300 hours more than south/genes/di, mainly because of guarantees.
north/old/ann gets 400 hours of the 1,000 asked for.
south/genes/di gets 100 hours of the 1,000 asked for.
Their branches part at the top of the tree, which has 1,000 hours to divide.
Set aside for north/old/ann: 400 hours.

                 north/old/ann  south/genes/di  difference
by shares alone              0             100        -100
borrowed                  +400               0        +400
allowance                  400             100        +300

                north     old      ann   south    genes      di
parent's pool   1,000     500      500   1,000      500     500
shares         1 of 2  0 of 0  1 of 10  1 of 2   1 of 1  1 of 5
entitled          500       0        0     500      500     100
usage               0       0        0       0        0       0
weight         50.00%   0.00%   10.00%  50.00%  100.00%  20.00%
demand          2,000   2,000    1,000   2,100    2,100   1,000
guaranteed        400     400      400
portion           500       0      400     500      500     100
borrowed                  500
allowance         500     500      400     500      500     100
