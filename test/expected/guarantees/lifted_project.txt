cpu: south/genes/di gets 25 hours less than north/storms/ann, mainly because of guarantees.
south/genes/di gets 125 hours of the 1,000 asked for.
north/storms/ann gets 150 hours of the 1,000 asked for.
Their branches part at the top of the tree, which has 1,000 hours to divide.
Set aside for north/storms: 150 hours.
Set aside for south: 500 hours.

                 south/genes/di  north/storms/ann  difference
by shares alone               0                11         -11
guarantees                 +125                +5        +120
borrowed                      0              +134        -134
allowance                   125               150         -25

                south    genes      di   north   storms      ann
parent's pool   1,000      500     500   1,000      500      150
shares         0 of 9   1 of 1  1 of 4  1 of 9  1 of 10   1 of 1
entitled            0        0       0     111       11       11
usage               0        0       0       0        0        0
weight          0.00%  100.00%  25.00%  11.11%   10.00%  100.00%
demand          2,000    2,000   1,000   2,000    1,000    1,000
guaranteed        500                      150      150
portion           500      500     125      55      150      150
borrowed                                   445
allowance         500      500     125     500      150      150
