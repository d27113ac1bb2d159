cpu: north/climate/ann gets 666 hours less than south/genomes/di, mainly because of past usage.
north/climate/ann gets 37,667 hours of the 90,000 asked for.
south/genomes/di gets 38,333 hours of the 60,000 asked for.
Their branches part at the top of the tree, which has 120,000 hours to divide.

                 north/climate/ann  south/genomes/di  difference
by shares alone             30,000            13,333     +16,667
past usage                 -16,883            +4,444     -21,327
borrowed                   +24,550           +20,556      +3,994
allowance                   37,667            38,333        -666

                 north  climate     ann    south  genomes      di
parent's pool  120,000   66,667  41,667  120,000   53,333  48,333
shares          2 of 3   3 of 4  1 of 2   1 of 3   1 of 2  2 of 3
entitled        80,000   60,000  30,000   40,000   20,000  13,333
usage           48,000   48,000  44,000        0        0       0
weight          55.56%   62.50%  31.48%   44.44%   50.00%  66.67%
demand         144,000   94,000  90,000   95,000   90,000  60,000
portion         66,666   41,666  13,117   53,333   26,666  32,222
borrowed                         24,550            21,667   6,111
rounding             1        1
allowance       66,667   41,667  37,667   53,333   48,333  38,333
