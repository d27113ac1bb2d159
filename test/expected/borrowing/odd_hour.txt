cpu: north/ice/ann gets 1 hour more than north/ice/bob, mainly because of rounding to whole hours.
north/ice/ann gets 501 hours of the 5,000 asked for.
north/ice/bob gets 500 hours of the 5,000 asked for.
Their branches part at north/ice, which has 1,001 hours to divide.

                 north/ice/ann  north/ice/bob  difference
by shares alone            333            333           0
borrowed                  +168           +167          +1
allowance                  501            500          +1

                  ann     bob
parent's pool   1,001   1,001
shares         1 of 3  1 of 3
entitled          334     334
usage               0       0
weight         33.33%  33.33%
demand          5,000   5,000
portion           333     333
borrowed          167     167
rounding            1
allowance         501     500
