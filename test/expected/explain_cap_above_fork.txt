cpu: north/ice/ann gets 100 hours less than north/ice/bob, mainly because of shares.
north/ice/ann gets 50 hours of the 500 asked for, and north is at its cap.
north/ice/bob gets 150 hours of the 500 asked for, and north is at its cap.
Their branches part at north/ice, which has 200 hours to divide.

                 north/ice/ann  north/ice/bob  difference
by shares alone             50            150        -100
allowance                   50            150        -100

                  ann     bob
parent's pool     200     200
shares         1 of 4  3 of 4
entitled          250     750
usage               0       0
weight         25.00%  75.00%
demand            500     500
portion            50     150
allowance          50     150
