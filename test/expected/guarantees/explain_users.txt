cpu: lab/wind/bob gets 180 hours less than lab/rain/cy, mainly because of guarantees.
lab/wind/bob gets 120 hours of the 900 asked for.
lab/rain/cy gets 300 hours of the 900 asked for.
Their branches part at lab, which has 1,200 hours to divide.
Set aside for lab/wind/ann: 480 hours.

                 lab/wind/bob  lab/rain/cy  difference
by shares alone           200          200           0
guarantees               -120            0        -120
borrowed                  +40         +100         -60
allowance                 120          300        -180

                 wind     bob    rain      cy
parent's pool   1,200     600   1,200     600
shares         1 of 3  1 of 2  1 of 3  1 of 2
entitled          400     200     400     200
usage               0       0       0       0
weight         33.33%  50.00%  33.33%  50.00%
demand          1,800     900   1,800     900
guaranteed        480
portion           400     120     400     300
borrowed          200             200
allowance         600     120     600     300
