cpu: north/old/bob gets 481 hours less than north/old/ann, mainly because of shares.
north/old/bob gets 60 hours of the 1,000 asked for.
north/old/ann gets 541 hours of the 1,000 asked for.
Their branches part at north/old, which has 601 hours to divide.

                 north/old/bob  north/old/ann  difference
by shares alone             60            540        -480
rounding                     0             +1          -1
allowance                   60            541        -481

                   bob      ann
parent's pool      601      601
shares         1 of 10  9 of 10
entitled             0        0
usage              450        1
weight          10.00%   90.00%
demand           1,000    1,000
portion             60      540
rounding                      1
allowance           60      541
