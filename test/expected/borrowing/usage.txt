cpu: north/ice/ann gets 400 hours less than north/ice/bob, mainly because of past usage, through the hours that each could borrow.
north/ice/ann gets 400 hours of the 5,000 asked for.
north/ice/bob gets 800 hours of the 5,000 asked for.
Their branches part at north/ice, which has 1,200 hours to divide.

                 north/ice/ann  north/ice/bob  difference
by shares alone            100            100           0
past usage                 -48             +4         -52
borrowed                  +348           +696        -348
allowance                  400            800        -400

                   ann      bob
parent's pool    1,200    1,200
shares         1 of 12  1 of 12
entitled           100      100
usage              100        0
weight           4.35%    8.70%
demand           5,000    5,000
portion             52      104
borrowed           348      696
allowance          400      800
