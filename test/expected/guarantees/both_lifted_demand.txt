cpu: north/storms/ann gets 150 hours less than north/storms/bob, mainly because of how much each asked for.
north/storms/ann gets 250 hours, which is all that was asked for.
north/storms/bob gets 400 hours of the 1,000 asked for.
Their branches part at north/storms, which has 1,000 hours to divide.
Set aside for north/storms/ann: 250 hours.
Set aside for north/storms/bob: 400 hours.

                 north/storms/ann  north/storms/bob  difference
by shares alone                50               250        -200
guarantees                   +200              +150         +50
allowance                     250               400        -150

                   ann      bob
parent's pool    1,000    1,000
shares         1 of 20  5 of 20
entitled            50      250
usage                0        0
weight           5.00%   25.00%
demand             250    1,000
guaranteed         250      400
portion            250      400
allowance          250      400
