gpu: 350 of 600 hours given out, 250 idle
         entitled  usage  demand  cap  portion  released  borrowed  rounding  allowance
north         400      0     800           400       300                            100
  ice         400      0     800  100      400       300                            100
    ann       100      0     400            25                                       25
    bob       300      0     400            75                                       75
south         200      0     250           200                  50                  250
  sea         200      0     250           250                                      250
    di        200      0     250           250                                      250
