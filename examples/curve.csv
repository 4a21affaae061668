range_mpa,cycles
400,4.3e4
82,5e6
45,1e8
15,inf
