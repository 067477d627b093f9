# A shard's primary is cut off, takes in one more record, and then dies with its disk.
0ms   add books
0ms   send books Okafor 2019 cites Lindqvist 1987
100ms isolate books/0
200ms send books Marsh 2001 cites Duval 1964
1s    replace books/0
2s    send books Duval 1964 cites Euler 1736
