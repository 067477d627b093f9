# A paper withdraws a citation, while the shard that has that citation is slow.
0ms   add east
0ms   add west
0ms   slow east/1 200ms
100ms send any:10.1000/182 Ito cites Marsh
100ms send any:10.1000/182 Ito withdraws Marsh
100ms send any Chen cites Duval
