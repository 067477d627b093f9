# Three voters order the records of a fast shard, a slow one, and one that joins late.
voters 3
replicas 2

0ms   add journals
0ms   add books
0ms   slow books/1 150ms
100ms send books Okafor 2019 cites Lindqvist 1987
100ms send journals Ito 2024 cites Okafor 2019
150ms send journals Ito 2024 cites Marsh 2001
200ms send books Marsh 2001 cites Duval 1964

# The leader crashes, and the others elect a new one.
250ms crash voter/2
260ms send journals Baptiste 2025 cites Ito 2024

300ms add preprints
400ms send preprints Chen 2026 cites Baptiste 2025

# The slow shard retires. What it took in still reaches the feed, and it refuses the rest.
450ms retire books
500ms send books Duval 1964 cites Euler 1736
700ms restart voter/2
900ms send preprints Chen 2026 cites Duval 1964
