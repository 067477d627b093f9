0ms   add journals
0ms   add books
0ms   slow books/1 150ms
100ms send books Okafor 2019 cites Lindqvist 1987
150ms send journals Ito 2024 cites Okafor 2019
200ms send journals Ito 2024 cites Marsh 2001
