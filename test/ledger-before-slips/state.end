
1550515352 2671 19 2 1560
