
1881062479 2249 14 2 1499
