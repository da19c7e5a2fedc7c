
1962789169 14078 40 2 5405
