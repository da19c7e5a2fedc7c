
232168307 11790 37 2 5176
