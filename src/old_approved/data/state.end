
2381007331 13114 37 2 5405
