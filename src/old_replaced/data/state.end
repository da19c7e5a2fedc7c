
4150863296 14311 35 2 5672
