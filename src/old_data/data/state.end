
2471282147 14279 44 2 5072
