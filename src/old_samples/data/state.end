
1429963836 12164 33 2 5105
