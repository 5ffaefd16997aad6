
3344961307 21081 7 3 20060
