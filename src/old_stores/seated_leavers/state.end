
1238837114 19673 38 2 5177
