
1737571990 10274 15 2 5030
