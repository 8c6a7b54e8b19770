ncols 5
nrows 4
xllcorner 500000
yllcorner 4100000
cellsize 5
NODATA_value -9999
9 9 9 9 9
9 9 6 9 9
8 5 -9999 2 1
9 9 9 9 9
