ncols 7
nrows 3
xllcorner 500000
yllcorner 4100000
cellsize 5
NODATA_value -9999
9 9 9 9 9 9 9
9 5 4 8 3 2 1
9 9 9 9 9 9 9
