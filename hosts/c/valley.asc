ncols 8
nrows 5
xllcorner 500000
yllcorner 4100000
cellsize 30
NODATA_value -9999
19 19 18 18 17 17 16 -9999
19 12 15 14 13 14 15 16
18 11 16 10 11 13 12 11
19 13 15 14 12 14 15 16
19 19 18 18 17 17 16 16
