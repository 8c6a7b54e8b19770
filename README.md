# drainage
A library for programs in C, which fills the false pits in an elevation grid and works out where its
water goes.
