// Fills the false pits in an elevation grid, and works out where its water goes.
