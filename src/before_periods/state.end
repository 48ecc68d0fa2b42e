
3094200975 8121 17 2 6513
