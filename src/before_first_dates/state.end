
4023931752 8884 21 2 6431
