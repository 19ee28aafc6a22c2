
3100472162 23860 27 2 5844
